#!/usr/bin/env python3
"""Starts the built server with no data, and has three people read the largest book that it
allows. Then it kills the server, and checks that every report is still there."""
import json
import os
import re
import subprocess
import time
import urllib.request
import uuid

CHAPTERS, CHARACTERS, READERS = 200, 100, 3
URL = os.environ["URL"]


def wait_for(find):
    for _ in range(600):
        try:
            if found := find():
                return found
        except OSError:
            pass
        time.sleep(0.1)
    raise TimeoutError("the server didn't get that far")


def start_server():
    settings = {**os.environ, "SMTP": "log", "MAIL_FROM": "app@example.com"}
    with open("server.log", "a") as log:
        return subprocess.Popen([os.environ["PROGRAM"]], env=settings, stdout=log, stderr=log)


def is_serving():
    return urllib.request.urlopen(f"{URL}/healthz").status == 200


def mailed_code(email):
    with open("server.log") as log:
        found = re.search(re.escape(email) + r".*?mail: +(\w{4}-\w{4}-\w{4})", log.read(), re.S)
    return found and found[1]


class Person:
    def __init__(self, name):
        self.cookie = ""
        details = {"name": name, "email": f"{name}@example.com", "password": "a-long-password"}
        self.call("account/join", **details)
        self.call("account/join", **details, code=wait_for(lambda: mailed_code(details["email"])))

    def call(self, export, **arguments):
        headers = {
            "Content-Type": "application/json",
            "Cookie": self.cookie,
            "Idempotency-Key": uuid.uuid4().hex,
            "Origin": URL,
        }
        request = urllib.request.Request(f"{URL}/_calls/{export}", json.dumps(arguments).encode(), headers)
        with urllib.request.urlopen(request, timeout=60) as reply:
            self.cookie = reply.headers.get("Set-Cookie", self.cookie).split(";")[0]
            return json.loads(reply.read() or "null")


def write_book(author):
    book = author.call("books/start", title="The Long Goodbye")
    author.call("chapters/add", book_id=book, titles=["t" * 120] * CHAPTERS)
    for number in range(CHARACTERS):
        author.call("cast/add", book_id=book, profile={"name": f"{number:0100}", "about": "a" * 200})
    author.call("readers/set_open", book_id=book, is_open=True)
    return book


def read_book(reader, book, story):
    for number, chapter in enumerate(story["chapters"]):
        suspicion = {"suspect": story["cast"][number % CHARACTERS]["id"], "sureness": "hunch"}
        guess = {"suspicion": suspicion, "note": "n" * 1000}
        reader.call("reading/report", book_id=book, chapter=chapter["id"], guess=guess)


server = start_server()
try:
    wait_for(is_serving)
    author = Person("ann")
    book = write_book(author)
    story = author.call("books/manuscript", id=book)["story"]
    for number in range(READERS):
        reader = Person(f"reader{number}")
        reader.call("joining/join", code=author.call("readers/panel", book_id=book)["code"])
        read_book(reader, book, story)

    server.kill()
    server.wait()
    server = start_server()
    wait_for(is_serving)
    readings = author.call("findings/casefile", book_id=book)["readings"]
    assert [len(reading["guesses"]) for reading in readings] == [CHAPTERS] * READERS

    author.call("books/delete", id=book)
    assert reader.call("reading/shelf") == []
finally:
    server.kill()
    server.wait()
