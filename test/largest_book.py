#!/usr/bin/env python3
"""Starts the built server with no data, and has three people read the largest book that it
allows. Then it kills the server, and checks that every report is still there, as it
was sent."""
import json
import os
import re
import subprocess
import time
import urllib.request
import uuid

CHAPTERS, CHARACTERS, READERS = 200, 100, 3
SURENESS = ["guessing", "hunch", "fairly", "very", "certain"]
URL = os.environ["URL"]


def wait_for(find):
    for _ in range(600):
        try:
            if found := find():
                return found
        except OSError:
            pass
        time.sleep(0.1)
    raise TimeoutError("the server didn't get that far")


def start_server():
    settings = {**os.environ, "SMTP": "log", "MAIL_FROM": "app@example.com"}
    with open("server.log", "a") as log:
        return subprocess.Popen([os.environ["PROGRAM"]], env=settings, stdout=log, stderr=log)


def is_serving():
    return urllib.request.urlopen(f"{URL}/healthz").status == 200


def mailed_code(email):
    with open("server.log") as log:
        found = re.search(re.escape(email) + r".*?mail: +(\w{4}-\w{4}-\w{4})", log.read(), re.S)
    return found and found[1]


class Person:
    def __init__(self, name):
        self.cookie = ""
        details = {"name": name, "email": f"{name}@example.com", "password": "a-long-password"}
        self.call("account/join", **details)
        self.call("account/join", **details, code=wait_for(lambda: mailed_code(details["email"])))

    def call(self, export, **arguments):
        headers = {
            "Content-Type": "application/json",
            "Cookie": self.cookie,
            "Idempotency-Key": uuid.uuid4().hex,
            "Origin": URL,
        }
        request = urllib.request.Request(f"{URL}/_calls/{export}", json.dumps(arguments).encode(), headers)
        with urllib.request.urlopen(request, timeout=60) as reply:
            self.cookie = reply.headers.get("Set-Cookie", self.cookie).split(";")[0]
            return json.loads(reply.read() or "null")


def write_book(author):
    book = author.call("books/start", title="The Long Goodbye")
    author.call("chapters/add", book_id=book, titles=["t" * 120] * CHAPTERS)
    for number in range(CHARACTERS):
        author.call("cast/add", book_id=book, profile={"name": f"{number:0100}", "about": "a" * 200})
    author.call("readers/set_open", book_id=book, is_open=True)
    return book


def read_book(reader, book, story, offset):
    guesses = []
    for number, chapter in enumerate(story["chapters"], offset):
        suspicion = {"suspect": story["cast"][number % CHARACTERS]["id"], "sureness": SURENESS[number % 5]}
        guesses.append({"suspicion": suspicion, "note": f"{number:01000}"})
        reader.call("reading/report", book_id=book, chapter=chapter["id"], guess=guesses[-1])
    return guesses


server = start_server()
try:
    wait_for(is_serving)
    author = Person("ann")
    book = write_book(author)
    story = author.call("books/manuscript", id=book)["story"]
    sent = {}
    for number in range(READERS):
        reader = Person(f"reader{number}")
        reader.call("joining/join", code=author.call("readers/panel", book_id=book)["code"])
        sent[f"reader{number}"] = read_book(reader, book, story, number)

    server.kill()
    server.wait()
    server = start_server()
    wait_for(is_serving)
    readings = author.call("findings/casefile", book_id=book)["readings"]
    assert [len(reading["guesses"]) for reading in readings] == [CHAPTERS] * READERS
    assert {reading["name"]: reading["guesses"] for reading in readings} == sent
    entries = reader.call("reading/notebook", book_id=book)["entries"]
    assert [entry["guess"] for entry in entries] == sent[f"reader{READERS - 1}"]

    author.call("books/delete", id=book)
    assert reader.call("reading/shelf") == []
finally:
    server.kill()
    server.wait()
