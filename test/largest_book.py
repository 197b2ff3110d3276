#!/usr/bin/env python3
"""Starts the built server with no data, and has three people read the largest book that it
allows. Then it kills the server, and checks that every report is still there, as it
was sent."""
from built_server import Person, is_serving, start_server, wait_for

CHAPTERS, CHARACTERS, READERS = 200, 100, 3
SURENESS = ["guessing", "hunch", "fairly", "very", "certain"]


def write_book(author):
    book = author.call("books/start", title="The Long Goodbye")
    author.call("chapters/add", book_id=book, titles=["t" * 120] * CHAPTERS)
    for number in range(CHARACTERS):
        author.call("cast/add", book_id=book, profile={"name": f"{number:0100}", "about": "a" * 200})
    author.call("readers/set_open", book_id=book, is_open=True)
    return book


def read_book(reader, book, story, offset):
    guesses = []
    for number, chapter in enumerate(story["chapters"], offset):
        suspicion = {"suspect": story["cast"][number % CHARACTERS]["id"], "sureness": SURENESS[number % 5]}
        guesses.append({"suspicion": suspicion, "note": f"{number:01000}"})
        reader.call("reading/report", book_id=book, chapter=chapter["id"], guess=guesses[-1])
    return guesses


server = start_server()
try:
    wait_for(is_serving)
    author = Person("ann")
    book = write_book(author)
    story = author.call("books/manuscript", id=book)["story"]
    sent = {}
    for number in range(READERS):
        reader = Person(f"reader{number}")
        reader.call("joining/join", code=author.call("readers/panel", book_id=book)["code"])
        sent[f"reader{number}"] = read_book(reader, book, story, number)

    server.kill()
    server.wait()
    server = start_server()
    wait_for(is_serving)
    readings = author.call("findings/casefile", book_id=book)["readings"]
    assert [len(reading["guesses"]) for reading in readings] == [CHAPTERS] * READERS
    assert {reading["name"]: reading["guesses"] for reading in readings} == sent
    entries = reader.call("reading/notebook", book_id=book)["entries"]
    assert [entry["guess"] for entry in entries] == sent[f"reader{READERS - 1}"]

    author.call("books/delete", id=book)
    assert reader.call("reading/shelf") == []
finally:
    server.kill()
    server.wait()
