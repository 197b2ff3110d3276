#!/usr/bin/env python3
"""Starts the built server with no data, and has three people read the largest book that it
allows. Then it kills the server, and checks that every report is still there, as it
was sent. Then the book gets its tenth draft, which a new reader and a returning one read."""
from built_server import Person, is_serving, start_server, wait_for

CHAPTERS, CHARACTERS, READERS, DRAFTS = 200, 100, 3, 10
SURENESS = ["guessing", "hunch", "fairly", "very", "certain"]


def write_book(author):
    book = author.call("books/start", title="The Long Goodbye")
    author.call("chapters/add", book_id=book, titles=[f"{number:0120}" for number in range(CHAPTERS)])
    for number in range(CHARACTERS):
        author.call("cast/add", book_id=book, profile={"name": f"{number:0100}", "about": "a" * 200})
    story = author.call("books/manuscript", id=book)["story"]
    for character in story["cast"]:
        plant = {"suspect": character["id"], "chapters": [it["id"] for it in story["chapters"]], "clue": "c" * 200}
        author.call("solutions/add_trail", book_id=book, plant=plant)
    author.call("readers/set_open", book_id=book, is_open=True)
    return book


def read_book(reader, book, story, offset):
    guesses = []
    for number, chapter in enumerate(story["chapters"], offset):
        suspicion = {"suspect": story["cast"][number % CHARACTERS]["id"], "sureness": SURENESS[number % 5]}
        assert reader.call("reading/shelf")[0]["next_title"] == chapter["title"]
        guesses.append({"suspicion": suspicion, "note": f"{number:01000}"})
        reader.call("reading/report", book_id=book, chapter=chapter["id"], guess=guesses[-1])
    return guesses


def check_ten_drafts(author, returning, book, story):
    for _ in range(DRAFTS - 1):
        book = author.call("drafts/start_next", book_id=book)
    author.call("readers/set_open", book_id=book, is_open=True)
    guesses = []
    for reader in [Person("newcomer"), returning]:
        reader.call("joining/join", code=author.call("readers/panel", book_id=book)["code"])
        guesses.append(read_book(reader, book, story, len(guesses)))

    both = author.call("findings/comparison", book_id=book)
    assert both["later_number"] == DRAFTS and both["later"]["story"] == story
    assert [reading["guesses"] for reading in both["later"]["readings"] + both["later"]["returning"]] == guesses
    assert len(both["later"]["solution"]["trails"]) == CHARACTERS and both["earlier"]["readings"] == []


server = start_server()
try:
    wait_for(is_serving)
    author = Person("ann")
    book = write_book(author)
    story = author.call("books/manuscript", id=book)["story"]
    sent = {}
    for number in range(READERS):
        reader = Person(f"reader{number}")
        reader.call("joining/join", code=author.call("readers/panel", book_id=book)["code"])
        sent[f"reader{number}"] = read_book(reader, book, story, number)

    server.kill()
    server.wait()
    server = start_server()
    wait_for(is_serving)
    readings = author.call("findings/casefile", book_id=book)["readings"]
    assert [len(reading["guesses"]) for reading in readings] == [CHAPTERS] * READERS
    assert {reading["name"]: reading["guesses"] for reading in readings} == sent
    entries = reader.call("reading/notebook", book_id=book)["entries"]
    assert [entry["guess"] for entry in entries] == sent[f"reader{READERS - 1}"]

    check_ten_drafts(author, reader, book, story)
    author.call("books/delete", id=book)
    assert reader.call("reading/shelf") == []
finally:
    server.kill()
    server.wait()
