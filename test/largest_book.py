#!/usr/bin/env python3
"""Starts the built server with no data, and has three people read the largest book that it
allows. Then it kills the server, and checks that every report is still there, as it
was sent. Then the book gets its tenth draft, which a new reader and a returning one read."""
from built_server import Person, running_server

CHAPTERS, CHARACTERS, READERS, DRAFTS = 200, 100, 3, 10
SURENESS = ["guessing", "hunch", "fairly", "very", "certain"]


def write_book(author):
    draft = author.call("books/start", title="The Long Goodbye")
    author.call("chapters/add", book_id=draft, titles=[f"{number:0120}" for number in range(CHAPTERS)])
    for number in range(CHARACTERS):
        author.call("cast/add", book_id=draft, profile={"name": f"{number:0100}", "about": "a" * 200})
    story = author.call("books/manuscript", id=draft)["story"]
    for character in story["cast"]:
        plant = {"suspect": character["id"], "chapters": [it["id"] for it in story["chapters"]], "clue": "c" * 200}
        author.call("solutions/add_trail", book_id=draft, plant=plant)
    author.call("readers/set_open", book_id=draft, is_open=True)
    return draft


def read_draft(reader, draft, story, offset):
    guesses = []
    for number, chapter in enumerate(story["chapters"], offset):
        suspicion = {"suspect": story["cast"][number % CHARACTERS]["id"], "sureness": SURENESS[number % 5]}
        assert reader.call("reading/shelf")[0]["next_title"] == chapter["title"]
        guesses.append({"suspicion": suspicion, "note": f"{number:01000}"})
        reader.call("reading/report", book_id=draft, chapter=chapter["id"], guess=guesses[-1])
    return guesses


def check_ten_drafts(author, returning, draft, story):
    for _ in range(DRAFTS - 1):
        draft = author.call("drafts/start_next", book_id=draft)
    author.call("readers/set_open", book_id=draft, is_open=True)
    guesses = []
    for reader in [Person("newcomer"), returning]:
        reader.call("joining/join", code=author.call("readers/panel", book_id=draft)["code"])
        guesses.append(read_draft(reader, draft, story, len(guesses)))

    both = author.call("findings/comparison", book_id=draft)
    assert both["later_number"] == DRAFTS and both["later"]["story"] == story
    assert [reading["guesses"] for reading in both["later"]["readings"] + both["later"]["returning"]] == guesses
    assert len(both["later"]["solution"]["trails"]) == CHARACTERS and both["earlier"]["readings"] == []


with running_server():
    author = Person("ann")
    draft = write_book(author)
    story = author.call("books/manuscript", id=draft)["story"]
    sent = {}
    for number in range(READERS):
        reader = Person(f"reader{number}")
        reader.call("joining/join", code=author.call("readers/panel", book_id=draft)["code"])
        sent[f"reader{number}"] = read_draft(reader, draft, story, number)

with running_server():
    readings = author.call("findings/casefile", book_id=draft)["readings"]
    assert [len(reading["guesses"]) for reading in readings] == [CHAPTERS] * READERS
    assert {reading["name"]: reading["guesses"] for reading in readings} == sent
    entries = reader.call("reading/notebook", book_id=draft)["entries"]
    assert [entry["guess"] for entry in entries] == sent[f"reader{READERS - 1}"]

    check_ten_drafts(author, reader, draft, story)
    author.call("books/delete", id=draft)
    assert reader.call("reading/shelf") == []
