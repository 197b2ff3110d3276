#!/usr/bin/env python3
"""Starts the built server on data that was saved before there were drafts, by a build that still
let a character be called "No one". Ann wrote the book, and Kit has reported on its first chapter."""
import tarfile
from pathlib import Path

from built_server import Person, is_serving, start_server, wait_for

BOOK, CODE = "06649bfbe82720ab6ec6d82344fd2490", "416afb01c8344585"


def check_first_draft(ann, kit):
    assert [(book["id"], book["title"], book["stage"]) for book in ann.call("books/written")] == [(BOOK, "Fog", "open")]
    file = ann.call("findings/casefile", book_id=BOOK)
    assert [chapter["title"] for chapter in file["story"]["chapters"]] == ["Arrival", "Unmasked"]
    assert [character["profile"]["name"] for character in file["story"]["cast"]] == ["Niece", "No one", "Vicar"]
    assert [trail["plant"]["clue"] for trail in file["solution"]["trails"]] == ["His boots"]
    assert [(reading["name"], reading["guesses"][0]["note"]) for reading in file["readings"]] == [("kit", "Muddy")]

    assert kit.call("joining/offer", code=CODE)["book_id"] == BOOK
    question = kit.call("reading/notebook", book_id=BOOK)["question"]
    kit.call("reading/report", book_id=BOOK, chapter=question["chapter"], guess={"suspicion": None})


with tarfile.open(Path(__file__).with_suffix(".tar.gz")) as archive:
    archive.extractall()

server = start_server()
try:
    wait_for(is_serving)
    ann, kit = Person("ann", has_account=True), Person("kit", has_account=True)
    check_first_draft(ann, kit)
finally:
    server.kill()
    server.wait()
