#!/usr/bin/env python3
"""Starts the built server on data that was saved before there were drafts, by a build that still
let a character be called "No one". Ann wrote the book, and Kit has reported on its first chapter."""
import tarfile
from pathlib import Path
from urllib.error import HTTPError

from built_server import Person, running_server

FIRST, CODE = "06649bfbe82720ab6ec6d82344fd2490", "416afb01c8344585"


def check_first_draft(ann, kit):
    assert [(book["id"], book["title"], book["stage"]) for book in ann.call("books/written")] == [(FIRST, "Fog", "open")]
    assert ann.call("books/manuscript", id=FIRST)["draft_number"] == 1
    file = ann.call("findings/casefile", book_id=FIRST)
    assert [chapter["title"] for chapter in file["story"]["chapters"]] == ["Arrival", "Unmasked"]
    assert [character["profile"]["name"] for character in file["story"]["cast"]] == ["Niece", "No one", "Vicar"]
    assert [trail["plant"]["clue"] for trail in file["solution"]["trails"]] == ["His boots"]
    assert [(reading["name"], reading["guesses"][0]["note"]) for reading in file["readings"]] == [("kit", "Muddy")]

    assert kit.call("joining/offer", code=CODE)["book_id"] == FIRST
    question = kit.call("reading/notebook", book_id=FIRST)["question"]
    kit.call("reading/report", book_id=FIRST, chapter=question["chapter"], guess={"suspicion": None})


def refusal(person, export, **arguments):
    try:
        person.call(export, **arguments)
    except HTTPError as reply:
        return reply.code, reply.read()
    raise AssertionError(f"{export} wasn't refused")


def check_second_draft(ann, kit, lou):
    second = ann.call("drafts/start_next", book_id=FIRST)
    both = ann.call("findings/comparison", book_id=second)
    assert both["later_number"] == 2
    assert both["later"]["story"] == both["earlier"]["story"]
    assert both["later"]["solution"] == both["earlier"]["solution"]

    for export in ["reading/notebook", "findings/casefile", "findings/comparison"]:
        assert refusal(kit, export, book_id=second) == refusal(lou, export, book_id=second)

    ann.call("authors/invite", book_id=second, address="kit@example.com")
    assert refusal(kit, "authors/accept", book_id=kit.call("authors/invitations")[0]["book_id"])[0] == 403

    ann.call("authors/invite", book_id=second, address="lou@example.com")
    for code in [CODE, ann.call("readers/panel", book_id=second)["code"]]:
        assert refusal(lou, "joining/join", code=code)[0] == 403
    lou.call("authors/accept", book_id=lou.call("authors/invitations")[0]["book_id"])
    for draft in [FIRST, second]:
        assert lou.call("authors/list", book_id=draft)["names"] == ["ann", "lou"]


with tarfile.open(Path(__file__).with_suffix(".tar.gz")) as archive:
    archive.extractall()

with running_server():
    ann, kit = Person("ann", has_account=True), Person("kit", has_account=True)
    check_first_draft(ann, kit)
    check_second_draft(ann, kit, Person("lou"))
