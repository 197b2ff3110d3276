#!/usr/bin/env python3
"""Starts the built server with little memory, and has five strangers start as many long books as it
lets them, and invite Ann to each. She still has to be able to make an account, start a book and
open her shelf."""
from urllib.error import HTTPError

from built_server import Person, running_server

LONGEST_TITLES = ["\U0001f50d" * 120] * 200


def start_books_until_refused(stranger):
    for _ in range(2_000):
        try:
            first_id = stranger.call("books/start", title="Spam")
            stranger.call("authors/invite", book_id=first_id, address="ann@example.com")
            stranger.call("chapters/add", book_id=first_id, titles=LONGEST_TITLES)
        except HTTPError as refusal:
            return refusal.code


with running_server(STET_MEMORY="128M"):
    refusals = [start_books_until_refused(Person(f"stranger{number}")) for number in range(5)]

    ann = Person("ann")
    first_id = ann.call("books/start", title="The Ninth Guest")
    ann.call("chapters/add", book_id=first_id, titles=["Arrival"] * 30)
    assert refusals == [400] * 5, refusals
    assert [written["id"] for written in ann.call("books/written")] == [first_id]
    assert ann.call("authors/invitations")[0]["sender"].startswith("stranger")
