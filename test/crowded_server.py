#!/usr/bin/env python3
"""Starts the built server with little memory, and has a stranger start as many long books as it
lets them. A newcomer still has to be able to make an account, and start a book."""
from urllib.error import HTTPError

from built_server import Person, is_serving, start_server, wait_for

LONGEST_TITLES = ["\U0001f50d" * 120] * 200


def start_books_until_refused(stranger):
    for _ in range(2_000):
        try:
            book = stranger.call("books/start", title="Spam")
            stranger.call("chapters/add", book_id=book, titles=LONGEST_TITLES)
        except HTTPError as refusal:
            return refusal.code


server = start_server(STET_MEMORY="128M")
try:
    wait_for(is_serving)
    refusal = start_books_until_refused(Person("mal"))

    ann = Person("ann")
    book = ann.call("books/start", title="The Ninth Guest")
    ann.call("chapters/add", book_id=book, titles=["Arrival"] * 30)
    assert refusal == 400, refusal
finally:
    server.kill()
    server.wait()
