#!/usr/bin/env python3
"""Opens each screen in an ordinary theme and then in a contrast theme, and compares every element.
A contrast theme may change colors, but not what can be seen. Add each new screen to `screens`."""
from pathlib import Path

from built_server import Person, running_server
from chromium import Tab, contrast
from small_book import SmallBook

SURVEY = (Path(__file__).parent / "survey.js").read_text()


def screens(book):
    """Who opens which address, what shows once it's all there, and what they then press."""
    ann, bo, cy = book.author, book.readers["bo"], book.readers["cy"]
    first, second = book.first_id, ann.call("drafts/start_next", book_id=book.first_id)
    book.read(second, Person("flo"), "FT")
    book.read(second, Person("gus"), "FF")
    book.read(second, cy, "LL")
    code = ann.call("readers/panel", book_id=second)["code"]
    return [
        (ann, "/", ".shelf a", []),
        (ann, "/example", ".band-name", []),
        (ann, "/account", "form", []),
        (ann, f"/books/{first}", ".band-name", [".drafts > button:first-of-type"]),
        (ann, f"/books/{second}", ".band-name", []),
        (ann, f"/books/{second}/compare", ".draft-2 .band-name", []),
        (ann, f"/books/{first}/manuscript", ".chapter", []),
        (ann, f"/books/{first}/solution", ".choice", []),
        (ann, f"/books/{second}/people", ".readers", []),
        (ann, f"/slips/{first}", ".slip", []),
        (bo, "/", ".shelf a", []),
        (bo, f"/join/{code}", ".card", []),
        (bo, f"/read/{first}", ".path", [".rest button"]),
        (cy, f"/read/{first}", ".path", []),
    ]


def faults_in(ordinary, forced):
    if ordinary["is_mark"] and ordinary["fill"] != ordinary["behind"] and forced["fill"] == forced["behind"]:
        yield "is blank"

    # Outside a drawing, a whole outline only shows where a button or a badge ends.
    is_outline = len(forced["edges"]) == 4 and not ordinary.get("is_in_drawing")
    if set(forced["edges"]) - set(ordinary["edges"]) and not is_outline:
        yield "has gained a line"
    if forced.get("has_words") and contrast(forced["ink"], forced["fill"]) < 4.5:
        yield "is hard to read"
    if forced.get("is_cut") and not ordinary["is_cut"]:
        yield "is cut short"


def blends_in(things, chosen):
    """Whether an unchosen neighbor has much the same fill and edges, and so has the first thing in it."""

    def is_alike(one, other):
        if one not in things or other not in things:
            return one not in things and other not in things
        return contrast(things[one]["fill"], things[other]["fill"]) < 3 and things[one]["edges"] == things[other]["edges"]

    parent = chosen.rpartition("/")[0]
    neighbors = [it for it in things if it.rpartition("/")[0] == parent and things[it].get("tag") == things[chosen]["tag"]]
    return any(is_alike(chosen, it) and is_alike(f"{chosen}/0", f"{it}/0") for it in neighbors if not things[it]["is_chosen"])


def survey(screen, scheme, is_contrast):
    person, path, until, presses = screen
    tab.set_theme(scheme, is_contrast)
    tab.visit(person, path, until)
    for selector in presses:
        tab.click(selector)

    # This chooses the first of each group. It leaves the focus elsewhere, so no ring marks that one.
    tab.each(":first-child > :is([type=radio], [type=checkbox])", "it.click()")
    tab.settle()
    return tab.run(SURVEY)


failures = set()
with running_server(), Tab() as tab:
    book = SmallBook()
    for screen in screens(book):
        for scheme in ["light", "dark"]:
            ordinary, forced = survey(screen, scheme, False), survey(screen, scheme, True)
            for place, thing in ordinary.items():
                faults = faults_in(thing, forced[place]) if place in forced else ["has gone"]
                failures.update(f"{thing['name']} {fault}" for fault in faults)
            for place, thing in forced.items():
                if thing.get("is_chosen") and blends_in(forced, place):
                    failures.add(f"{thing['name']} doesn't look chosen")

assert not failures, "\n" + "\n".join(sorted(failures))
