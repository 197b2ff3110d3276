#!/usr/bin/env python3
"""Reads a small book's screens pixel by pixel, in the ordinary themes and in a light and a dark
contrast theme (forced colors). Each has to show the same things."""
from collections import Counter

from built_server import running_server
from chromium import Tab, contrast, middle
from small_book import NAMES, REPORTS, SmallBook

failures = []


def expect(what, found, expected=True):
    if found != expected:
        failures.append(f"{theme}: {what}: found {found}, expected {expected}")


def background_of(selector):
    box = tab.boxes(selector)[0]
    return tab.color_at(box["x"] + 6, box["y"] + 6)


def colors_of(selector):
    return [tab.color_at(*middle(box)) for box in tab.boxes(selector)]


def legend_in(card):
    """The suspect for each color that can be seen."""
    names = tab.each(f"{card} .legend .swatch", "it.textContent")
    colors = [tab.color_at(box["x"] + 6, middle(box)[1]) for box in tab.boxes(f"{card} .legend .swatch")]
    return {color: name for color, name in zip(colors, names) if color != background_of(card)}


def expect_path(name, path, legend, background, line):
    expect(f"{name}'s blocks", [legend.get(it) for it in colors_of(f"{path} i")], [NAMES[it] for it in REPORTS[name]])
    places = tab.boxes(f"{path} .step")
    rows = [tab.pixels({**place, "y": places[0]["bottom"] - 1, "height": 1}) for place in places]
    expect(f"{name}'s line", [n for n, row in enumerate(rows, 1) if set(row[2:-2]) != {background}], line)
    empty = [it for it in tab.boxes(f"{path} .unread") if set(tab.pixels(it)) != {background}]
    expect(f"{name}'s empty places", len(empty), 6 - len(REPORTS[name]))


def check_readers_screen():
    tab.visit(book.readers["bo"], f"/read/{book.first_id}", until=".path")
    background = background_of(".own-path")
    expect_path("bo", ".path", legend_in(".own-path"), background, line=[])
    expect("the notebook's filled dots", sum(it != background_of(".top-bar") for it in colors_of(".dots i")), 6)

    [bar] = tab.boxes("progress")
    row = tab.pixels({**bar, "y": middle(bar)[1], "height": 1})
    full = row[len(row) // 4]
    expect("the progress bar's share", round(row.count(full) / len(row), 1), 0.5)
    expect("the progress bar stands out", contrast(full, row[-len(row) // 4]) >= 2 and full != background)


def check_findings():
    tab.visit(book.author, f"/books/{book.first_id}", until=".band-name")
    card = ".card:has(.plot)"
    legend, background = legend_in(card), background_of(card)
    for position, name in enumerate(tab.each(".reader-table tr:has(.path)", "it.cells[0].textContent"), 1):
        path = f".reader-table tr:nth-child({position} of :has(.path))"
        expect_path(name, path, legend, background, line=[4, 5, 6] if name == "cy" else [])

    bar = [legend.get(it) for it in colors_of(".trail-lane i")]
    expect("the trail's bar", bar, [None, "Tom Reed", "Tom Reed", None, None, None])
    expect("Cy's dot under Solved it is filled", colors_of(".solvers i") != [background])

    won, already, unmoved = [colors_of(f".pips [aria-label^={name}]")[0] for name in ["ed", "cy", "di"]]
    expect("the circles", (legend.get(won), already, unmoved in [won, already]), ("Tom Reed", background, False))
    [ring] = tab.boxes(".pips [aria-label^=cy]")
    expect("Cy's ring", won in tab.pixels(ring))

    names = tab.each(".band-name", "[it.textContent, it.scrollWidth <= it.clientWidth]")
    expect("the bands' whole names", sorted(name for name, is_whole in names if is_whole), sorted(NAMES.values()))

    [current] = tab.boxes(".book-nav [aria-current]")
    behind, *ink = [color for color, _ in Counter(tab.pixels(current)).most_common()]
    expect("the current tab can be read", max(contrast(behind, it) for it in ink) >= 4.5)


def chosen_in(group):
    """The tiles that stand out plainly from their card."""
    card = background_of(f".card:has({group})")
    labels = tab.each(f"{group} input", "it.ariaLabel")
    fills = [tab.color_at(box["x"] + 6, box["y"] + 6) for box in tab.boxes(f"{group} .choice")]
    return [label for label, fill in zip(labels, fills) if contrast(fill, card) >= 3]


def filled_dots_in(label):
    tile = f".choice:has([aria-label='{label}'])"
    return sum(contrast(it, background_of(tile)) >= 3 for it in colors_of(f"{tile} .dots i"))


def check_forms():
    tab.visit(book.readers["bo"], f"/read/{book.first_id}", until=".rest")
    for selector in [".rest button", "[aria-label='Dr Lorne']", "[aria-label=Certain]", "textarea"]:
        tab.click(selector)
    expect("the report's choices", chosen_in(".suspects") + chosen_in(".levels"), ["Dr Lorne", "Certain"])
    expect("the filled dots", [filled_dots_in("Certain"), filled_dots_in("A hunch")], [5, 2])

    tab.visit(book.author, f"/books/{book.first_id}/solution", until=".choice")
    for selector in ["[aria-label='Chapter 2']", "[aria-label='Chapter 3']", "[placeholder]"]:
        tab.click(selector)
    expect("the trail's chapters", chosen_in(".chapter-picker"), ["Chapter 2", "Chapter 3"])


with running_server(), Tab() as tab:
    book = SmallBook()
    for is_contrast in [False, True]:
        for scheme in ["light", "dark"]:
            theme = f"{scheme} contrast" if is_contrast else scheme
            tab.set_theme(scheme, is_contrast)
            check_readers_screen()
            check_findings()
            if is_contrast:
                check_forms()

assert not failures, "\n" + "\n".join(failures)
