"""A book of six chapters on the built server, with a false trail and four readers."""
from built_server import Person

NAMES = {"L": "Dr Lorne", "F": "Mrs Finch", "T": "Tom Reed", "-": "No one"}
REPORTS = {"bo": "T-F", "cy": "TTTLLL", "di": "FFFFFF", "ed": "FTTTTT"}


class SmallBook:
    """Dr Lorne is revealed in chapter 5, and the trail points at Tom Reed in chapters 2 and 3."""

    def __init__(self):
        self.author = author = Person("ann")
        self.first_id = author.call("books/start", title="Fog")
        author.call("chapters/add", book_id=self.first_id, titles=[""] * 6)
        for letter in "LFT":
            author.call("cast/add", book_id=self.first_id, profile={"name": NAMES[letter], "about": "A guest"})
        story = author.call("books/manuscript", id=self.first_id)["story"]
        self.chapters = [it["id"] for it in story["chapters"]]
        self.cast = dict(zip("LFT", [it["id"] for it in story["cast"]]))
        ending = {"culprit": self.cast["L"], "revealed_in": self.chapters[4]}
        author.call("solutions/set_ending", book_id=self.first_id, change={"was": {}, "now": ending})
        author.call("solutions/add_trail", book_id=self.first_id, plant={"suspect": self.cast["T"], "chapters": self.chapters[1:3]})
        self.readers = {name: self.read(self.first_id, Person(name), letters) for name, letters in REPORTS.items()}

    def read(self, draft, reader, letters):
        self.author.call("readers/set_open", book_id=draft, is_open=True)
        reader.call("joining/join", code=self.author.call("readers/panel", book_id=draft)["code"])
        for chapter, letter in zip(self.chapters, letters):
            suspicion = None if letter == "-" else {"suspect": self.cast[letter], "sureness": "fairly"}
            reader.call("reading/report", book_id=draft, chapter=chapter, guess={"suspicion": suspicion})
        return reader
