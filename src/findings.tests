import server/scenarios
import ./fixture { open_book }
import ./main { play }

with scenarios

test "the casefile has the reports of this book's readers, unless they were removed" {
  play(() => {
    (book, other) = (open_book(), open_book(author_name: "zed"))
    bo = book.read_by("bo", ["", "Vicar"])
    book.read_by("cy", [])
    book.read_by("di", ["Niece"])
    book.set_removed("di", true)
    other.read_by("ed", ["Butler"])

    readings = book.author.send(Server.findings.casefile(book.id)).readings
    expect readings.map(reading => reading.name) == ["bo"]
    expect readings[0].named() == [none, book.character("Vicar").id]
    expect bo.send(Server.findings.casefile(book.id)) fails e and e.kind is :not_found
  })
}
