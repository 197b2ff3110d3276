import tasks
import server/scenarios { kill, start, TestClient }
import ./fixture { listed_book, open_book, TestBook }
import ./main { play }

with scenarios

fn named_by(reader: TestClient, book: TestBook) -> List<Text> {
  reader.send(Server.reading.notebook(book.id)).entries.map(entry => entry.suspect_name else "")
}

test "a reader reports in order, with no going back" {
  play(() => {
    book = open_book()
    bo = book.read_by("bo", ["", "Vicar"])
    expect bo.send(book.reporting(4, "Niece")) fails e
      and e.message == "Report on the earlier chapters first."
    for number in 1..=2 {
      expect bo.send(book.reporting(number, "Niece")) fails e
        and e.message == "You've already reported on chapter {number}, and there's no going back."
    }

    expect named_by(bo, book) == ["", "Vicar"]
  })
}

test "a reader is sent nothing of later chapters, and can't name someone who is still to come" {
  play(() => {
    book = open_book()
    bo = book.read_by("bo", ["Vicar"])
    reply = bo.post_call(Server.reading.notebook(book.id))
    expect reply.contains("The Will") and not reply.contains("Low Tide")
    expect reply.contains("Butler") and not reply.contains("Stranger")
    expect bo.send(book.reporting(2, "Stranger")) fails e
      and e.message == "That character isn't among this chapter's suspects."

    bo.send(book.reporting(2, "Vicar"))
    bo.send(book.reporting(3, "Stranger"))
  })
}

test "reports are only taken while the book is open" {
  play(() => {
    book = listed_book()
    bo = book.add_reader("bo")
    if each(false, true) { book.set_open(false) }
    expect bo.send(book.reporting(1, "Vicar")) fails e
      and e.message == "The authors aren't taking reports just now."
    book.set_open(true)
    bo.send(book.reporting(1, "Vicar"))
  })
}

test "an author can't report, and a reader who is removed and brought back can't start over" {
  play(() => {
    book = open_book()
    expect book.author.send(book.reporting(1, "Vicar")) fails e and e.kind is :not_found

    bo = book.read_by("bo", ["Vicar"])
    book.set_removed("bo", true)
    expect bo.send(book.reporting(2, "Vicar")) fails e
      and e.message == "The authors have taken you off this book."
    expect bo.send(Server.reading.shelf()).is_empty()
    book.set_removed("bo", false)
    expect named_by(bo, book) == ["Vicar"]
  })
}

test "of three answers that are sent at once for one chapter, exactly one is kept" {
  play(() => {
    book = open_book()
    (bo, names) = (book.add_reader("bo"), ["Vicar", "Butler", "Niece"])
    answers = names.map(name => book.reporting(1, name))
    simulate(only: [], () => {
      replies = tasks.map_index(3, i => bo.post_call(answers[i]))
      expect replies.count(reply => reply.status() == 200) == 1
      winner = replies.find_where(reply => reply.status() == 200) else never
      expect named_by(bo, book) == [names[winner]]
    })
  })
}

test "a report is saved once through crashes and retries, and outlasts a restart" {
  play(() => {
    book = open_book()
    bo = book.add_reader("bo")
    (same_call, answer) = (bo.with_header("idempotency-key", "k1"), book.reporting(1, "Vicar"))
    _ = simulate(() => same_call.post_call(answer))
    same_call.send(answer)
    kill()
    start([])
    expect named_by(bo, book) == ["Vicar"]
  })
}
