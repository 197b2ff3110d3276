// What the headline says of its own verdict: what it assumed, and how far it can be trusted.
import test_tabs { css }
import server/scenarios
import ./fixture { book_with, six_chapter_book, TestBook }
import ./main { play }

with scenarios, test_tabs

// The verdict, the figures behind it, and then any notes.
fn headline_of(book: TestBook) -> List<Text> {
  book.author.open_tab("/books/{book.id}").texts(css(".headline h2, .headline p"))
}

fn notes_on(book: TestBook) -> List<Text> { headline_of(book)[2..] }

const assumed_reveal =
  "This takes the last chapter, 6, as the reveal. Mark the reveal under Solution."

test "the headline says that it took the last chapter as the reveal, until that's marked" {
  play(() => {
    book = six_chapter_book()
    book.read_by("bo", ["Vicar", "Vicar", "Vicar", "Vicar", "Niece", "Niece"])
    book.read_by("cy", ["Butler", "Butler", "Butler", "Butler", "Niece", "Niece"])
    leaks: List<Text> = [
      "The solution leaks in chapter 5",
      "By then, 2 of 2 finished readers had settled on Niece for good. That's 1 chapter before the reveal.",
    ]

    expect headline_of(book) == leaks + [assumed_reveal]
    book.mark_culprit("Niece", reveal_chapter: 6)
    expect headline_of(book) == leaks
    book.mark_culprit("Niece", reveal_chapter: 5)
    expect headline_of(book) == [
      "The solution holds until the reveal",
      "0 of 2 finished readers settled on Niece before chapter 5.",
    ]
  })
}

// The last chapter is found afresh each time, so this has books of several lengths.
test "every verdict that rests on an unmarked reveal says so, and no other headline does" {
  set_time_limit(5m)
  play(() => {
    (last, suspect, is_marked) = (each(2, 7), each("Niece", "Vicar"), each(false, true))
    book = book_with(last, ["Niece", "Vicar"])
    bo = book.read_by("bo", [suspect])
    expect notes_on(book) == []
    book.mark_culprit("Niece", reveal_chapter: if is_marked { last } else { none })
    expect notes_on(book) == []

    for number in 2..=last { bo.send(book.reporting(number, suspect)) }
    note: Text =
      "This takes the last chapter, {last}, as the reveal. Mark the reveal under Solution."
    expect headline_of(book)[0].contains(if suspect == "Niece" { "leaks" } else { "holds" })
    expect notes_on(book) == if is_marked { [] } else { [note] }
  })
}
