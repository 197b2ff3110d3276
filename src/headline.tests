// What the headline says of its own verdict: what it assumed, and how far it can be trusted.
import test_tabs { css }
import server/scenarios
import ./fixture { six_chapter_book, TestBook }
import ./main { play }

with scenarios, test_tabs

// The verdict, the figures behind it, and then any notes.
fn headline_of(book: TestBook) -> List<Text> {
  book.author.open_tab("/books/{book.id}").texts(css(".headline h2, .headline p"))
}

const assumed_reveal =
  "This takes the last chapter, 6, as the reveal. Mark the reveal under Solution."

test "the headline says that it took the last chapter as the reveal, until that's marked" {
  play(() => {
    book = six_chapter_book()
    book.read_by("bo", ["Vicar", "Vicar", "Vicar", "Vicar", "Niece", "Niece"])
    book.read_by("cy", ["Butler", "Butler", "Butler", "Butler", "Niece", "Niece"])
    leaks: List<Text> = [
      "The solution leaks in chapter 5",
      "By then, 2 of 2 finished readers had settled on Niece for good. That's 1 chapter before the reveal.",
    ]

    expect headline_of(book) == leaks + [assumed_reveal]
    book.mark_culprit("Niece", reveal_chapter: 6)
    expect headline_of(book) == leaks
    book.mark_culprit("Niece", reveal_chapter: 5)
    expect headline_of(book) == [
      "The solution holds until the reveal",
      "0 of 2 finished readers settled on Niece before chapter 5.",
    ]
  })
}
