// How authors list a book's chapters.
import calls { Edit, Seen }
import server/backend { Tx }
import ../share/story { Chapter, ChapterId, max_chapters, Story }
import ../share/words { ChapterTitle }
import ./access { Author }
import ./state { random_id, State }

fn position_of(outline: Story, id: ChapterId) -> Size {
  outline.chapters.find_where(chapter => chapter.id == id)
    else fail calls.invalid("That chapter has been removed.")
}

// Reports are filed by a chapter's number, so the chapters that have any can't shift.
fn check_unread(db: State, author: Author, position: Int) {
  if position < access.chapters_read(db, author) {
    fail calls.invalid(
      "A reader has reported on chapter {position + 1}, so it has to stay where it is."
    )
  }
}

// Adds chapters at the end.
export mutation add(edit db: State, edit tx: Tx, book_id: Text, titles: List<ChapterTitle>) {
  var book = access.author(db, tx.user_id, book_id).book
  if book.story.chapters.size + titles.size > max_chapters {
    fail calls.invalid("A book can have up to {max_chapters} chapters.")
  }

  book.story.chapters.append(new_chapters(edit tx, titles))
  db.books.put(book_id, book)
}

fn new_chapters(edit tx: Tx, titles: [ChapterTitle]) -> List<Chapter> {
  titles.map(title => Chapter { id: ChapterId(random_id(edit tx)), title })
}

export mutation retitle(
  edit db: State,
  edit tx: Tx,
  book_id: Text,
  id: ChapterId,
  title: Edit<ChapterTitle>,
) -> ChapterTitle {
  var book = access.author(db, tx.user_id, book_id).book
  position = position_of(book.story, id)
  new_title = title.over(book.story.chapters[position].title)
  book.story.chapters[position].title = new_title
  db.books.put(book_id, book)
  new_title
}

// Puts a chapter just before another, or last if `before` is none.
export mutation move(
  edit db: State,
  edit tx: Tx,
  book_id: Text,
  id: ChapterId,
  before: ChapterId?,
) {
  author = access.author(db, tx.user_id, book_id)
  if before == id { return }
  var book = author.book
  from = position_of(book.story, id)
  chapter = book.story.chapters.remove(from)
  to = if before is some(next) { position_of(book.story, next) } else { book.story.chapters.size }
  check_unread(db, author, min(from, to))
  book.story.chapters.insert(to, chapter)

  // No chapter is lost, so whatever points at one still does.
  prove is_permutation(book.story.chapters, author.book.story.chapters)
  prove every kept in author.book.story.chapters { book.story.chapters.has(kept) }
  db.books.put(book_id, book)
}

export mutation remove(edit db: State, edit tx: Tx, book_id: Text, seen: Seen<Chapter>) {
  author = access.author(db, tx.user_id, book_id)
  var book = author.book
  id = seen.value.id
  position = position_of(book.story, id)
  seen.check_unchanged(book.story.chapters[position])
  check_unread(db, author, position)
  if book.story.cast.first_where(character => character.profile.enters == id) is some(newcomer) {
    fail calls.invalid("{newcomer.profile.name} first appears in this chapter. Change that first.")
  }

  if access.solution(db, author).uses_chapter(id) {
    fail calls.invalid("This chapter is marked in your solution. Change that first.")
  }

  _ = book.story.chapters.remove(position)
  db.books.put(book_id, book)
}
