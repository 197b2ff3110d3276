// How authors list a draft's chapters.
import calls { Edit, Seen }
import server/backend { Tx }
import ../share/story { Chapter, ChapterId, max_chapters }
import ../share/words { ChapterTitle }
import ./access { Author }
import ./ids { random_id }
import ./lookup
import ./state { State }

// Reports are filed by a chapter's number, so the chapters that have any can't shift.
fn check_unread(db: State, author: Author, position: Int) {
  if position < access.chapters_read(db, author) {
    fail calls.invalid(
      "A reader has reported on chapter {position + 1}, so it has to stay where it is."
    )
  }
}

// Adds chapters at the end.
export mutation add(edit db: State, edit tx: Tx, book_id: Text, titles: List<ChapterTitle>) {
  var draft = access.author(db, tx.user_id, book_id).draft
  if draft.story.chapters.size + titles.size > max_chapters {
    fail calls.invalid("A book can have up to {max_chapters} chapters.")
  }

  draft.story.chapters.append(new_chapters(edit tx, titles))
  db.drafts.put(book_id, draft)
}

fn new_chapters(edit tx: Tx, titles: [ChapterTitle]) -> List<Chapter> {
  titles.map(title => Chapter { id: ChapterId(random_id(edit tx)), title })
}

export mutation retitle(
  edit db: State,
  edit tx: Tx,
  book_id: Text,
  id: ChapterId,
  title: Edit<ChapterTitle>,
) -> ChapterTitle {
  var draft = access.author(db, tx.user_id, book_id).draft
  position = lookup.chapter_position(draft.story, id)
  new_title = title.over(draft.story.chapters[position].title)
  draft.story.chapters[position].title = new_title
  db.drafts.put(book_id, draft)
  new_title
}

// Puts a chapter just before another, or last if `before` is none.
export mutation move(
  edit db: State,
  edit tx: Tx,
  book_id: Text,
  id: ChapterId,
  before: ChapterId?,
) {
  author = access.author(db, tx.user_id, book_id)
  if before == id { return }
  var draft = author.draft
  from = lookup.chapter_position(draft.story, id)
  chapter = draft.story.chapters.remove(from)
  to = if before is some(next) {
    lookup.chapter_position(draft.story, next)
  } else {
    draft.story.chapters.size
  }

  check_unread(db, author, min(from, to))
  draft.story.chapters.insert(to, chapter)

  // No chapter is lost, so whatever points at one still does.
  prove is_permutation(draft.story.chapters, author.draft.story.chapters)
  prove every kept in author.draft.story.chapters { draft.story.chapters.has(kept) }
  db.drafts.put(book_id, draft)
}

export mutation remove(edit db: State, edit tx: Tx, book_id: Text, seen: Seen<Chapter>) {
  author = access.author(db, tx.user_id, book_id)
  var draft = author.draft
  id = seen.value.id
  position = lookup.chapter_position(draft.story, id)
  seen.check_unchanged(draft.story.chapters[position])
  check_unread(db, author, position)
  if draft.story.cast.first_where(character => character.profile.enters == id) is some(newcomer) {
    fail calls.invalid("{newcomer.profile.name} first appears in this chapter. Change that first.")
  }

  if access.solution(db, author).uses_chapter(id) {
    fail calls.invalid("This chapter is marked in your solution. Change that first.")
  }

  _ = draft.story.chapters.remove(position)
  db.drafts.put(book_id, draft)
}
