// The State's methods for finding a book's drafts, saving what they share, and erasing them.
part of state

pub fn State.book(self, first_id: Str) -> Book? { (try @drafts.get(first_id)).book() }

pub fn State.book_of(self, draft: Draft) -> Book? {
  // The rules and the routes both ask this who a draft's authors are.
  claim if result is some(found) {
    draft.place == :first(found)
      or (draft.place is :later(id, _) and @drafts.row(id)?.place == some(:first(found)))
  }

  match draft.place {
    :first(book) => book
    :later(first_id, _) => @book(first_id)
  }
}

// A draft's number, or none if it isn't one of this book's drafts.
pub spec fn State.number_in(self, first_id: Text, id: Text) -> Int? {
  match @drafts.row(id)?.place {
    some(:first(_)) if id == first_id => 1
    some(:later(its_first_id, number)) if its_first_id == first_id => Int(number)
    else => none
  }
}

// The ids of a book's drafts, from the first to the newest.
pub fn State.draft_ids(self, first_id: Text) -> List<Text> {
  claim every id: Text { result.has(id) == (@number_in(first_id, id) is not none) }

  @drafts.all_by(it => it.place).under(first_id).keys()
}

// The ids of its drafts that have a lower number, in order.
pub fn State.drafts_before(self, first_id: Text, number: Int) -> List<Text> {
  claim every id: Text {
    result.has(id) == (@number_in(first_id, id) is some(n) and n < number)
  }

  @drafts.all_by(it => it.place).under(first_id).before((first_id, number)).keys()
}

// The ids of its drafts that have a higher number, in order.
pub fn State.drafts_after(self, first_id: Text, number: Int) -> List<Text> {
  claim every id: Text {
    result.has(id) == (@number_in(first_id, id) is some(n) and n > number)
  }

  @drafts.all_by(it => it.place).from((first_id, number + 1)).under(first_id).keys()
}

pub fn State.newest_draft_id(self, first_id: Text) -> Text {
  @draft_ids(first_id).last() else panic("a book has its first draft")
}

// A reader begins with chapter 1, and that report stays even if they're removed.
pub fn State.has_reported_on_any(self, person_id: Str, ids: [Text]) -> Bool {
  claim result == any id in ids { @reports.row((id, person_id, 1)) is not none }

  ids.any(id => @reports.has((id, person_id, 1)))
}

pub fn State.save_book(edit self, first_id: Str, book: Book) {
  _ = @drafts.update(first_id, draft => { draft.place = :first(book) })
}

// Those drafts have gone with all that's in them, and nothing else has changed.
spec fn State.is_without(self, was: State, ids: [Text]) -> Bool {
  identical(@people, was.people)
    and (every id: Text {
      identical(@drafts.row(id), if ids.has(id) { none } else { was.drafts.row(id) })
    })
    and (every id: Text {
      identical(@solutions.row(id), if ids.has(id) { none } else { was.solutions.row(id) })
    })
    and (every key: (Text, Text) {
      identical(@readers.row(key), if ids.has(key.0) { none } else { was.readers.row(key) })
    })
    and every key: ReportKey {
      identical(@reports.row(key), if ids.has(key.0) { none } else { was.reports.row(key) })
    }
}

pub fn State.erase_drafts(edit self, ids: [Text]) {
  claim @is_without(old self, ids)

  for done, id in ids {
    invariant @is_without(old self, ids[..done])

    @drafts.remove(id)
    @solutions.remove(id)
    _ = @reports.remove_range(:under(id))
    _ = @readers.remove_range(:under(id))
  }
}
