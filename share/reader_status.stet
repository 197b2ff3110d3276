// Where a reader stands in a draft. The server asks a question only while they're `reading`, and
// their shelf and their screen each put this into words.
import ./story { Stage }

// They've `moved_on` if they've reported on a later draft.
pub type ReaderStatus = finished | moved_on | preparing | reading | closed

pub fn ReaderStatus.new(
  stage: Stage,
  has_moved_on: Bool,
  reported: Int,
  chapter_count: Int,
) -> ReaderStatus {
  if chapter_count > 0 and reported == chapter_count { return :finished }
  if has_moved_on { return :moved_on }
  match stage {
    :preparing => :preparing
    :open => :reading
    :closed => :closed
  }
}
