// The kinds of text that people type. A form shows the message that follows each `where`.

pub type Name = Text
  where not it.is_blank() and it.char_count() <= 100, "Enter a name of up to 100 characters."

pub type Title = Text
  where not it.is_blank() and it.char_count() <= 120, "Enter a title of up to 120 characters."

// Many books only number their chapters, so this may be blank.
pub type ChapterTitle = Text where it.char_count() <= 120, "Keep the title to 120 characters."

pub type Caption = Text where it.char_count() <= 200, "Keep this to 200 characters."

pub type Note = Text where it.char_count() <= 1_000, "Keep your note to 1,000 characters."
