// The code with which a test reader joins a draft. It's 16 hex digits, and is typed from paper.

pub const size = 16

// As it's printed, in groups of four.
pub fn shown(code: Str) -> Text {
  code.upper_ascii().bytes.chunks(4).map(group => group.utf8_lossy()).join("-")
}

// Ignores case and punctuation, and forgives the letters that look like 0 and 1.
pub fn from_typed(typed: Str) -> Text {
  var code = ""
  for character in typed.lower_ascii().chars {
    match character {
      'o' => code.add("0")
      'i' | 'l' => code.add("1")
      '0'..='9' | 'a'..='z' => code.push_char(character)
      else => {}
    }
  }

  code
}

expect shown("0123456789abcdef") == "0123-4567-89AB-CDEF"
expect from_typed(" Ol23 4567-89aB–CDEF ") == "0123456789abcdef"
