// Each letter is whom a reader named after a chapter, and a dash is no one.
pub fn named_in(letters: Str) -> List<CharacterId?> {
  letters.bytes.map(letter => if letter == '-' { none } else { CharacterId("{Char(letter)}") })
}

fn verdict_on(letters: Str) -> Verdict { verdict(named_in(letters), CharacterId("x"), 5) }

test "a reader solved it at the first chapter from which they never switched" {
  expect verdict_on("xxxxx") == :solved(1)
  expect verdict_on("abxxx") == :solved(3)
  expect verdict_on("xxaxx") == :solved(4)
  expect verdict_on("xxx-x") == :solved(5)
  expect verdict_on("xxxxa") == :missed
  expect verdict_on("-----") == :missed
}

test "a reader who hasn't finished hasn't solved it" {
  expect verdict_on("axxx") == :on_track(2)
  expect verdict_on("xa") == :searching
  expect verdict_on("") == :searching
}

test "the solution leaks once half of the finished readers have it, before the reveal" {
  expect leak([:solved(4), :solved(2), :solved(9), :missed], 9) == 4
  expect leak([:solved(4), :solved(2), :solved(9), :missed, :missed], 9) is none
  expect leak([:solved(3), :searching, :searching], 9) == 3
  expect leak([:solved(9), :solved(9)], 9) is none
  expect leak([:on_track(1), :on_track(1)], 9) is none
  expect leak([], 9) is none
}
