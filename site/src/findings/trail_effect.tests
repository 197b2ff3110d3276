import ./solving { named_in }

// The trail points at "a" in chapters 2 and 4.
fn effect_on(letters: Str) -> Effect { effect(named_in(letters), CharacterId("a"), [2, 4]) }

test "a trail wins over a reader who switches to its suspect in one of its chapters" {
  expect effect_on("-a") == :won_over(2)
  expect effect_on("bbbab") == :won_over(4)
  expect effect_on("baba") == :won_over(2)
  expect effect_on("aaba") == :won_over(4)
  expect effect(named_in("a"), CharacterId("a"), [1]) == :won_over(1)
}

test "a reader who falls for it twice was won over the first time, however its chapters are listed" {
  expect effect(named_in("baba"), CharacterId("a"), [4, 2]) == :won_over(2)
}

test "someone who suspected them already is counted so at once, and can still be won over" {
  expect effect_on("aab") == :suspected_already
  expect effect_on("aaba") == :won_over(4)
}

test "it gets no credit for a switch in any other chapter" {
  expect effect_on("aaaa") == :suspected_already
  expect effect_on("bbaa") == :suspected_already
  expect effect_on("ababa") == :unmoved
}

test "a reader is only unmoved once they've read all of it" {
  expect effect_on("") == :not_reached and effect_on("a") == :not_reached
  expect effect_on("bbb") == :partway
  expect effect_on("bbbb") == :unmoved
}

expect held_for(named_in("baaba"), CharacterId("a"), 2) == 2
expect held_for(named_in("baaba"), CharacterId("a"), 5) == 1
