// Giving, and solving a map.
import ../player { screen_after }
import ../reader
import ../trial { Steps, play_beside_model }

test "a village's key makes it give, with or without Shift" {
  reader.read_map(screen_after(each("b", "B"))).expect_sacks([4, -3, 0, 3])
  expect screen_after("b").contains("B gave 2 sacks. 1 village is short.")
}

test "a letter that's on no village and has no other job does nothing" {
  expect screen_after("ez") == screen_after("")
}

test "the puzzle is solved when nobody is short, and is judged against par" {
  expect not screen_after("a").contains("Nobody is short")
  expect screen_after("ad").contains("Nobody is short! You made par")
  expect screen_after("aad").contains("Nobody is short! That was 1 move over par.")
}

test "a solved map ignores the villages' keys" { expect screen_after("adc") == screen_after("ad") }

test "after any keys on any map, the screen agrees with the model" (
  seed: u64,
  level: u8,
  steps: Steps,
) {
  _ = play_beside_model(seed, 1 + level % 11, steps)
}
