// Going on a level with Enter, and back with <. How Enter is sent is in keys.tests.
import ../examples {
  expect_position, expect_stars, from_1_to_3, from_2_to_3, starred, with_one_star, with_star_won,
}
import ../player { Player, screen_after }
import ../reader { above_keys, star_words }
import ../trial { Step, trial_on_level_3 }

fn expect_as_dealt(screen: Str, level: Int) {
  expect above_keys(screen) == above_keys(screen_after("", level))
}

test "Enter reaches a new level only once the map on screen is solved" {
  expect screen_after("a\r") == screen_after("a")
  expect screen_after("ad\r").contains("Level 2   Moves 0   Par 3")
}

test "< gives another try at a map that was finished over par, which can still earn its star" {
  back = "{from_2_to_3}<"
  expect screen_after(back, level: 2).contains("Level 2   Moves 0   Par 3   Stars 0")
  expect_position(screen_after(back, level: 2), 0, [-2, -1, 3, 2, 2], "Leave nobody short.")
  expect screen_after("{back}u", level: 2) == screen_after(back, level: 2)
  expect_stars(screen_after("{back}ucde", level: 2), 1, starred)
  expect above_keys(screen_after("{back}ucde\r", level: 2))
    == above_keys(with_one_star(screen_after("", level: 3)))
}

test "< changes nothing on the level that the run started at" {
  expect_position(screen_after("c<", level: 2), 1, [-1, -1, 1, 3, 2], "C gave")
  expect_stars(screen_after("c<de", level: 2), 1, starred)

  keys = each("c", "c?", "capy", "cde", "{from_2_to_3}<c?")
  after = each("", "u")
  expect screen_after("{keys}<{after}", level: 2) == screen_after(keys + after, level: 2)
}

test "< and Enter show their maps as dealt, with no hint and nothing to undo" {
  moved = "{from_2_to_3}b"
  expect_position(screen_after(moved, level: 2), 1, [3, 1, 1, -1, -2, 2], "B gave")

  more = each("", "?", "r", "ccpy")
  expect_as_dealt(screen_after("{moved}{more}<{each("", "u")}", level: 2), level: 2)
  expect_as_dealt(screen_after("{moved}<{more}\r{each("", "u", "u\r")}", level: 2), level: 3)
}

test "< goes back as far as the first level, and Enter returns as far as the furthest" {
  expect_as_dealt(screen_after("{from_1_to_3}<"), level: 2)
  expect_as_dealt(screen_after("{from_1_to_3}<<<"), level: 1)
  expect_as_dealt(screen_after("{from_1_to_3}<<<b\r"), level: 2)
  expect_as_dealt(screen_after("{from_1_to_3}<<<b\r\r\r"), level: 3)
}

test "on the furthest level, Enter needs a solved map, even if it was solved on an earlier visit" {
  expect_as_dealt(screen_after("aad\rccde<"), level: 1)
  expect_as_dealt(screen_after("aad\rccde<\r\r"), level: 2)
  expect_as_dealt(screen_after("aad\rccde<\r\rccde\r"), level: 3)
}

test "a run goes on past the highest level that it can start at, and comes back" {
  var player = Player.new(level: 1_000_000)
  dealt = player.screen()
  expect_stars(player.screen_after("abcdeefghill"), 1, starred)

  next = player.screen_after("\r")
  expect next.contains("Level 1000001   Moves 0   Par 12 ") and star_words(next) == ["Star to win"]
  expect above_keys(player.screen_after("<<")) == above_keys(with_star_won(dealt))
}

test "the screen agrees with the model while going back and forth, with attempts at par on the way" (
  visits: [(Bool, Step, Bool); 6],
) {
  var trial = trial_on_level_3()
  for (goes_back, step, solves) in visits {
    trial.take_steps([if goes_back { :previous_level } else { :enter }, step])
    if solves { trial.take_steps(List.filled(4, Step.best_move)) }
  }
}
