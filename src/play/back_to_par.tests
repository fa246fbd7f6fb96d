// What p does once it acts. When it asks first is in questions.tests.
import ../examples { expect_position, with_star_lost, with_star_won }
import ../player { Player, screen_after }
import ../trial { Step, play_beside_model }

test "p goes back to before the move that lost par, and one undo takes all of that back" {
  p = each("py", "PY")
  expect_position(
    screen_after("cab{p}", level: 2),
    1,
    [-1, -1, 1, 3, 2],
    "A gave, which was the move that lost par.",
  )
  expect_position(screen_after("cab{p}u", level: 2), 3, [-3, -2, 2, 4, 3], "B gave 1 sack.")
  expect_position(screen_after("cab{p}uu", level: 2), 2, [-3, -1, 2, 4, 2], "A gave 2 sacks.")
}

test "p works on a map that's solved over par, and the verdict offers it" {
  expect screen_after("ccde", level: 2).contains("1 move over par. Press p to go back")
  expect_position(
    screen_after("ccdepy", level: 2),
    1,
    [-1, -1, 1, 3, 2],
    "C gave, which was the move that lost par.",
  )
}

test "if par is in reach or made, p says so, and adds nothing to undo" {
  expect_position(screen_after("cpy", level: 2), 1, [-1, -1, 1, 3, 2], "Par is in reach")
  expect_position(screen_after("cdep", level: 2), 3, [0, 0, 2, 1, 1], "Par is made")
  expect screen_after("cpyu", level: 2) == with_star_lost(screen_after("", level: 2))
  expect screen_after("cdepu", level: 2) == with_star_won(screen_after("cd", level: 2))
}

test "p clears a hint" {
  keys = each("c", "cab")
  expect screen_after("{keys}?p", level: 2) == screen_after("{keys}py", level: 2)
}

test "p goes back through 10,000 moves, and one undo restores them" {
  var player = Player.new(level: 2)
  for _ in 0..10_000 { player.app.give(0, 0s) }
  screen = player.screen_after("py")
  expect screen.contains("Moves 0 ") and screen.contains("A gave, which was the move that lost par")
  expect player.app.game.sacks == [-2, -1, 3, 2, 2]

  expect player.screen_after("u").contains("Moves 10000 ")
}

// Random steps seldom keep par in reach for long on a large map.
test "the screen agrees with the model when a slip comes at any point on the way to par" (
  seed: u64,
  level: u8,
  good_moves: u8,
  slips: [u8; 2],
) {
  steps = List.filled(good_moves % 12, Step.follow_hint)
    + [:give(slips[0]), :give(slips[1]), :hint, :back_to_par, :back_to_par, :undo, :undo]
  _ = play_beside_model(seed, 1 + level % 11, steps)
}
