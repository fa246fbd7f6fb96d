// Winning and losing stars, and what the screen says of them.
import ../examples { expect_stars, from_2_to_3, helped, par_on_level_3, starred }
import ../model
import ../player { Player, screen_after, standard_size }
import ../reader { star_words }
import ../trial { Step, Steps, play_beside_model, trial_on_level_3 }

test "the heading counts stars from 0, whatever the first level" {
  expect screen_after("", each(10, 1_000_000)).contains("Moves 0   Par 12   Stars 0\n")
}

test "a finish over par has no star, and nor has a par after agreeing to p" {
  expect_stars(screen_after("ccde", level: 2), 0, "1 move over par")
  expect_stars(screen_after("ccdepyde", level: 2), 0, helped)
}

test "undo, restart and a ? on a solved map aren't help" {
  expect_stars(screen_after(each("ccde?uuude", "abrcde"), level: 2), 1, starred)
}

test "a map keeps its star through undo, restart and later help, and never gives a second" {
  expect_stars(screen_after("cde", level: 2), 1, starred)
  expect_stars(screen_after("cdeu", level: 2), 1, "D gave")
  expect_stars(screen_after("cdeue", level: 2), 1, starred)
  expect_stars(screen_after("cdeuer?cde", level: 2), 1, starred)
  expect_stars(screen_after("cdep", level: 2), 1, "Par is made with a star")
  expect screen_after("cdeuer?cde\r", level: 2).contains("Level 3   Moves 0   Par 4   Stars 1")
}

test "a restart doesn't take back a hint, but the next map has no help against it" {
  expect_stars(screen_after("c?c?rcde", level: 2), 0, helped)
  expect_stars(screen_after("c?c?rcde\r{par_on_level_3}", level: 2), 1, starred)
}

test "agreeing to p is help even when it changes no position, and undo doesn't take that back" {
  expect_stars(screen_after("cpyucde", level: 2), 0, helped)
}

test "neither a stray p nor one that the verdict suggests takes the star by itself" {
  expect screen_after(each("pad", "aadprad")).contains("Moves 2   Par 2   Stars 1")
}

test "stars add up from map to map, and Enter goes on without one" {
  expect_stars(screen_after("cde\r{par_on_level_3}", level: 2), 2, starred)
  expect screen_after("ccde\r", level: 2).contains("Level 3   Moves 0   Par 4   Stars 0")
}

test "a hint is help even while the terminal is too small to show it" {
  var player = Player.new(level: 2, size: (20, 6))
  player.press("?cde")
  player.session.resize(standard_size)
  expect player.screen().contains(helped)
}

test "leaving a level doesn't take back its help, in either direction" {
  expect_stars(screen_after("{each("?cde", "ccdepyde")}\r<cde", level: 2), 0, helped)
  expect_stars(
    screen_after("{from_2_to_3}{each("?", "py")}<\r{par_on_level_3}", level: 2),
    0,
    helped,
  )
}

test "help on one level doesn't count against another" {
  expect_stars(screen_after("{from_2_to_3}?<cde", level: 2), 1, starred)
  expect_stars(screen_after("{from_2_to_3}<?\r{par_on_level_3}", level: 2), 1, starred)
}

test "< and Enter leave the total of stars as it is, and no level gives a second" {
  both = "cde\r{par_on_level_3}"
  expect_stars(
    screen_after("{both}{each("<", "<\r", "\r<<\r\r")}", level: 2),
    2,
    "Leave nobody short.",
  )
  expect_stars(
    screen_after("{both}{each("<cde", "<?cde", "<\r{par_on_level_3}")}", level: 2),
    2,
    starred,
  )
}

test "a level that's been gone back to says whether its star is to win, lost or won" {
  (keys, words) = each(
    ("aad\rcde\r<<", "Star to win"),
    ("?ad\rcde\r<<", "Star lost"),
    ("ad\rccde\r<<", "Star won"),
  )

  screen = screen_after(keys)
  expect screen.contains("Level 1   Moves 0   Par 2   Stars 1") and star_words(screen) == [words]
}

test "only help loses a star, and a question isn't help" {
  expect star_words(screen_after(each("", "b", "aad", "pp", "ap", "bp", "aadp"))) == ["Star to win"]
  expect star_words(screen_after(each("?", "?qn", "aadpy"))) == ["Star lost"]
  expect star_words(screen_after(each("ppad", "adr?", "adp"))) == ["Star won"]
}

test "the screen says Star to win just when making par without help adds one to the total" (
  steps: Steps,
) {
  var trial = trial_on_level_3()
  trial.take_steps(steps)

  edit player = trial.player
  (before, total) = (player.screen(), player.app.total_stars())
  player.press("r")
  while player.app.game.hint() is some(hint) { player.press("{model.letter_of(hint.giver)}") }

  after = player.screen()
  expect after.contains("You made par")
  expect after.contains("Stars {total + Int(before.contains("Star to win"))}\n")
}

// Random steps seldom make par, so these come between attempts that do.
test "the screen agrees with the model about stars, whatever comes before, during and after a par" (
  seed: u64,
  level: u8,
  interruptions: [Step; 4],
) {
  var steps = List<Step>()
  for step in interruptions {
    steps += [:restart, :best_move, step] + List.filled(3, Step.best_move) + [step]
  }

  _ = play_beside_model(seed, 1 + level % 3, steps)
}
