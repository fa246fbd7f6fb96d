// The questions that q and p ask, and how they're answered or dropped.
import ../examples { expect_position, from_1_to_3, helped, odd_keys, quit_question, star_question }
import ../player { Player, ctrl_z, screen_after, standard_size }
import ../reader { message_row, top_row }
import ../trial { Choices, step_near_questions }

fn has_quit_after(keys: Str) -> Bool {
  var player = Player.new()
  player.press(keys)
  player.session.has_quit()
}

test "a slip from a to q doesn't end the run" { expect not has_quit_after("ad\raq") }

test "q asks whether to quit, and only y or Y does" {
  asked = screen_after("ad\rcqq")
  expect asked.contains("Level 2   Moves 1   Par 3   Stars 1")
  expect message_row(asked) == quit_question and not has_quit_after("ad\rcqq")
  expect screen_after("ad\rcqq{each("n", "ny")}") == screen_after("ad\rc")
  expect screen_after("ad\rcqqnyqde").contains("Moves 3   Par 3   Stars 2")
  expect not has_quit_after("ad\rcqqnyqde") and has_quit_after("ad\rcqqnyqdeq{each("y", "Y")}")
}

test "p asks while the star is still to win, and acts at once when it's won" {
  expect message_row(screen_after("pp")) == star_question
  expect screen_after("ppad").contains("Stars 1")
  expect message_row(screen_after("ppadp")).contains("Par is made with a star")
}

test "p takes no move back until y, so a restart can still win the star" {
  asked = screen_after("aadp")
  expect message_row(asked) == star_question and asked.contains("Moves 3")
  expect screen_after("aadprad").contains("Stars 1")
}

test "y goes back to par and costs the star, and after that p acts at once" {
  (keys, culprit) = each(("aadpy", "A"), ("aadpybp", "B"))
  expect_position(screen_after(keys), 1, [3, -1, 0, 2], "before {culprit} gave")

  finish = screen_after("{keys}d")
  expect finish.contains(helped) and finish.contains("Stars 0")
}

test "p's question doesn't tell whether par is in reach, at any width" {
  size = (each(8..=80), 24)
  (in_reach, lost) = (screen_after("ap", size: size), screen_after("bp", size: size))
  is_map_shown = size.0 >= 37
  if is_map_shown {
    expect message_row(in_reach) == message_row(lost)
  } else {
    expect top_row(in_reach) == top_row(lost)
  }
}

test "y answers only the question on show" {
  expect has_quit_after("bpqy") and not has_quit_after("bqpy")
  expect screen_after("bqpy") == screen_after("bpy")
  expect screen_after("bpny") == screen_after("b") and screen_after("bpyy") == screen_after("bpy")
}

test "a question takes the place of the message alone, and a hint comes back after it" {
  (keys, key, question) = each(
    ("?", "q", quit_question),
    ("bpy", "q", quit_question),
    ("ad", "q", quit_question),
    ("a", "p", star_question),
    ("b", "p", star_question),
    ("aad", "p", star_question),
  )

  before = screen_after(keys)
  expect screen_after(keys + key) == before.replace(message_row(before), question)
  expect screen_after("{keys}{key}n") == before
  expect screen_after("{keys}{key}nu") == screen_after("{keys}u")
}

test "a key that has no job drops a question too" {
  keys = "a{each("q", "p")}{each(odd_keys)}"
  expect screen_after(keys) == screen_after("a") and not has_quit_after(keys)
}

test "every byte but y drops a question, and then does its usual job" {
  keys = "{from_1_to_3}<c"
  key = Char(u8(each(0..128)))
  if key is 'y' | 'Y' { return }
  expect screen_after("{keys}{each("q", "p")}{key}") == screen_after("{keys}{key}")
}

test "a question outlasts a wait, a click and a change of size" {
  var player = Player.new(size: (30, 8))
  player.press("q\x1b[<0;1;1M\x1b[<0;1;1m")
  player.session.advance(1h)
  player.session.resize(standard_size)
  expect player.screen() == screen_after("q")
}

test "a run ends just at Ctrl-C, or at a y that comes straight after q" (
  columns: u8,
  rows: u8,
  choices: Choices,
) {
  var player = Player.new(size: (Int(columns), Int(rows))), previous = ""
  for (kind, byte) in choices {
    typed = step_near_questions(kind, byte).keys(player.app)
    player.press(typed)
    key = typed.lower_ascii()
    expect player.session.has_quit() == (key == "\x03" or (previous == "q" and key == "y"))
    if player.session.has_quit() or key == ctrl_z { return }
    previous = key
  }
}

test "no keys cost a star but ?, or a y that comes straight after p" (choices: Choices) {
  var player = Player.new(), previous = ""
  for (kind, byte) in choices {
    (level, star) = (player.app.level, player.app.current_star())
    typed = step_near_questions(kind, byte).keys(player.app)
    player.press(typed)
    key = typed.lower_ascii()
    if player.app.level == level and star is not :lost and player.app.current_star() is :lost {
      expect key == "?" or (previous == "p" and key == "y")
    }

    if player.session.has_quit() or key == ctrl_z { return }
    previous = key
  }
}
