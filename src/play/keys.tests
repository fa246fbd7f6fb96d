// The ways that a terminal can send a key, and above all Enter.
import ../examples { from_1_to_3, odd_keys, par_on_level_3, with_one_star, with_way_back }
import ../player { Player, screen_after, standard_size }
import ../trial { Step, step_near_enter }

// The key that a byte stands for, as the other tests send it, or nothing if it has no job.
fn usual_form(byte: u8) -> Text {
  match byte {
    'a'..='l' | 'A'..='L' | 'p'..='r' | 'P'..='R' | 'u' | 'U' | '?' | '<' =>
      "{Char(byte.lower_ascii())}"
    0x08 | 0x7f => "u"
    '\n' | '\r' => "\r"
    else => ""
  }
}

// A run that has gone back from level 4 to level 1, so that each Enter shows.
fn run_with_levels_ahead() -> Player {
  var player = Player.new()
  expect player.screen_after("{from_1_to_3}{par_on_level_3}\r<<<").contains("Level 1 ")
  player
}

// The plain run is on a terminal that only ever sends Enter as a carriage return.
fn expect_each_enter_to_count_once(steps: [Step]) {
  var player = run_with_levels_ahead(), plain = run_with_levels_ahead(), previous = ' '
  for step in steps {
    keys = step.keys(player.app)
    for key in keys.chars {
      plain_keys = if key != '\n' { "{key}" } else if previous != '\r' { "\r" } else { "" }
      expect player.screen_after("{key}") == plain.screen_after(plain_keys)
      player.session.advance(1h)
      previous = key
    }
  }
}

test "every byte that a key can send does that key's job, and no other" {
  // In play on the largest map, solved, and between two other levels.
  (keys, level) = each(("ab", 10), ("ad", 1), ("{from_1_to_3}<c", 1))
  byte = u8(each(0..128))
  expect screen_after("{keys}{Char(byte)}", level) == screen_after(keys + usual_form(byte), level)
}

test "Backspace works on a terminal that sends it as Ctrl-H" {
  expect screen_after("ab\x08") == screen_after("a")
}

test "the keypad's Enter works under tmux, which sends it as a line feed" {
  expect screen_after("ad\n") == with_way_back(with_one_star(screen_after("", level: 2)))
}

test "a carriage return and a line feed are one Enter, and a line feed alone is another" {
  (keys, level) = each(("\r\n", 2), ("\r\n\r\n", 3), ("\r\n\r\n<<\n", 2), ("\r\n\r\n<<\n\n", 3))
  expect screen_after("ad\rcde\r<<{keys}").contains("Level {level} ")
}

test "Alt-Enter isn't Enter, but a line feed does nothing straight after it too" {
  expect screen_after(each("ad\x1b\r", "ad\x1b\r\n")) == screen_after("ad")
  expect screen_after("ad\x1b\r\n\n").contains("Level 2 ")
}

test "a line feed is Enter again once any other key has followed the carriage return" {
  between = each(["y", "n", "q", "py"] + odd_keys[1..].map(key => "{key}"))
  expect screen_after("ad\rcde\r<<\r{between}\n").contains("Level 3 ")
}

test "a line feed does nothing after a carriage return, even if the terminal's size has changed" {
  var player = run_with_levels_ahead()
  player.press("\r")
  player.session.resize((30, 8))
  _ = player.screen()
  player.session.resize(standard_size)
  expect player.screen_after("\n").contains("Level 2 ")
}

test "each Enter counts once, however it's sent and however slowly" (choices: [(u8, u8, u8); 12]) {
  expect_each_enter_to_count_once(
    choices.map(((kind, other_kind, byte)) => step_near_enter(kind, other_kind, byte))
  )
}

// Random steps seldom put any one key between two Enters.
test "each Enter counts once, whatever comes between it and the one before" {
  enters: List<Step> = [:enter, :line_feed, :enter_and_line_feed]
  others: List<Step> = [
    :previous_level,
    :quit,
    :back_to_par,
    :yes,
    :give(0),
    :hint,
    :undo,
    :restart,
  ]
  expect_each_enter_to_count_once([each(enters), each(enters + others), each(enters)])
}
