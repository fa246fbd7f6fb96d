// A Session runs the view with no terminal.

// Returns the text on the screen after these keys are typed. The first map is the chain A, C, B, D,
// in which A has 4, B and C are short 1, and D has 2.
fn screen_after(keys: Str) -> Text {
  var app = App.new(1, 1), session = ui.Session.new((80, 24))
  session.send_keys(keys)
  frame = session.render((edit provider) => with ui.View = edit provider { show(edit app) })
  frame.text()
}

test "a village's key makes it give" { expect screen_after("a").contains("a: 3") }

test "the puzzle is solved when nobody is short" {
  expect not screen_after("a").contains("Nobody is short")
  expect screen_after("ad").contains("Nobody is short")
}

test "moves are counted against par, and u takes one back" {
  expect screen_after("ab").contains("Moves 2   Par 2")
  expect screen_after("abu") == screen_after("a")
}

test "a solved map ignores the villages' keys" { expect screen_after("adc") == screen_after("ad") }

test "a hint shows until the position changes" {
  expect screen_after("?").contains("Hint: let A give.")
  expect not screen_after("?a").contains("Hint:") and not screen_after("a?u").contains("Hint:")
}

test "Enter deals the next map, but only once this one is solved" {
  expect screen_after("a\r") == screen_after("a")
  expect screen_after("ad\r").contains("Level 2   Moves 0   Par 3")
}
