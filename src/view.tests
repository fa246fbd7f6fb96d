// A Session runs the view with no terminal.

// Returns the text on the screen after these keys are typed.
fn screen_after(keys: Str) -> Text {
  var app = App.new(), session = ui.Session.new((40, 10))
  session.send_keys(keys)
  frame = session.render((edit provider) => with ui.View = edit provider { show(edit app) })
  frame.text()
}

test "a village's key makes it give" { expect screen_after("a").contains("b: 1") }

test "the puzzle is solved when nobody is short" {
  expect not screen_after("ab").contains("Nobody is short")
  expect screen_after("aab").contains("Nobody is short")
}

test "moves are counted against par, and u takes one back" {
  expect screen_after("ab").contains("Moves 2   Par 3")
  expect screen_after("abu") == screen_after("a")
}

test "a solved map ignores the villages' keys" {
  expect screen_after("aabc") == screen_after("aab")
}

test "a hint shows until the position changes" {
  expect screen_after("?").contains("Hint: let A give.")
  expect not screen_after("?a").contains("Hint:") and not screen_after("a?u").contains("Hint:")
}
