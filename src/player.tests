// Plays the real view with no terminal.
import extra/term_ui as ui
import extra/tui { Frame }
import ./app { App }
import ./view

pub const standard_size = (80, 24)

// How long a sack takes to cross a road.
pub const travel_time = 300ms

// This suspends the program. Only a terminal can resume it, so a Player takes no keys after it.
pub const ctrl_z = "\x1a"

pub data Player { app: App, session: ui.Session }

pub fn Player.new(level: Int = 1, size: (Int, Int) = standard_size, seed: u64 = 1) -> Player {
  Player { app: App.new(seed, level), session: ui.Session.new(size) }
}

// Returns the screen straight after these keys, while any sacks are still on their way.
pub fn Player.frame_after(edit self, keys: Str) -> Frame {
  @session.send_keys(keys)
  @session.render((edit provider) => with ui.View = edit provider { view.show(edit @app) })
}

pub fn Player.frame(edit self) -> Frame { @frame_after("") }

// Types these keys, and waits for the sacks to arrive.
pub fn Player.press(edit self, keys: Str) {
  _ = @frame_after(keys)
  @session.advance(travel_time)
}

// Returns the text on the screen once these keys are handled and the sacks have arrived.
pub fn Player.screen_after(edit self, keys: Str) -> Text {
  @press(keys)
  @frame().text()
}

pub fn Player.screen(edit self) -> Text { @screen_after("") }

// Returns the screen after these keys, in a new run with seed 1 that starts at this level.
pub fn screen_after(keys: Str, level: Int = 1, size: (Int, Int) = standard_size) -> Text {
  var player = Player.new(level, size)
  player.screen_after(keys)
}
