// What the screen shows, and what each key does.
import extra/term_ui as ui
import ./app { App }
import ./rules

// This runs again after every key, so it changes the state only inside a handler.
pub fn show(edit app: App) {
  for village in 0..app.sacks.size {
    letter = Char(u8('a' + village))
    ui.label("{letter}: {app.sacks[village]}")
    if ui.is_pressed(:char(letter)) { app.give(village) }
  }

  if rules.is_solved(app.sacks) { ui.label("Nobody is short!") }
  if ui.is_pressed(:char('q'), help: "quit") { ui.quit() }
  ui.key_help()
}
