// What the screen shows, and what each key does.
import extra/term_ui as ui
import ./app { App }

// This runs again after every key, so it changes the state only inside a handler.
pub fn show(edit app: App) {
  for village in 0..app.game.sacks.size {
    letter = Char(u8('a' + village))
    ui.label("{letter}: {app.game.sacks[village]}")
    if ui.is_pressed(:char(letter)) { app.give(village) }
  }

  ui.label("Level {app.level}   Moves {app.game.moves.size}   Par {app.game.puzzle.par}")
  if app.game.is_solved() { ui.label("Nobody is short!") }
  if app.hint is some(hint) { ui.label("Hint: let {Char(u8('A' + hint.giver))} give.") }
  if ui.is_pressed(:char('?'), help: "hint") { app.ask_for_hint() }
  if ui.is_pressed(:enter, help: "next map") { app.advance() }
  if ui.is_pressed(:char('u'), help: "undo") { app.undo() }
  if ui.is_pressed(:char('q'), help: "quit") { ui.quit() }
  ui.key_help()
}
