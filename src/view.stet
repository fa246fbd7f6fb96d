// What the screen shows, and what each key does.
import extra/term_ui as ui
import extra/tui { Frame, Style }
import ./app { App }
import ./game { Game, Hint }
import ./picture { Percent, Spotlight, letter }

const hint_color: tui.Color = :cyan
const grain_color: tui.Color = :yellow

// How long a sack takes to cross a road, and how often it's redrawn on the way.
const travel_time = 300ms
const frame_time = 25ms

// The heading, the message, the list of keys, and a blank row on each side of the map. The list of
// keys would wrap if it were wider than the narrowest map, so keep its words short.
const rows_around_map = 5

// This runs again after every key, so it changes the state only inside a handler.
pub fn show(edit app: App) {
  ui.with_size((columns, rows) => {
    (needed_columns, map_rows) = picture.smallest_size(app.layout)
    needed_rows = map_rows + rows_around_map
    if columns < needed_columns or rows < needed_rows {
      ask_for_room("{needed_columns} by {needed_rows}", columns)
    } else {
      heading(app)
      show_map(app)
      message(app, columns)
    }

    // With no row of its own, this would put an ellipsis over the end of the request for room.
    if rows > 1 { ui.key_help() }
  })

  handle_keys(edit app)
}

fn handle_keys(edit app: App) {
  for village in 0..app.game.sacks.size {
    if is_letter_pressed(letter(village)) { app.give(village, ui.elapsed()) }
  }

  if app.game.is_solved() {
    if is_enter_pressed(help: "next") { app.advance() }
  } else if ui.is_pressed(:char('?'), help: "hint") {
    app.ask_for_hint()
  }

  if is_letter_pressed('U', help: "undo") or is_backspace_pressed() { app.undo() }
  if is_letter_pressed('R', help: "restart") { app.restart() }
  if is_letter_pressed('Q', help: "quit") { ui.quit() }
}

// The map shows capitals, so a letter works with or without Shift.
fn is_letter_pressed(capital: Char, help: Str = "") -> Bool {
  ui.is_pressed(:char(capital.lower_ascii()), help: help) or ui.is_pressed(:char(capital))
}

// Under tmux, the keypad's Enter arrives as a line feed, which is Ctrl-J.
fn is_enter_pressed(help: Str) -> Bool {
  ui.is_pressed(:enter, help: help) or ui.is_pressed(:char('j'), mods: :ctrl)
}

// Some terminals send Backspace as Ctrl-H.
fn is_backspace_pressed() -> Bool {
  ui.is_pressed(:backspace) or ui.is_pressed(:char('h'), mods: :ctrl)
}

fn heading(app: App) {
  score = "Level {app.level}   Moves {app.game.moves.size}   Par {app.game.puzzle.par}"
  ui.row(gap: 2, () => {
    ui.label(
      "Grain for Every Village",
      style: Style { color: grain_color, bold: true },
      width: :fill,
    )
    ui.label(score, style: Style { bold: true })
  })
}

// Words that are cut off can mislead, as when "27 moves" becomes "2…". So anything that may not fit
// has several wordings, the longest first, and this picks one for a row of this width.
fn fitted(wordings: [Text], columns: Size) -> Text {
  wordings.first_where(wording => wording.char_count() <= columns) else wordings[wordings.size - 1]
}

fn ask_for_room(size: Str, columns: Size) {
  wordings = ["Enlarge the terminal to {size} to see this map.", "Enlarge to {size}", "{size}"]
  ui.text(fitted(wordings, columns))
}

fn show_map(app: App) {
  lit = spotlight(app, ui.elapsed())
  if lit?.traveled is not none { _ = ui.every("travel", frame_time) }
  ui.column(padding: (0, 1), () => ui.canvas((edit frame) => {
    _ = picture.draw(edit frame, app.layout, app.game.sacks, lit)
  }))
}

fn spotlight(app: App, now: Duration) -> Spotlight? {
  if app.hint is some(hint) { return Spotlight { village: hint.giver, color: hint_color } }
  giver = try app.game.moves.last()
  traveled = if app.gave_at is some(start) {
    Percent.of((now - start).ms() * 100 / travel_time.ms())
  } else {
    none
  }

  Spotlight { village: giver, color: grain_color, traveled }
}

// The last wording of each message has to fit the narrowest map, which has 37 columns.
fn message(app: App, columns: Size) {
  (wordings, style) = if app.hint is some(hint) {
    (advice(hint), Style { color: hint_color, bold: true })
  } else if app.game.is_solved() {
    (verdict(app.game), Style { color: :green, bold: true })
  } else {
    (progress(app.game), Style {})
  }

  ui.label(fitted(wordings, columns), style: style)
}

fn advice(hint: Hint) -> List<Text> {
  move = "Hint: let {letter(hint.giver)} give."
  distance = hint.moves_left.with_noun("move", "moves")
  ["{move} The best finish from here takes {distance}.", "{move} {distance} left."]
}

fn verdict(game: Game) -> List<Text> {
  extra = game.moves.size - game.puzzle.par
  if extra == 0 {
    return [
      "Nobody is short! You made par: it can't be done in fewer moves.",
      "Nobody is short! You made par.",
    ]
  }

  [
    "Nobody is short! That was {extra.with_noun("move", "moves")} over par. Press r to try again.",
    "Nobody is short! {extra.with_commas()} over par.",
  ]
}

fn progress(game: Game) -> List<Text> {
  giver = game.moves.last() else return [
    "Leave nobody short. Press a village's letter to send a sack down all its roads.",
    "Leave nobody short. Letters send a sack down each road.",
    "Leave nobody short. Press a letter.",
  ]

  sent = game.puzzle.roads.count(road => road.other_end(giver) is not none)
  short = game.sacks.count(held => held < 0).with_noun("village is", "villages are")
  ["{letter(giver)} gave {sent.with_noun("sack", "sacks")}. {short} short."]
}
