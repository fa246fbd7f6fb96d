// Lays out the screen. Its words are in wording.stet, and what the keys do is in keys.stet.
import extra/term_ui as ui
import extra/tui { Frame, Style }
import ./app { App }
import ./keys { Command }
import ./picture { Percent, Spotlight }
import ./wording { fitted }

const hint_color: tui.Color = :cyan
const grain_color: tui.Color = :yellow
const question_style = Style { color: :magenta, bold: true }

// How long a sack takes to cross a road, and how often it's redrawn on the way.
const travel_time = 300ms
const frame_time = 25ms

// The heading and the star above the map, and a blank row, the message and the keys below it.
const rows_around_map = 5

// This runs again after every key, so it changes the state only inside a handler.
pub fn show(edit app: App) {
  ui.with_size((columns, rows) => {
    (needed_columns, map_rows) = picture.smallest_size(app.layout)
    needed_rows = map_rows + rows_around_map
    if columns < needed_columns or rows < needed_rows {
      ask_for_room(app, needed_columns, needed_rows, columns)
    } else {
      heading(app, columns)
      ui.label(wording.star_status(app.star()), style: Style { color: grain_color }, align: :right)
      show_map(app)
      ui.label("")
      message(app, columns)
    }

    // With no row of its own, this would put an ellipsis over the end of the request for room.
    if rows > 1 { list_keys(app, columns) }
  })

  keys.handle(edit app)
}

// A command's key and its job: in full, briefly, and most briefly.
table key_help(command: Command) -> (Str, Str, Str) {
  :hint        => ("? hint", "? hint", "? hint")
  :advance     => ("enter next", "enter next", "enter go")
  :go_back     => ("< previous level", "< back", "< back")
  :undo        => ("u undo", "u undo", "u undo")
  :restart     => ("r restart", "r restart", "r reset")
  :back_to_par => ("p back to par", "p par", "p par")
  :quit        => ("q quit", "q quit", "q quit")
}

fn key_wordings(commands: [Command]) -> List<Text> {
  [
    commands.map(command => key_help(command).0).join("  "),
    commands.map(command => key_help(command).1).join("  "),
    commands.map(command => key_help(command).1).join(" "),
    commands.map(command => key_help(command).2).join(" "),
  ]
}

// `ui.key_help` has just one wording, which would wrap under the narrowest map.
fn list_keys(app: App, columns: Size) {
  // Where no wording has room for them all, Enter goes if the map is unsolved, and then < does.
  offered = Command.all.filter(command => command.is_available(app))
  fewer = offered.filter(command => command is not :advance or app.game.is_solved())
  fewest = fewer.filter(command => command is not :go_back)
  wordings = key_wordings(offered) + key_wordings(fewer) + key_wordings(fewest)

  var runs = List<tui.Run>()
  for word in fitted(wordings, columns).split(' ') {
    is_key = word.size == 1 or word == "enter"
    text = if runs.is_empty() { "{word}" } else { " {word}" }
    runs.push(tui.Run { text, style: Style { dim: not is_key } })
  }

  ui.styled_text(runs)
}

fn heading(app: App, columns: Size) {
  // The title only gets the room that the score leaves.
  score = fitted(wording.score(app), columns)
  title = fitted(wording.titles, columns - score.char_count() - 2)
  ui.row(() => {
    ui.label(title, style: Style { color: grain_color, bold: true })
    ui.label(score, style: Style { bold: true }, align: :right, width: :fill)
  })
}

// The keys still work while the map doesn't fit, so a question has to show here too.
fn ask_for_room(app: App, needed_columns: Int, needed_rows: Int, columns: Size) {
  if app.question is some(question) {
    ui.text(fitted(wording.question(question), columns), style: question_style)
  } else {
    ui.text(fitted(wording.request_for_room(needed_columns, needed_rows), columns))
  }
}

fn show_map(app: App) {
  lit = spotlight(app, ui.elapsed())
  if lit?.traveled is not none { _ = ui.every("travel", frame_time) }
  ui.canvas((edit frame) => {
    // This only returns false if the map doesn't fit, and `show` has checked that it does. The rest
    // takes just `rows_around_map`, since nothing wraps at a width that a map fits in.
    _ = picture.draw(edit frame, app.layout, app.game.sacks, lit)
  })
}

fn spotlight(app: App, now: Duration) -> Spotlight? {
  if app.help is some(:hint(hint)) { return Spotlight { village: hint.giver, color: hint_color } }
  giver = try app.game.moves.last()
  traveled = if app.gave_at is some(start) {
    Percent.of((now - start).ms() * 100 / travel_time.ms())
  } else {
    none
  }

  Spotlight { village: giver, color: grain_color, traveled }
}

fn message(app: App, columns: Size) {
  (wordings, style) = if app.question is some(question) {
    (wording.question(question), question_style)
  } else if app.help is some(help) {
    (wording.answer(help, app), Style { color: hint_color, bold: true })
  } else if app.game.is_solved() {
    (wording.verdict(app), Style { color: :green, bold: true })
  } else {
    (wording.progress(app.game), Style {})
  }

  ui.label(fitted(wordings, columns), style: style)
}
