// Lays out the screen. Its words are in wording.stet, and what the keys do is in keys.stet.
import extra/term_ui as ui
import extra/tui { Frame, Style }
import ./app { App }
import ./keys
import ./picture { Percent, Spotlight }
import ./wording { fitted }

const hint_color: tui.Color = :cyan
const grain_color: tui.Color = :yellow
const question_style = Style { color: :magenta, bold: true }

// How long a sack takes to cross a road, and how often it's redrawn on the way.
const travel_time = 300ms
const frame_time = 25ms

// The heading and the star above the map, and a blank row, the message and the keys below it.
const rows_around_map = 5

// This runs again after every key, so it changes the state only inside a handler.
pub fn show(edit app: App) {
  ui.with_size((columns, rows) => {
    (needed_columns, map_rows) = picture.smallest_size(app.layout)
    needed_rows = map_rows + rows_around_map
    if columns < needed_columns or rows < needed_rows {
      ask_for_room(app, needed_columns, needed_rows, columns)
    } else {
      heading(app, columns)
      ui.label(
        wording.star_status(app.current_star()),
        style: Style { color: grain_color },
        align: :right,
      )
      show_map(app)
      ui.label("")
      message(app, columns)
    }

    // With no row of its own, this would put an ellipsis over the end of the request for room.
    if rows > 1 { list_keys(app, columns) }
  })

  keys.handle(edit app)
}

fn heading(app: App, columns: Size) {
  // The title only gets the room that the score leaves.
  score = fitted(wording.score(app), columns)
  title = fitted(wording.titles, columns - score.char_count() - 2)
  ui.row(() => {
    ui.label(title, style: Style { color: grain_color, bold: true })
    ui.label(score, style: Style { bold: true }, align: :right, width: :fill)
  })
}

// The keys still work while the map doesn't fit, so a question has to show here too.
fn ask_for_room(app: App, needed_columns: Int, needed_rows: Int, columns: Size) {
  if app.question is some(question) {
    ui.text(fitted(wording.question(question), columns), style: question_style)
  } else {
    ui.text(fitted(wording.request_for_room(needed_columns, needed_rows), columns))
  }
}

fn show_map(app: App) {
  lit = spotlight(app, ui.elapsed())
  if lit?.traveled is not none { _ = ui.every("travel", frame_time) }
  ui.canvas((edit frame) => {
    // This only returns false if the map doesn't fit, and `show` has checked that it does. The rest
    // takes just `rows_around_map`, since nothing wraps at a width that a map fits in.
    _ = picture.draw(edit frame, app.layout, app.game.sacks, lit)
  })
}

fn spotlight(app: App, now: Duration) -> Spotlight? {
  if app.help is some(:hint(hint)) { return Spotlight { village: hint.giver, color: hint_color } }
  giver = try app.game.moves.last()
  traveled = if app.gave_at is some(start) {
    Percent.of((now - start).ms() * 100 / travel_time.ms())
  } else {
    none
  }

  Spotlight { village: giver, color: grain_color, traveled }
}

fn message(app: App, columns: Size) {
  (wordings, style) = if app.question is some(question) {
    (wording.question(question), question_style)
  } else if app.help is some(help) {
    (wording.answer(help, app), Style { color: hint_color, bold: true })
  } else if app.game.is_solved() {
    (wording.verdict(app), Style { color: :green, bold: true })
  } else {
    (wording.progress(app.game), Style {})
  }

  ui.label(fitted(wordings, columns), style: style)
}

// `ui.key_help` has just one wording, which would wrap under the narrowest map.
fn list_keys(app: App, columns: Size) {
  list = wording.key_list(app, columns)
  var runs = List<tui.Run>()
  for at, entry in list.entries {
    // One space comes before each later key, and a spaced list has another after each earlier job.
    before = if at == 0 { "" } else { " " }
    after = if list.is_spaced and at < list.entries.size - 1 { " " } else { "" }
    runs.push(tui.Run { text: "{before}{entry.key}" })
    runs.push(tui.Run { text: " {entry.job}{after}", style: Style { dim: true } })
  }

  ui.styled_text(runs)
}
