// What the screen shows.
import extra/term_ui as ui
import extra/tui { Frame, Style }
import ./app { App, Help, Question, Star }
import ./game { Game, Hint }
import ./keys { Command }
import ./picture { Percent, Spotlight, letter }

const hint_color: tui.Color = :cyan
const grain_color: tui.Color = :yellow
const question_style = Style { color: :magenta, bold: true }

// How long a sack takes to cross a road, and how often it's redrawn on the way.
const travel_time = 300ms
const frame_time = 25ms

// The heading and the star above the map, and a blank row, the message and the keys below it.
const rows_around_map = 5

// This runs again after every key, so it changes the state only inside a handler.
pub fn show(edit app: App) {
  ui.with_size((columns, rows) => {
    (needed_columns, map_rows) = picture.smallest_size(app.layout)
    needed_rows = map_rows + rows_around_map
    if columns < needed_columns or rows < needed_rows {
      ask_for_room(app, "{needed_columns} by {needed_rows}", columns)
    } else {
      heading(app, columns)
      ui.label(star_status(app.star()), style: Style { color: grain_color }, align: :right)
      show_map(app)
      ui.label("")
      message(app, columns)
    }

    // With no row of its own, this would put an ellipsis over the end of the request for room.
    if rows > 1 { list_keys(app, columns) }
  })

  keys.handle(edit app)
}

// A command's key and its job: in full, briefly, and most briefly.
table key_help(command: Command) -> (Str, Str, Str) {
  :hint        => ("? hint", "? hint", "? hint")
  :advance     => ("enter next", "enter next", "enter go")
  :go_back     => ("< previous level", "< back", "< back")
  :undo        => ("u undo", "u undo", "u undo")
  :restart     => ("r restart", "r restart", "r reset")
  :back_to_par => ("p back to par", "p par", "p par")
  :quit        => ("q quit", "q quit", "q quit")
}

fn key_wordings(commands: [Command]) -> List<Text> {
  [
    commands.map(command => key_help(command).0).join("  "),
    commands.map(command => key_help(command).1).join("  "),
    commands.map(command => key_help(command).1).join(" "),
    commands.map(command => key_help(command).2).join(" "),
  ]
}

// `ui.key_help` has just one wording, which would wrap under the narrowest map.
fn list_keys(app: App, columns: Size) {
  // Where no wording has room for them all, Enter goes if the map is unsolved, and then < does.
  offered = Command.all.filter(command => command.is_available(app))
  fewer = offered.filter(command => command is not :advance or app.game.is_solved())
  fewest = fewer.filter(command => command is not :go_back)
  wordings = key_wordings(offered) + key_wordings(fewer) + key_wordings(fewest)

  var runs = List<tui.Run>()
  for word in fitted(wordings, columns).split(' ') {
    is_key = word.size == 1 or word == "enter"
    text = if runs.is_empty() { "{word}" } else { " {word}" }
    runs.push(tui.Run { text, style: Style { dim: not is_key } })
  }

  ui.styled_text(runs)
}

fn heading(app: App, columns: Size) {
  parts = [
    "Level {app.level}",
    "Moves {app.game.moves.size}",
    "Par {app.game.puzzle.par}",
    "Stars {app.stars()}",
  ]

  // The title only gets the room that the score leaves.
  score = fitted([parts.join("   "), parts.join("  "), parts.join(" ")], columns)
  title = fitted(["Grain for Every Village", "Grain", ""], columns - score.char_count() - 2)
  ui.row(() => {
    ui.label(title, style: Style { color: grain_color, bold: true })
    ui.label(score, style: Style { bold: true }, align: :right, width: :fill)
  })
}

table star_status(star: Star) -> Str {
  :to_be_won => "Star to win"
  :won       => "Star won"
  :forfeited => "Star lost"
}

// Words that are cut off can mislead, as when "27 moves" becomes "2…". So anything that may not fit
// has several wordings, the longest first, and this picks one for a row of this width.
fn fitted(wordings: [Text], columns: Int) -> Text {
  wordings.first_where(wording => wording.char_count() <= columns) else wordings[wordings.size - 1]
}

// The keys still work while the map doesn't fit, so a question has to show here too.
fn ask_for_room(app: App, size: Str, columns: Size) {
  if app.question is some(question) {
    ui.text(fitted(warning(question), columns), style: question_style)
  } else {
    wordings = ["Enlarge the terminal to {size} to see this map.", "Enlarge to {size}", "{size}"]
    ui.text(fitted(wordings, columns))
  }
}

fn show_map(app: App) {
  lit = spotlight(app, ui.elapsed())
  if lit?.traveled is not none { _ = ui.every("travel", frame_time) }
  ui.canvas((edit frame) => {
    _ = picture.draw(edit frame, app.layout, app.game.sacks, lit)
  })
}

fn spotlight(app: App, now: Duration) -> Spotlight? {
  if app.help is some(:hint(hint)) { return Spotlight { village: hint.giver, color: hint_color } }
  giver = try app.game.moves.last()
  traveled = if app.gave_at is some(start) {
    Percent.of((now - start).ms() * 100 / travel_time.ms())
  } else {
    none
  }

  Spotlight { village: giver, color: grain_color, traveled }
}

// The last wording of each message has to fit the narrowest map, which has 37 columns.
fn message(app: App, columns: Size) {
  (wordings, style) = if app.question is some(question) {
    (warning(question), question_style)
  } else if app.help is some(help) {
    (answer(help, app), Style { color: hint_color, bold: true })
  } else if app.game.is_solved() {
    (verdict(app), Style { color: :green, bold: true })
  } else {
    (progress(app.game), Style {})
  }

  ui.label(fitted(wordings, columns), style: style)
}

// The last wording has to fit wherever a request for room does, which takes 8 columns.
fn warning(question: Question) -> List<Text> {
  match question {
    :quit => [
      "Quit, and end this run? Press y to quit, or any other key to cancel.",
      "Quit? Press y to quit.",
      "Quit? y quits.",
      "Quit? y",
    ]
    :spend_star => [
      "p costs this level's star. Press y to go ahead, or any other key to cancel.",
      "p costs the star. Press y to go ahead.",
      "p costs the star. y goes ahead.",
      "Lose the star? y",
      "Lose star? y",
      "-star? y",
    ]
  }
}

fn answer(help: Help, app: App) -> List<Text> {
  match help {
    :hint(hint) => advice(hint, app.game)
    :went_back(culprit) => [
      "Back to just before {letter(culprit)} gave, which was the move that lost par.",
      "Back to before {letter(culprit)} gave and lost par.",
    ]
    :nothing_to_take_back if app.game.is_solved() => [
      "Nobody is short! Par is made {credit(app)}, so there's nothing to take back.",
      "Solved. Par is made {credit(app)}.",
    ]
    :nothing_to_take_back => [
      "Par is in reach, so there's nothing to take back.",
      "Par is in reach.",
    ]
  }
}

fn advice(hint: Hint, game: Game) -> List<Text> {
  move = "Hint: let {letter(hint.giver)} give."
  distance = hint.moves_left.with_noun("move", "moves")
  if game.is_par_in_reach() {
    return ["{move} The best finish from here takes {distance}.", "{move} {distance} left."]
  }

  terse = "Hint: {letter(hint.giver)}. {hint.moves_left.with_commas()} left."
  [
    "{move} The best finish takes {distance}. Par is out of reach: press p.",
    "{move} {distance} left. Par is out of reach: press p.",
    "{move} {distance} left. Par lost: press p.",
    "{terse} Par lost: press p.",
    "{terse} Par lost: p.",
  ]
}

// How par was made, on a map that's solved in par.
fn credit(app: App) -> Str {
  if app.star() is :won { "with a star" } else { "with help" }
}

fn verdict(app: App) -> List<Text> {
  extra = app.game.moves.size - app.game.puzzle.par
  if extra == 0 {
    outcome = if app.star() is :won {
      ", and this map has its star"
    } else {
      " with help, so there's no star"
    }

    return ["Nobody is short! You made par{outcome}.", "Solved. You made par {credit(app)}."]
  }

  over = "Nobody is short! That was {extra.with_noun("move", "moves")} over par."
  [
    "{over} Press p to go back, or r to restart.",
    "{over} Press p to go back.",
    "Nobody is short! {extra.with_commas()} over par. Press p.",
    "Solved, {extra.with_commas()} over par. Press p.",
  ]
}

fn progress(game: Game) -> List<Text> {
  giver = game.moves.last() else return [
    "Leave nobody short. Press a village's letter to send a sack down all its roads.",
    "Leave nobody short. Letters send a sack down each road.",
    "Leave nobody short. Press a letter.",
  ]

  sent = game.puzzle.roads.count(road => road.other_end(giver) is not none)
  short = game.sacks.count(held => held < 0).with_noun("village is", "villages are")
  ["{letter(giver)} gave {sent.with_noun("sack", "sacks")}. {short} short."]
}
