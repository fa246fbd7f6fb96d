// What the screen shows, and what each key does.
import bytes { encode_to, try_decode }
import extra/term_ui as ui
import extra/tui { Frame, Style }
import ./app { App, Help, Question, Star }
import ./game { Game, Hint }
import ./picture { Percent, Spotlight, letter }

const hint_color: tui.Color = :cyan
const grain_color: tui.Color = :yellow
const question_style = Style { color: :magenta, bold: true }

// How long a sack takes to cross a road, and how often it's redrawn on the way.
const travel_time = 300ms
const frame_time = 25ms

// The heading and the star above the map, and a blank row, the message and the keys below it.
const rows_around_map = 5

// This runs again after every key, so it changes the state only inside a handler.
pub fn show(edit app: App) {
  ui.with_size((columns, rows) => {
    (needed_columns, map_rows) = picture.smallest_size(app.layout)
    needed_rows = map_rows + rows_around_map
    if columns < needed_columns or rows < needed_rows {
      ask_for_room(app, "{needed_columns} by {needed_rows}", columns)
    } else {
      heading(app, columns)
      ui.label(star_status(app.star()), style: Style { color: grain_color }, align: :right)
      show_map(app)
      ui.label("")
      message(app, columns)
    }

    // With no row of its own, this would put an ellipsis over the end of the request for room.
    if rows > 1 { list_keys(app, columns) }
  })

  handle_keys(edit app)
}

// A key is offered to these handlers in order, until one takes it.
fn handle_keys(edit app: App) {
  if app.question is some(question) and is_letter_pressed('Y') {
    match question {
      :quit => ui.quit()
      :spend_star => app.agree_to_spend_star()
    }
  }

  watch_keys(edit app)
  for village in 0..app.game.sacks.size {
    if is_letter_pressed(letter(village)) { app.give(village, ui.elapsed()) }
  }

  if not app.game.is_solved() and ui.is_pressed(:char('?')) { app.ask_for_hint() }
  if app.can_advance() and is_enter_pressed() { app.advance() }
  if app.can_go_back() and ui.is_pressed(:char('<')) { app.go_back() }
  if is_letter_pressed('U') or is_backspace_pressed() { app.undo() }
  if is_letter_pressed('R') { app.restart() }
  if is_letter_pressed('P') { app.request_back_to_par() }
  if is_letter_pressed('Q') { app.ask_to_quit() }
}

// Drops any question, and passes the key on to its usual job. But it takes a line feed that comes
// straight after a carriage return, since some terminals send both for one Enter.
fn watch_keys(edit app: App) {
  ui.with_state("keys", "enter", false, try_decode<Bool>, encode_to<Bool>, (edit after_return) => {
    ui.on_event(event => {
      if not is_typed(event) { return false }
      app.drop_question()
      is_same_enter = after_return and event is :key(:char('j'), :ctrl)
      after_return = event is :key(:enter, _)
      is_same_enter
    })
  })
}

// A few keys, such as the keypad's middle one, are `:unknown`, which `ui.intercept_keys` skips.
fn is_typed(event: tui.Event) -> Bool { event is :key(_, _) | :paste(_) | :unknown(_) }

// The map shows capitals, so a letter works with or without Shift.
fn is_letter_pressed(capital: Char) -> Bool {
  ui.is_pressed(:char(capital.lower_ascii())) or ui.is_pressed(:char(capital))
}

// Under tmux, the keypad's Enter arrives as a line feed, which is Ctrl-J.
fn is_enter_pressed() -> Bool {
  ui.is_pressed(:enter) or ui.is_pressed(:char('j'), mods: :ctrl)
}

// Some terminals send Backspace as Ctrl-H.
fn is_backspace_pressed() -> Bool {
  ui.is_pressed(:backspace) or ui.is_pressed(:char('h'), mods: :ctrl)
}

table Command | full: Str          | brief: Str   | briefest: Str {
  hint        | "? hint"           | "? hint"     | "? hint"
  advance     | "enter next"       | "enter next" | "enter go"
  go_back     | "< previous level" | "< back"     | "< back"
  undo        | "u undo"           | "u undo"     | "u undo"
  restart     | "r restart"        | "r restart"  | "r reset"
  back_to_par | "p back to par"    | "p par"      | "p par"
  quit        | "q quit"           | "q quit"     | "q quit"
}

fn is_offered(command: Command, app: App) -> Bool {
  match command {
    :hint => not app.game.is_solved()
    :advance => app.can_advance()
    :go_back => app.can_go_back()
    :undo | :restart | :back_to_par | :quit => true
  }
}

fn key_wordings(commands: [Command]) -> List<Text> {
  [
    commands.map(command => command.full).join("  "),
    commands.map(command => command.brief).join("  "),
    commands.map(command => command.brief).join(" "),
    commands.map(command => command.briefest).join(" "),
  ]
}

// `ui.key_help` has just one wording, which would wrap under the narrowest map.
fn list_keys(app: App, columns: Size) {
  // Where no wording has room for them all, Enter goes if the map is unsolved, and then < does.
  offered = Command.all.filter(command => is_offered(command, app))
  fewer = offered.filter(command => command is not :advance or app.game.is_solved())
  fewest = fewer.filter(command => command is not :go_back)
  wordings = key_wordings(offered) + key_wordings(fewer) + key_wordings(fewest)

  var runs = List<tui.Run>()
  for word in fitted(wordings, columns).split(' ') {
    is_key = word.size == 1 or word == "enter"
    text = if runs.is_empty() { "{word}" } else { " {word}" }
    runs.push(tui.Run { text, style: Style { dim: not is_key } })
  }

  ui.styled_text(runs)
}

fn heading(app: App, columns: Size) {
  parts = [
    "Level {app.level}",
    "Moves {app.game.moves.size}",
    "Par {app.game.puzzle.par}",
    "Stars {app.stars()}",
  ]

  // The title only gets the room that the score leaves.
  score = fitted([parts.join("   "), parts.join("  "), parts.join(" ")], columns)
  title = fitted(["Grain for Every Village", "Grain", ""], columns - score.char_count() - 2)
  ui.row(() => {
    ui.label(title, style: Style { color: grain_color, bold: true })
    ui.label(score, style: Style { bold: true }, align: :right, width: :fill)
  })
}

table star_status(star: Star) -> Str {
  :to_be_won => "Star to win"
  :won       => "Star won"
  :forfeited => "Star lost"
}

// Words that are cut off can mislead, as when "27 moves" becomes "2…". So anything that may not fit
// has several wordings, the longest first, and this picks one for a row of this width.
fn fitted(wordings: [Text], columns: Int) -> Text {
  wordings.first_where(wording => wording.char_count() <= columns) else wordings[wordings.size - 1]
}

// The keys still work while the map doesn't fit, so a question has to show here too.
fn ask_for_room(app: App, size: Str, columns: Size) {
  if app.question is some(question) {
    ui.text(fitted(warning(question), columns), style: question_style)
  } else {
    wordings = ["Enlarge the terminal to {size} to see this map.", "Enlarge to {size}", "{size}"]
    ui.text(fitted(wordings, columns))
  }
}

fn show_map(app: App) {
  lit = spotlight(app, ui.elapsed())
  if lit?.traveled is not none { _ = ui.every("travel", frame_time) }
  ui.canvas((edit frame) => {
    _ = picture.draw(edit frame, app.layout, app.game.sacks, lit)
  })
}

fn spotlight(app: App, now: Duration) -> Spotlight? {
  if app.help is some(:hint(hint)) { return Spotlight { village: hint.giver, color: hint_color } }
  giver = try app.game.moves.last()
  traveled = if app.gave_at is some(start) {
    Percent.of((now - start).ms() * 100 / travel_time.ms())
  } else {
    none
  }

  Spotlight { village: giver, color: grain_color, traveled }
}

// The last wording of each message has to fit the narrowest map, which has 37 columns.
fn message(app: App, columns: Size) {
  (wordings, style) = if app.question is some(question) {
    (warning(question), question_style)
  } else if app.help is some(help) {
    (answer(help, app), Style { color: hint_color, bold: true })
  } else if app.game.is_solved() {
    (verdict(app), Style { color: :green, bold: true })
  } else {
    (progress(app.game), Style {})
  }

  ui.label(fitted(wordings, columns), style: style)
}

// The last wording has to fit wherever a request for room does, which takes 8 columns.
fn warning(question: Question) -> List<Text> {
  match question {
    :quit => [
      "Quit, and end this run? Press y to quit, or any other key to cancel.",
      "Quit? Press y to quit.",
      "Quit? y quits.",
      "Quit? y",
    ]
    :spend_star => [
      "p costs this level's star. Press y to go ahead, or any other key to cancel.",
      "p costs the star. Press y to go ahead.",
      "p costs the star. y goes ahead.",
      "Lose the star? y",
      "Lose star? y",
      "-star? y",
    ]
  }
}

fn answer(help: Help, app: App) -> List<Text> {
  match help {
    :hint(hint) => advice(hint, app.game)
    :went_back(culprit) => [
      "Back to just before {letter(culprit)} gave, which was the move that lost par.",
      "Back to before {letter(culprit)} gave and lost par.",
    ]
    :nothing_to_take_back if app.game.is_solved() => [
      "Nobody is short! Par is made {credit(app)}, so there's nothing to take back.",
      "Solved. Par is made {credit(app)}.",
    ]
    :nothing_to_take_back => [
      "Par is in reach, so there's nothing to take back.",
      "Par is in reach.",
    ]
  }
}

fn advice(hint: Hint, game: Game) -> List<Text> {
  move = "Hint: let {letter(hint.giver)} give."
  distance = hint.moves_left.with_noun("move", "moves")
  if game.is_par_in_reach() {
    return ["{move} The best finish from here takes {distance}.", "{move} {distance} left."]
  }

  terse = "Hint: {letter(hint.giver)}. {hint.moves_left.with_commas()} left."
  [
    "{move} The best finish takes {distance}. Par is out of reach: press p.",
    "{move} {distance} left. Par is out of reach: press p.",
    "{move} {distance} left. Par lost: press p.",
    "{terse} Par lost: press p.",
    "{terse} Par lost: p.",
  ]
}

// How par was made, on a map that's solved in par.
fn credit(app: App) -> Str {
  if app.star() is :won { "with a star" } else { "with help" }
}

fn verdict(app: App) -> List<Text> {
  extra = app.game.moves.size - app.game.puzzle.par
  if extra == 0 {
    outcome = if app.star() is :won {
      ", and this map has its star"
    } else {
      " with help, so there's no star"
    }

    return ["Nobody is short! You made par{outcome}.", "Solved. You made par {credit(app)}."]
  }

  over = "Nobody is short! That was {extra.with_noun("move", "moves")} over par."
  [
    "{over} Press p to go back, or r to restart.",
    "{over} Press p to go back.",
    "Nobody is short! {extra.with_commas()} over par. Press p.",
    "Solved, {extra.with_commas()} over par. Press p.",
  ]
}

fn progress(game: Game) -> List<Text> {
  giver = game.moves.last() else return [
    "Leave nobody short. Press a village's letter to send a sack down all its roads.",
    "Leave nobody short. Letters send a sack down each road.",
    "Leave nobody short. Press a letter.",
  ]

  sent = game.puzzle.roads.count(road => road.other_end(giver) is not none)
  short = game.sacks.count(held => held < 0).with_noun("village is", "villages are")
  ["{letter(giver)} gave {sent.with_noun("sack", "sacks")}. {short} short."]
}
