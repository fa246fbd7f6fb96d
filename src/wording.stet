// The words on the screen.
//
// Words that are cut off can mislead, as when "27 moves" becomes "2…". So anything that may not fit
// has several wordings, the longest first. The last wording of a message has to fit the narrowest
// map, which has 37 columns.
import ./app { App, Help, Question, Star }
import ./game { Game, Hint }
import ./keys { Command }
import ./picture { letter }

// Picks the longest wording that fits a row of this width, or else the shortest.
pub fn fitted(wordings: [Text], columns: Int) -> Text {
  wordings.first_where(wording => wording.char_count() <= columns) else wordings[wordings.size - 1]
}

pub const titles: List<Text> = ["Grain for Every Village", "Grain", ""]

pub fn score(app: App) -> List<Text> {
  parts = [
    "Level {app.level}",
    "Moves {app.game.moves.size}",
    "Par {app.game.puzzle.par}",
    "Stars {app.total_stars()}",
  ]

  [parts.join("   "), parts.join("  "), parts.join(" ")]
}

pub table star_status(star: Star) -> Str {
  :to_win => "Star to win"
  :won    => "Star won"
  :lost   => "Star lost"
}

pub fn request_for_room(columns: Int, rows: Int) -> List<Text> {
  size = "{columns} by {rows}"
  ["Enlarge the terminal to {size} to see this map.", "Enlarge to {size}", "{size}"]
}

// The last wording has to fit wherever a request for room does, which takes 8 columns.
pub fn question(asked: Question) -> List<Text> {
  match asked {
    :quit => [
      "Quit, and end this run? Press y to quit, or any other key to cancel.",
      "Quit? Press y to quit.",
      "Quit? y quits.",
      "Quit? y",
    ]
    :spend_star => [
      "p costs this level's star. Press y to go ahead, or any other key to cancel.",
      "p costs the star. Press y to go ahead.",
      "p costs the star. y goes ahead.",
      "Lose the star? y",
      "Lose star? y",
      "-star? y",
    ]
  }
}

pub fn answer(help: Help, app: App) -> List<Text> {
  match help {
    :hint(hint) => advice(hint, app.game)
    :par_lost_by(culprit) => [
      "Back to just before {letter(culprit)} gave, which was the move that lost par.",
      "Back to before {letter(culprit)} gave and lost par.",
    ]
    :nothing_to_take_back if app.game.is_solved() => [
      "Nobody is short! Par is made {credit(app).brief}, so there's nothing to take back.",
      "Solved. Par is made {credit(app).brief}.",
    ]
    :nothing_to_take_back => [
      "Par is in reach, so there's nothing to take back.",
      "Par is in reach.",
    ]
  }
}

fn advice(hint: Hint, game: Game) -> List<Text> {
  move = "Hint: let {letter(hint.giver)} give."
  distance = hint.moves_left.with_noun("move", "moves")
  if game.is_par_in_reach() {
    return ["{move} The best finish from here takes {distance}.", "{move} {distance} left."]
  }

  terse = "Hint: {letter(hint.giver)}. {hint.moves_left.with_commas()} left."
  [
    "{move} The best finish takes {distance}. Par is out of reach: press p.",
    "{move} {distance} left. Par is out of reach: press p.",
    "{move} {distance} left. Par lost: press p.",
    "{terse} Par lost: press p.",
    "{terse} Par lost: p.",
  ]
}

// How par was made, on a map that's solved in par. `ending` finishes the longest verdict.
table Credit | brief: Str    | ending: Str {
  star       | "with a star" | ", and this map has its star"
  help       | "with help"   | " with help, so there's no star"
}

fn credit(app: App) -> Credit {
  if app.current_star() is :won { :star } else { :help }
}

pub fn verdict(app: App) -> List<Text> {
  extra = app.game.moves.size - app.game.puzzle.par
  if extra == 0 {
    return [
      "Nobody is short! You made par{credit(app).ending}.",
      "Solved. You made par {credit(app).brief}.",
    ]
  }

  over = "Nobody is short! That was {extra.with_noun("move", "moves")} over par."
  [
    "{over} Press p to go back, or r to restart.",
    "{over} Press p to go back.",
    "Nobody is short! {extra.with_commas()} over par. Press p.",
    "Solved, {extra.with_commas()} over par. Press p.",
  ]
}

pub fn progress(game: Game) -> List<Text> {
  giver = game.moves.last() else return [
    "Leave nobody short. Press a village's letter to send a sack down all its roads.",
    "Leave nobody short. Letters send a sack down each road.",
    "Leave nobody short. Press a letter.",
  ]

  sent = game.puzzle.roads.count(road => road.other_end(giver) is not none)
  short = game.sacks.count(held => held < 0).with_noun("village is", "villages are")
  ["{letter(giver)} gave {sent.with_noun("sack", "sacks")}. {short} short."]
}

pub data KeyEntry { key: Text, job: Text }

// Entries are a space apart, or two if the list `is_spaced`.
pub data KeyList { entries: List<KeyEntry>, is_spaced: Bool }

// The ways to write the list of keys, the longest first. `job` is a position in `key_and_jobs`.
table Brevity | job: Size | is_spaced: Bool {
  full        | 0         | true
  brief       | 1         | true
  tight       | 1         | false
  briefest    | 2         | false
}

// A command's key, and its job in full, briefly and most briefly.
table key_and_jobs(command: Command) -> (Str, [Str; 3]) {
  :hint           => ("?", ["hint", "hint", "hint"])
  :next_level     => ("enter", ["next", "next", "go"])
  :previous_level => ("<", ["previous level", "back", "back"])
  :undo           => ("u", ["undo", "undo", "undo"])
  :restart        => ("r", ["restart", "restart", "reset"])
  :back_to_par    => ("p", ["back to par", "par", "par"])
  :quit           => ("q", ["quit", "quit", "quit"])
}

// Picks the fullest list that fits a row of this width, or else the shortest.
pub fn key_list(app: App, columns: Size) -> KeyList {
  // Where no wording has room for them all, Enter goes if the map is unsolved, and then < does.
  available = Command.all.filter(command => command.is_available(app))
  fewer = available.filter(command => command is not :next_level or app.game.is_solved())
  fewest = fewer.filter(command => command is not :previous_level)
  fitted_list(available, columns)
    else fitted_list(fewer, columns)
    else fitted_list(fewest, columns)
    else KeyList.new(fewest, :briefest)
}

fn fitted_list(commands: [Command], columns: Size) -> KeyList? {
  for brevity in Brevity.all {
    list = KeyList.new(commands, brevity)
    if list.width() <= columns { return list }
  }

  none
}

fn KeyList.new(commands: [Command], brevity: Brevity) -> KeyList {
  entries = commands.map(command => {
    (key, jobs) = key_and_jobs(command)
    KeyEntry { key, job: jobs[brevity.job] }
  })

  KeyList { entries, is_spaced: brevity.is_spaced }
}

fn KeyList.width(self) -> Int {
  gap = if @is_spaced { 2 } else { 1 }
  @entries.sum(entry => entry.key.size + 1 + entry.job.size + gap) - gap
}
