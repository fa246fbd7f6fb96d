// Plays the real view beside the model, and compares them after every key.
import extra/tui { Color, Frame }
import ./app { App }
import ./examples { from_1_to_3, quit_question, star_question }
import ./game { Hint }
import ./levels
import ./model { Run, Table, letter_of }
import ./player { Player, ctrl_z, travel_time }
import ./reader { Lit }

// What a test draws in place of keys, since random bytes would seldom be the few that matter.
// `follow_hint` asks for a hint and presses its letter, and `best_move` presses that letter without
// asking.
pub type Step =
  | give(u8)
  | undo
  | backspace
  | restart
  | hint
  | follow_hint
  | best_move
  | back_to_par
  | enter
  | line_feed
  | enter_and_line_feed
  | previous_level
  | quit
  | yes
  | agreed_back_to_par
  | idle_key
  | any_byte(u8)
  | wait

pub type Steps = List<Step> where it.size <= 40

// Some tests need a few kinds of step to meet often, so they draw numbers that choose among those.
// Narrowing Step with a `where` won't do, since its lists then never have a y straight after a q.
pub type Choices = List<(u8, u8)> where it.size <= 40

// Each of these is a single key.
pub fn step_near_questions(kind: u8, byte: u8) -> Step {
  steps: List<Step> = [:quit, :back_to_par, :yes, :enter, :give(byte), :any_byte(byte)]
  steps[kind % steps.size]
}

pub fn step_near_enter(kind: u8, other_kind: u8, byte: u8) -> Step {
  other = step_near_questions(other_kind, byte)
  steps: List<Step> = [:enter, :line_feed, :enter_and_line_feed, :previous_level, other]
  steps[kind % steps.size]
}

// The keys that take this step from where the app is.
pub fn Step.keys(self, app: App) -> Text {
  match self {
    :give(choice) => {
      (capital, has_shift) = (letter_of(choice % app.game.sacks.size), choice >= 128)
      "{if has_shift { capital } else { capital.lower_ascii() }}"
    }
    :undo => "u"
    :backspace => "\x7f"
    :restart => "r"
    :hint => "?"
    :follow_hint => "?{best_key(app)}"
    :best_move => best_key(app)
    :back_to_par => "p"
    :enter => "\r"
    :line_feed => "\n"
    :enter_and_line_feed => "\r\n"
    :previous_level => "<"
    :quit => "q"
    :yes => "y"
    :agreed_back_to_par => "py"
    :idle_key => "n"
    :any_byte(code) => "{Char(code)}"
    :wait => ""
  }
}

fn best_key(app: App) -> Text {
  hint = app.game.hint() else return ""
  "{letter_of(hint.giver).lower_ascii()}"
}

pub data Trial { seed: u64, player: Player, run: Run }

pub fn Trial.new(seed: u64, level: Int) -> Trial {
  run = Run { level, table: table_for(seed, level) }
  Trial { seed, player: Player.new(level, seed: seed), run }
}

fn table_for(seed: u64, level: Int) -> Table {
  puzzle = levels.deal(seed, level).puzzle
  Table.new(puzzle.roads, puzzle.sacks, puzzle.par)
}

pub fn play_beside_model(seed: u64, level: Int, steps: [Step]) -> Trial {
  var trial = Trial.new(seed, level)
  trial.take_steps(steps)
  trial
}

// Random steps seldom leave the first level, so some trials start from here.
pub fn trial_on_level_3() -> Trial {
  var trial = Trial.new(seed: 1, level: 1)
  trial.press(from_1_to_3)
  trial
}

pub fn Trial.take_steps(edit self, steps: [Step]) {
  for step in steps {
    if step is :wait { @player.session.advance(travel_time / 2) }
    keys = step.keys(@player.app)
    if keys.is_empty() { @expect_agreement(@player.frame()) } else { @press(keys) }
  }
}

// A key that would end or suspend the run is skipped, so that the trial can go on.
pub fn Trial.press(edit self, keys: Str) {
  for key in keys.chars {
    var after = copy @run
    after.press(key, level => table_for(@seed, level))
    if after.has_ended or "{key}" == ctrl_z { continue }
    @run = after
    @expect_agreement(@player.frame_after("{key}"))
  }
}

fn Trial.expect_agreement(self, frame: Frame) {
  (screen, table, present) = (frame.text(), @run.table, @run.table.present())
  expect not @player.session.has_quit()

  seen = reader.read_map(screen)
  expect seen.roads == model.road_names(table.roads)
  seen.expect_sacks(present.sacks)

  score = "Level {@run.level}   Moves {present.moves.size}   Par {table.par}"
  expect screen.contains("{score}   Stars {@run.total_stars()}\n")
  expect reader.star_words(screen) == [table.star_in_words()]

  // The model doesn't choose among the best moves, and `Game.hint` is proved.
  hint = if @run.answer is some(:hint) { @player.app.game.hint() } else { none }
  expect screen.contains(expected_message(@run, hint))
  expect screen.contains("Nobody is short!") == (table.is_solved() and @run.question is none)

  keys = reader.listed_keys(screen)
  expect keys.has("enter") == @run.can_go_to_next_level()
    and keys.has("<") == @run.can_go_to_previous_level()
  expect keys.has("?") == not table.is_solved()

  // A question covers a hint's words, but its village stays lit.
  expect reader.hinted_village(screen) == if @run.question is none { hint?.giver } else { none }
  last_giver = if hint is none { present.moves.last() } else { none }
  for (color, village) in [(Color.cyan, hint?.giver), (Color.yellow, last_giver)] {
    expect reader.read_lit(frame, color)
      == (village.map(at => Lit.around(table.roads, at)) else Lit {})
  }
}

// Some of the words that the message has to have, at 80 by 24.
fn expected_message(run: Run, hint: Hint?) -> Text {
  if run.question is some(question) {
    return if question is :quit { quit_question } else { star_question }
  }

  table = run.table
  match run.answer {
    some(:hint) => expected_hint(table, hint else panic("there's no hint"))
    some(:par_lost_by(culprit)) =>
      "before {letter_of(culprit)} gave, which was the move that lost par."
    some(:nothing_to_take_back) if not table.is_solved() => "Par is in reach"
    some(:nothing_to_take_back) => if table.has_star {
      "Par is made with a star"
    } else {
      "Par is made with help"
    }
    none => if table.is_solved() { expected_verdict(table) } else { expected_progress(table) }
  }
}

fn expected_hint(table: Table, hint: Hint) -> Text {
  distance = hint.moves_left.with_noun("move", "moves")
  move = "let {letter_of(hint.giver)} give."
  if table.is_par_in_reach(table.present()) {
    "{move} The best finish from here takes {distance}.\n"
  } else {
    "{move} The best finish takes {distance}. Par is out of reach: press p."
  }
}

fn expected_verdict(table: Table) -> Text {
  over = table.present().moves.size - table.par
  if over > 0 {
    return "was {over.with_noun("move", "moves")} over par. Press p to go back"
  }

  if table.has_star { "You made par, and this map has its star" } else { "You made par with help" }
}

fn expected_progress(table: Table) -> Text {
  present = table.present()
  giver = present.moves.last() else return "Leave nobody short."
  sent = model.roads_from(table.roads, giver).size.with_noun("sack", "sacks")
  short = present.sacks.count(held => held < 0).with_noun("village is", "villages are")
  "{letter_of(giver)} gave {sent}. {short} short.\n"
}
