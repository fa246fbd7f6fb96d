// What each key does, and when.
import bytes { encode_to, try_decode }
import extra/term_ui as ui
import extra/tui { Event }
import ./app { App }
import ./picture { letter }

// The jobs that the screen lists, in its order.
pub type Command = hint | next_level | previous_level | undo | restart | back_to_par | quit

// What a key means, however the terminal sent it. An `idle` key has no job.
type Input = command(Command) | village(Size) | yes | idle

// A command's key works just when this is true, and the list of keys goes by it too.
pub fn Command.is_available(self, app: App) -> Bool {
  match self {
    :hint => not app.game.is_solved()
    :next_level => app.can_go_to_next_level()
    :previous_level => app.can_go_to_previous_level()
    :undo | :restart | :back_to_par | :quit => true
  }
}

pub fn handle(edit app: App) {
  // `is_enter` has to remember the key before. That's no part of the game, and an App is replaced
  // at each change of level, so the library keeps it for us, as bytes, from one key to the next.
  ui.with_state("keys", "enter", false, try_decode<Bool>, encode_to<Bool>, (edit after_return) => {
    ui.on_event(event => {
      if not is_typed(event) { return false }
      input = if is_enter(event, edit after_return) {
        Input.command(:next_level)
      } else {
        meaning_of(event, app.game.sacks.size)
      }

      respond(edit app, input)

      // An idle key goes on to the library, which handles Ctrl-C, Ctrl-L and Ctrl-Z.
      input is not :idle
    })
  })
}

// A few keys, such as the keypad's middle one, are `:unknown`, which `ui.intercept_keys` skips.
fn is_typed(event: Event) -> Bool { event is :key(_, _) | :paste(_) | :unknown(_) }

// Enter is a carriage return, or a line feed (Ctrl-J), as the keypad's is under tmux. Some
// terminals send both for one Enter, so a line feed doesn't count straight after a carriage return.
// This has to see every key, to keep `after_return` true for just one.
fn is_enter(event: Event, edit after_return: Bool) -> Bool {
  is_new_line_feed = event is :key(:char('j'), :ctrl) and not after_return
  after_return = event is :key(:enter, _)
  event is :key(:enter, :plain) or is_new_line_feed
}

// For any key but Enter.
fn meaning_of(event: Event, village_count: Size) -> Input {
  // Some terminals send Backspace as Ctrl-H.
  if event is :key(:backspace, :plain) | :key(:char('h'), :ctrl) { return :command(:undo) }
  :key(:char(typed), :plain) = event else return :idle

  // The map shows capitals, so a letter works with or without Shift.
  key = typed.lower_ascii()
  for village in 0..village_count {
    if key == letter(village).lower_ascii() { return :village(village) }
  }

  match key {
    '?' => :command(:hint)
    '<' => :command(:previous_level)
    'u' => :command(:undo)
    'r' => :command(:restart)
    'p' => :command(:back_to_par)
    'q' => :command(:quit)
    'y' => :yes
    else => :idle
  }
}

// A y answers the question on show. Any other key drops it, and then does its usual job.
fn respond(edit app: App, input: Input) {
  if input is not :yes { app.drop_question() }
  match input {
    :yes => agree(edit app)
    :village(giver) => app.give(giver, ui.elapsed())
    :command(command) => if command.is_available(app) { carry_out(edit app, command) }
    :idle => {}
  }
}

fn agree(edit app: App) {
  match app.question {
    some(:quit) => ui.quit()
    some(:spend_star) => app.agree_to_spend_star()
    none => {}
  }
}

fn carry_out(edit app: App, command: Command) {
  match command {
    :hint => app.ask_for_hint()
    :next_level => app.go_to_next_level()
    :previous_level => app.go_to_previous_level()
    :undo => app.undo()
    :restart => app.restart()
    :back_to_par => app.request_back_to_par()
    :quit => app.ask_to_quit()
  }
}
