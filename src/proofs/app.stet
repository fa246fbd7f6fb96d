// Why undo can be trusted after any mix of moves, restarts, hints, returns to par and other undos.
part of app

pub type Action = give(Village) | undo | restart | ask_for_hint | back_to_par

// Keeps a copy of the game from before each action that changes it. Every undo brings back the
// latest copy exactly, and does nothing once they're used up.
pub fn undo_retraces_every_step(seed: u64, level: Level, actions: [Action], now: Duration) -> Bool {
  claim result

  var app = App.new(seed, level), copies = List<Game>()
  for action in actions {
    invariant every saved in copies { saved.puzzle == app.game.puzzle }
    invariant app.past().size == copies.size
    invariant every at in 0..copies.size { app.past()[at] == copies[at].moves }

    before = copy app.game
    match action {
      :give(giver) => if giver < before.sacks.size { app.give(giver, now) }
      :restart => app.restart()
      :ask_for_hint => app.ask_for_hint()
      :back_to_par => app.back_to_par()
      :undo => app.undo()
    }

    if action is :undo {
      if app.game != (copies.pop() else before) { return false }
    } else if app.game != before {
      copies.push(before)
    }
  }

  true
}
