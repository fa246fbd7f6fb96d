// Why undo and stars can be trusted after any mix of moves, restarts, hints, returns to par and
// undos.
part of app

pub type Action = give(Village) | undo | restart | ask_for_hint | back_to_par

fn perform(edit app: App, action: Action, now: Duration) {
  match action {
    :give(giver) => if giver < app.game.sacks.size { app.give(giver, now) }
    :restart => app.restart()
    :ask_for_hint => app.ask_for_hint()
    :back_to_par => app.back_to_par()
    :undo => app.undo()
  }
}

// Keeps a copy of the game from before each action that changes it. Every undo brings back the
// latest copy exactly, and does nothing once they're used up.
pub fn undo_retraces_every_step(seed: u64, level: Level, actions: [Action], now: Duration) -> Bool {
  claim result

  var app = App.new(seed, level), copies = List<Game>()
  for action in actions {
    invariant every saved in copies { saved.puzzle == app.game.puzzle }
    invariant app.past().size == copies.size
    invariant every at in 0..copies.size { app.past()[at] == copies[at].moves }

    before = copy app.game
    perform(edit app, action, now)
    if action is :undo {
      if app.game != (copies.pop() else before) { return false }
    } else if app.game != before {
      copies.push(before)
    }
  }

  true
}

// Watches a map from its deal, as a referee would. After every action, the map has added one star
// to the total if a move has solved it in par with no help before, and otherwise none.
pub fn stars_are_earned(start: App, actions: [Action], now: Duration) -> Bool {
  require start.star() is :to_be_won
  claim result

  var app = copy start, had_help = false, has_earned = false
  for action in actions {
    invariant app.stars() == start.stars() + Int(has_earned) and (app.star() is :won) == has_earned
    invariant (app.star() is :to_be_won) == not (had_help or has_earned)

    was_solved = app.game.is_solved()
    perform(edit app, action, now)
    if action is :back_to_par or (action is :ask_for_hint and not was_solved) { had_help = true }

    is_par = app.game.is_solved() and app.game.moves.size == app.game.puzzle.par
    if action is :give(_) and not was_solved and is_par and not had_help { has_earned = true }
    if app.stars() != start.stars() + Int(has_earned) { return false }
  }

  true
}
