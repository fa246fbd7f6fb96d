// Why undo, stars and levels can be trusted after any mix of moves, restarts, hints, returns to
// par, questions, undos and changes of level.
part of app

pub type Action =
  | give(Village)
  | undo
  | restart
  | ask_for_hint
  | back_to_par
  | next_level
  | previous_level
  | ask_to_quit
  | agree
  | idle_key

fn perform(edit app: App, action: Action, now: Duration) {
  // A new level is reached only from the furthest, and only if its map is solved.
  claim app.first_level == old app.first_level
  claim app.level_stars.size
    == (old app.level_stars).size + Int(
      action is :next_level and (old app).is_on_furthest_level() and (old app.game).is_solved()
    )

  // Only the star of the level on screen can change, and a new level's is still to win.
  claim every at, star in app.level_stars {
    if at >= (old app.level_stars).size {
      star is :to_win
    } else {
      app.first_level + at == old app.level or star == (old app.level_stars)[at]
    }
  }

  // A change of level settles no star.
  claim if action is :next_level | :previous_level {
    app.total_stars() == (old app).total_stars()
      and app.level_stars[old app.level - app.first_level] == (old app).current_star()
  } else {
    app.level == old app.level
      and app.total_stars() - Int(app.current_star() is :won)
        == (old app).total_stars() - Int((old app).current_star() is :won)
  }

  // As at the keyboard, anything but agreeing drops a question first.
  if action is not :agree { app.drop_question() }
  match action {
    :give(giver) => if giver < app.game.sacks.size { app.give(giver, now) }
    :restart => app.restart()
    :ask_for_hint => app.ask_for_hint()
    :back_to_par => app.request_back_to_par()
    :undo => app.undo()
    :next_level => app.go_to_next_level()
    :previous_level => app.go_to_previous_level()
    :ask_to_quit => app.ask_to_quit()
    :agree => app.agree_to_spend_star()
    :idle_key => {}
  }
}

// Keeps a copy of the game from before each action that changes it. Every undo brings back the
// latest copy exactly, and does nothing once they're used up. A change of level drops them all.
pub fn undo_retraces_every_step(seed: u64, level: Level, actions: [Action], now: Duration) -> Bool {
  claim result

  var app = App.new(seed, level), copies = List<Game>()
  for action in actions {
    invariant every saved in copies { saved.puzzle == app.game.puzzle }
    invariant app.past().size == copies.size
    invariant every at in 0..copies.size { app.past()[at] == copies[at].moves }

    (before, level_before) = (copy app.game, app.level)
    perform(edit app, action, now)
    if action is :undo {
      if app.game != (copies.pop() else before) { return false }
    } else if app.level != level_before {
      copies.clear()
    } else if app.game != before {
      copies.push(before)
    }
  }

  true
}

// Watches a whole run, as a referee would. After every action, the total is the number of levels
// that a move has solved in par with no help on that level before, on this visit or any other. A
// return to par is help only if the very next action agrees to it. A level's star is to win
// until it's had help or been earned.
pub fn stars_are_earned(seed: u64, first: Level, actions: [Action], now: Duration) -> Bool {
  claim result

  var app = App.new(seed, first), helped = Set<Int>(), earned = Set<Int>(), was_p = false
  for action in actions {
    invariant (app.question == Question.spend_star) == (was_p and app.current_star() is :to_win)
    invariant app.first_level == first and app.total_stars() == earned.size
    invariant every level in helped { level < first + app.level_stars.size }
    invariant every level in earned { level < first + app.level_stars.size }
    invariant every at, star in app.level_stars {
      (star is :won) == earned.has(first + at)
        and (star is :to_win) == not (helped.has(first + at) or earned.has(first + at))
    }

    was_solved = app.game.is_solved()
    perform(edit app, action, now)
    if (action is :agree and was_p) or (action is :ask_for_hint and not was_solved) {
      helped.add(app.level)
    }

    was_p = action is :back_to_par

    is_par = app.game.is_solved() and app.game.moves.size == app.game.puzzle.par
    if action is :give(_) and not was_solved and is_par and not helped.has(app.level) {
      earned.add(app.level)
    }

    if app.total_stars() != earned.size or (app.current_star() is :won) != earned.has(app.level) {
      return false
    }

    if (app.current_star() is :to_win) == (helped.has(app.level) or earned.has(app.level)) {
      return false
    }
  }

  true
}

// Notes each level that's seen solved. The run is never below its first level, or past one that
// isn't noted.
pub fn no_level_is_skipped(seed: u64, first: Level, actions: [Action], now: Duration) -> Bool {
  claim result

  var app = App.new(seed, first), solved = Set<Int>()
  for action in actions {
    invariant app.first_level == first
    invariant every level in first..first + app.level_stars.size - 1 { solved.has(level) }

    if app.game.is_solved() { solved.add(app.level) }
    perform(edit app, action, now)
    if app.level < first { return false }
    for passed in first..app.level {
      if not solved.has(passed) { return false }
    }
  }

  true
}

// Keeps the map that each level had when it was first seen. It has that map whenever it's seen
// again.
pub fn levels_keep_their_maps(seed: u64, first: Level, actions: [Action], now: Duration) -> Bool {
  claim result

  var app = App.new(seed, first), seen = Map<Level, levels.Deal>()
  for action in actions {
    invariant app.seed == seed and app.map() == levels.deal(seed, app.level)
    invariant every level, map in seen { map == levels.deal(seed, level) }

    if not seen.has(app.level) { seen[app.level] = app.map() }
    perform(edit app, action, now)
    if seen.get(app.level) is some(map) and map != app.map() { return false }
  }

  true
}

fn App.map(self) -> levels.Deal { levels.Deal { layout: @layout, puzzle: @game.puzzle } }
