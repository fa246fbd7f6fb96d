// The state of the program. This module knows nothing about the screen.
import ./game { Game, Hint, Puzzle }
import ./rules { Road, Village }

pub type App { pub readonly game: Game, pub readonly hint: Hint? = none }
  // A hint never outlasts the position that it was worked out for.
  claim if @hint is some(shown) { @game.hint() == shown }

// For now there's one map: three villages in a row.
pub fn App.new() -> App {
  roads = [Road { from: 0, to: 1 }, Road { from: 1, to: 2 }]
  App { game: Game.new(Puzzle.new(roads, [2, 0, -1], 3) else panic("it takes three moves")) }
}

// A solved map stays solved, so that a stray key can't spoil it.
pub fn App.give(edit self, giver: Village) {
  if @game.is_solved() { return }
  @hint = none
  @game.give(giver)
}

pub fn App.undo(edit self) {
  @hint = none
  @game.undo()
}

pub fn App.ask_for_hint(edit self) { @hint = @game.hint() }
