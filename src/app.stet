// The state of the program. This module knows nothing about the screen.
import ./game { Game, Puzzle }
import ./rules { Road, Village }

pub type App { pub readonly game: Game }

// For now there's one map: three villages in a row.
pub fn App.new() -> App {
  roads = [Road { from: 0, to: 1 }, Road { from: 1, to: 2 }]
  App { game: Game.new(Puzzle.new(roads, [2, 0, -1], 3) else panic("it takes three moves")) }
}

// A solved map stays solved, so that a stray key can't spoil it.
pub fn App.give(edit self, giver: Village) {
  if not @game.is_solved() { @game.give(giver) }
}

pub fn App.undo(edit self) { @game.undo() }
