// The state of the program. This module knows nothing about the screen.
import ./atlas { Layout }
import ./game { Game, Hint }
import ./levels { Level }
import ./rules { Village }

pub type App {
  seed: u64,
  pub readonly level: Level,
  pub readonly layout: Layout,
  pub readonly game: Game,
  pub readonly hint: Hint? = none,
}
  claim @layout.roads == @game.puzzle.roads

  // A hint never outlasts the position that it was worked out for.
  claim if @hint is some(shown) { @game.hint() == shown }

pub fn App.new(seed: u64, level: Level) -> App {
  dealt = levels.deal(seed, level)
  App { seed, level, layout: dealt.layout, game: Game.new(dealt.puzzle) }
}

// A solved map stays solved, so that a stray key can't spoil it.
pub fn App.give(edit self, giver: Village) {
  if @game.is_solved() { return }
  @hint = none
  @game.give(giver)
}

pub fn App.undo(edit self) {
  @hint = none
  @game.undo()
}

pub fn App.ask_for_hint(edit self) { @hint = @game.hint() }

// Deals the next map, once this one is solved.
pub fn App.advance(edit self) {
  if @game.is_solved() { self = App.new(@seed, @level + 1) }
}
