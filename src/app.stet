// The state of the program. This module knows nothing about the screen.
import ./atlas { Layout }
import ./game { Game, Hint }
import ./levels { Level }
import ./rules { Village }

pub type App {
  seed: u64,
  pub readonly level: Level,
  pub readonly layout: Layout,
  pub readonly game: Game,
  pub readonly hint: Hint? = none,
  // When the last move was made, unless an undo or a restart has come since.
  pub readonly gave_at: Duration? = none,
  // The attempts at this map that were given up by restarting, so that undo can return to them.
  abandoned: List<Game> = [],
}
  claim @layout.roads == @game.puzzle.roads
  claim every attempt in @abandoned { attempt.puzzle == @game.puzzle }

  // A hint never outlasts the position that it was worked out for.
  claim if @hint is some(shown) { @game.hint() == shown }

pub fn App.new(seed: u64, level: Level) -> App {
  dealt = levels.deal(seed, level)
  App { seed, level, layout: dealt.layout, game: Game.new(dealt.puzzle) }
}

// A solved map stays solved, so that a stray key can't spoil it.
pub fn App.give(edit self, giver: Village, now: Duration) {
  if @game.is_solved() { return }
  @hint = none
  @gave_at = now
  @game.give(giver)
}

// Takes back the last move or restart.
pub fn App.undo(edit self) {
  @hint = none
  @gave_at = none
  if @game.moves.is_empty() and @abandoned.pop() is some(attempt) {
    @game = attempt
  } else {
    @game.undo()
  }
}

pub fn App.restart(edit self) {
  if @game.moves.is_empty() { return }
  @hint = none
  @gave_at = none
  @abandoned.push(@game)
  @game = Game.new(@game.puzzle)
}

pub fn App.ask_for_hint(edit self) { @hint = @game.hint() }

// Deals the next map, once this one is solved.
pub fn App.advance(edit self) {
  if @game.is_solved() { self = App.new(@seed, @level + 1) }
}
