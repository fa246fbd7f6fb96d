// The state of the program. This module knows nothing about the screen.
import ./atlas { Layout }
import ./game { Game, Hint }
import ./levels { Level }
import ./rules { Village }

part proofs/app

pub type App {
  seed: u64,
  pub readonly level: Level,
  pub readonly layout: Layout,
  pub readonly game: Game,
  pub readonly hint: Hint? = none,
  // When the last move was made, unless an undo or a restart has come since.
  pub readonly gave_at: Duration? = none,
  // The attempts at this map that were given up by restarting, so that undo can return to them.
  abandoned: List<Game> = [],
}
  claim @layout.roads == @game.puzzle.roads
  claim @layout.sites.size == @game.sacks.size and atlas.is_clear(@layout)
  claim every attempt in @abandoned { attempt.puzzle == @game.puzzle }

  // A hint never outlasts the position that it was worked out for.
  claim if @hint is some(shown) { @game.hint() == shown }

  claim every method { @seed == old @seed }

  // Nothing but going on to the next level changes the map.
  claim every method except [advance] {
    @level == old @level and @layout == old @layout and @game.puzzle == old @game.puzzle
  }

// The positions that undo will go back through, the latest last. Each is written as the moves that
// lead to it from the start.
pub spec fn App.past(self) -> List<List<Int>> {
  positions_in(@abandoned) + positions_before(@game.moves)
}

spec fn positions_in(attempts: [Game]) -> List<List<Int>> {
  last = attempts.last() else return []
  positions_in(attempts[..attempts.size - 1]) + positions_before(last.moves) + [last.moves]
}

spec fn positions_before(moves: [Int]) -> List<List<Int>> {
  if moves.is_empty() { return [] }
  positions_before(moves[..moves.size - 1]) + [moves[..moves.size - 1]]
}

pub fn App.new(seed: u64, level: Level) -> App {
  claim result.seed == seed and result.level == level
  claim result.layout == levels.deal(seed, level).layout
  claim result.game.puzzle == levels.deal(seed, level).puzzle
  claim result.game.moves.is_empty() and result.past().is_empty()

  dealt = levels.deal(seed, level)
  App { seed, level, layout: dealt.layout, game: Game.new(dealt.puzzle) }
}

// A solved map stays solved, so that a stray key can't spoil it.
pub fn App.give(edit self, giver: Village, now: Duration) {
  claim if (old @game).is_solved() {
    self == old self
  } else {
    @game.moves == old @game.moves + [giver] and @past() == (old self).past() + [old @game.moves]
  }

  if @game.is_solved() { return }
  @hint = none
  @gave_at = now
  @game.give(giver)
}

// Takes back the last move or restart.
pub fn App.undo(edit self) {
  claim if (old self).past().is_empty() {
    @game == old @game and @past().is_empty()
  } else {
    @past() + [@game.moves] == (old self).past()
  }

  @hint = none
  @gave_at = none
  if @game.moves.is_empty() and @abandoned.pop() is some(attempt) {
    @game = attempt
  } else {
    @game.undo()
  }
}

pub fn App.restart(edit self) {
  claim @game.moves.is_empty() and @game.sacks == @game.puzzle.sacks
  claim if (old @game.moves).is_empty() {
    self == old self
  } else {
    @past() == (old self).past() + [old @game.moves]
  }

  if @game.moves.is_empty() { return }
  @hint = none
  @gave_at = none
  @abandoned.push(@game)
  @game = Game.new(@game.puzzle)
}

pub fn App.ask_for_hint(edit self) {
  claim @hint == @game.hint() and @game == old @game and @past() == (old self).past()

  @hint = @game.hint()
}

// Deals the next map, once this one is solved.
pub fn App.advance(edit self) {
  claim self == if (old @game).is_solved() { App.new(old @seed, old @level + 1) } else { old self }

  if @game.is_solved() { self = App.new(@seed, @level + 1) }
}
