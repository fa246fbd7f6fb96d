// The state of the program. This module knows nothing about the screen.
import ./atlas { Layout }
import ./game { Game, Hint, is_last_chance }
import ./levels { Level }
import ./rules { Village }

part proofs/app

// The answer to a request for help. `par_lost_by` has the giver of the move that lost par.
pub type Help = hint(Hint) | par_lost_by(Village) | nothing_to_take_back

// An attempt that was given up by restarting or by going back to par, and how many of its moves the
// next attempt kept.
data Abandoned { game: Game, kept: Size }

// A map starts with its star to win. Whichever comes first, help or par, settles it for good.
pub type Star = to_win | won | lost

// Something that can't be undone, and so waits for the player to agree.
pub type Question = quit | spend_star

pub type App {
  seed: u64,
  first_level: Level,
  // The star of each level that this run has reached, from the first to the furthest.
  level_stars: List<Star>,
  pub readonly level: Level,
  pub readonly layout: Layout,
  pub readonly game: Game,
  pub readonly help: Help? = none,
  pub readonly question: Question? = none,
  // When the last move was made, unless the position has changed in some other way since.
  pub readonly gave_at: Duration? = none,
  // The earlier attempts at this map, so that undo can return to them.
  abandoned: List<Abandoned> = [],
}
  claim 0 <= @level - @first_level < @level_stars.size
  claim @layout.roads == @game.puzzle.roads
  claim @layout.sites.size == @game.sacks.size and atlas.is_clear(@layout)
  claim every attempt in @abandoned { attempt.game.puzzle == @game.puzzle }

  // Undo returns to the attempt before, rather than take back a move that was kept from it.
  claim moves_kept_from(@abandoned) <= @game.moves.size
  claim every at in 1..@abandoned.size { @abandoned[at - 1].kept <= @abandoned[at].game.moves.size }

  // A hint never outlasts the position that it was worked out for.
  claim if @help is some(:hint(shown)) { @game.hint() == shown }

  claim every method { @seed == old @seed and @first_level == old @first_level }

  // Nothing but going to another level changes the map.
  claim every method except [go_to_next_level, go_to_previous_level] {
    @level == old @level and @layout == old @layout and @game.puzzle == old @game.puzzle
  }

  // A map gives one star at most, and nothing takes back a star or help.
  claim every method {
    @level_stars.size >= (old @level_stars).size
      and every at, star in old @level_stars { star is :to_win or @level_stars[at] == star }
  }

  // Only a hint costs a star with no warning. Otherwise its question has to be on show first.
  claim every pub method except [ask_for_hint] {
    old @question == Question.spend_star
      or every at, star in old @level_stars { star is :lost or @level_stars[at] is not :lost }
  }

// The positions that undo will go back through, the latest last. Each is written as the moves that
// lead to it from the start.
pub spec fn App.past(self) -> List<List<Int>> {
  positions_in(@abandoned) + positions_before(@game.moves, moves_kept_from(@abandoned))
}

spec fn moves_kept_from(attempts: [Abandoned]) -> Int { attempts.last()?.kept else 0 }

spec fn positions_in(attempts: [Abandoned]) -> List<List<Int>> {
  last = attempts.last() else return []
  earlier = attempts[..attempts.size - 1]
  positions_in(earlier)
    + positions_before(last.game.moves, moves_kept_from(earlier))
    + [last.game.moves]
}

spec fn positions_before(moves: [Int], kept: Int) -> List<List<Int>> {
  if moves.is_empty() or moves.size <= kept { return [] }
  positions_before(moves[..moves.size - 1], kept) + [moves[..moves.size - 1]]
}

pub fn App.new(seed: u64, level: Level) -> App {
  claim result.seed == seed and result.first_level == level and result.level == level
  claim result.layout == levels.deal(seed, level).layout
  claim result.game.puzzle == levels.deal(seed, level).puzzle
  claim result.game.moves.is_empty() and result.past().is_empty()
  claim result.current_star() is :to_win and result.total_stars() == 0

  as_dealt(seed, level, [:to_win], level)
}

// A run, at the start of one of the levels that it has reached.
fn as_dealt(seed: u64, first_level: Level, take level_stars: List<Star>, level: Level) -> App {
  require 0 <= level - first_level < level_stars.size
  claim result.seed == seed and result.first_level == first_level
  claim result.level_stars == level_stars and result.level == level
  claim result.layout == levels.deal(seed, level).layout
  claim result.game.puzzle == levels.deal(seed, level).puzzle
  claim result.game.moves.is_empty() and result.past().is_empty() and result.help is none

  dealt = levels.deal(seed, level)
  App { seed, first_level, level_stars, level, layout: dealt.layout, game: Game.new(dealt.puzzle) }
}

// The star of the map on screen.
pub fn App.current_star(self) -> Star { @level_stars[@level - @first_level] }

// This run's total.
pub fn App.total_stars(self) -> Size { @level_stars.count(star => star is :won) }

fn App.settle_star(edit self, outcome: Star) {
  if @current_star() is :to_win { @level_stars[@level - @first_level] = outcome }
}

// A solved map stays solved, so that a stray key can't spoil it.
pub fn App.give(edit self, giver: Village, now: Duration) {
  claim if (old @game).is_solved() {
    self == old self
  } else {
    @game.moves == old @game.moves + [giver] and @past() == (old self).past() + [old @game.moves]
  }

  // A move adds to the total just when it makes par while the star is still to win.
  spec could_win = (old self).current_star() is :to_win and not (old @game).is_solved()
  claim @total_stars()
    == (old self).total_stars()
      + Int(could_win and @game.is_solved() and @game.moves.size == @game.puzzle.par)

  if @game.is_solved() { return }
  @help = none
  @gave_at = now
  @game.give(giver)
  if @game.is_solved() and @game.moves.size == @game.puzzle.par { @settle_star(:won) }
}

// Takes back the last move, restart or return to par.
pub fn App.undo(edit self) {
  claim if (old self).past().is_empty() {
    @game == old @game and @past().is_empty()
  } else {
    @past() + [@game.moves] == (old self).past()
  }

  @help = none
  @gave_at = none
  if @abandoned.last()?.kept == @game.moves.size and @abandoned.pop() is some(attempt) {
    @game = attempt.game
  } else {
    @game.undo()
  }
}

pub fn App.restart(edit self) {
  claim @game.moves.is_empty() and @game.sacks == @game.puzzle.sacks
  claim if (old @game.moves).is_empty() {
    self == old self
  } else {
    @past() == (old self).past() + [old @game.moves]
  }

  if @game.moves.is_empty() { return }
  @help = none
  @gave_at = none
  @abandoned.push(Abandoned { game: @game, kept: 0 })
  @game = Game.new(@game.puzzle)
}

pub fn App.ask_for_hint(edit self) {
  claim @game == old @game and @past() == (old self).past()
  claim match @game.hint() {
    some(hint) => @help == Help.hint(hint)
    none => self == old self
  }

  hint = @game.hint() else return
  @help = :hint(hint)
  @settle_star(:lost)
}

// Says that `after` has gone back through the moves of `before`, to the latest position where par
// was in reach.
pub spec fn is_back_at_par(before: App, after: App) -> Bool {
  is_last_chance(after.game.puzzle, after.game.moves, before.game.moves)
    and match before.game.moves.get(after.game.moves.size) {
      some(culprit) => after.help == Help.par_lost_by(culprit)
        and after.past() == before.past() + [before.game.moves]
      none => after.help == Help.nothing_to_take_back
        and after.game == before.game
        and after.past() == before.past()
    }
}

// Going back to par is help, so the callers first see to it that the star is settled.
fn App.back_to_par(edit self) {
  proved require @current_star() is not :to_win
  claim is_back_at_par(old self, self) and @question == old @question

  before = copy @game
  if @game.back_to_par() is some(culprit) {
    @help = :par_lost_by(culprit)
    @gave_at = none
    @abandoned.push(Abandoned { game: before, kept: @game.moves.size })
  } else {
    @help = :nothing_to_take_back
  }
}

// The player has to agree first if this would cost the star. Whether par is in reach makes no
// difference to that, or the question itself would be help.
pub fn App.request_back_to_par(edit self) {
  claim if (old self).current_star() is :to_win {
    self == App { ..old self, question: :spend_star }
  } else {
    is_back_at_par(old self, self) and @question == old @question
  }

  if @current_star() is :to_win { @question = :spend_star } else { @back_to_par() }
}

// Grants the request that's waiting on this question. The star goes even if no move is taken back,
// since the player then learns that par is in reach.
pub fn App.agree_to_spend_star(edit self) {
  claim if old @question == Question.spend_star {
    is_back_at_par(old self, self) and @question is none
  } else {
    self == old self
  }

  if @question != Question.spend_star { return }
  @question = none
  @settle_star(:lost)
  @back_to_par()
}

pub fn App.ask_to_quit(edit self) {
  claim self == App { ..old self, question: :quit }

  @question = :quit
}

pub fn App.drop_question(edit self) {
  claim self == App { ..old self, question: none }

  @question = none
}

fn App.is_on_furthest_level(self) -> Bool { @level - @first_level == @level_stars.size - 1 }

pub fn App.can_go_to_next_level(self) -> Bool { @game.is_solved() or not @is_on_furthest_level() }

// Goes on one level. From the furthest, the map on screen has to be solved.
pub fn App.go_to_next_level(edit self) {
  claim self
    == if old @level + 1 < @first_level + (old @level_stars).size {
      as_dealt(@seed, @first_level, old @level_stars, old @level + 1)
    } else if (old @game).is_solved() {
      as_dealt(@seed, @first_level, old @level_stars + [:to_win], old @level + 1)
    } else {
      old self
    }

  if not @can_go_to_next_level() { return }
  if @is_on_furthest_level() { @level_stars.push(:to_win) }
  self = as_dealt(@seed, @first_level, @level_stars, @level + 1)
}

pub fn App.can_go_to_previous_level(self) -> Bool { @level > @first_level }

// Goes back one level, but no lower than the run started.
pub fn App.go_to_previous_level(edit self) {
  claim self
    == if old @level == @first_level {
      old self
    } else {
      as_dealt(@seed, @first_level, old @level_stars, old @level - 1)
    }

  if @can_go_to_previous_level() {
    self = as_dealt(@seed, @first_level, @level_stars, @level - 1)
  }
}
