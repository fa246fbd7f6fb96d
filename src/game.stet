// A puzzle with its par, and one attempt at it.
import ./rules { Play, Road, Village, fits, holding_after, needs_at_least, solves }
import ./solver

part proofs/game

// A starting position. There's no way to make one that's unsolvable, or has the wrong par.
pub type Puzzle {
  pub readonly roads: List<Road>,
  pub readonly sacks: List<Int>,
  pub readonly par: Size,
  solution: List<Village>,
}
  claim @sacks.size > 0 and fits(@roads, @sacks.size)
  claim any held in @sacks { held < 0 }
  claim solves(@roads, @sacks, @solution) and @solution.size == @par
  claim needs_at_least(@roads, @sacks, @par)

// Returns none if the position is solved already, or can't be solved within `max_par` moves.
pub fn Puzzle.new(roads: [Road], sacks: [Int], max_par: Size) -> Puzzle? {
  require sacks.size > 0 and roads.all(road => road.from < sacks.size and road.to < sacks.size)
  claim match result {
    some(puzzle) => puzzle.roads == roads and puzzle.sacks == sacks
    none => rules.is_solved(sacks) or needs_at_least(roads, sacks, max_par + 1)
  }

  if rules.is_solved(sacks) { return none }
  solution = try solver.shortest_solution(roads, sacks, max_par)
  Puzzle { roads, sacks, par: solution.size, solution }
}

// Says that these moves are the start of a solution that makes par.
pub spec fn can_make_par(puzzle: Puzzle, moves: [Int]) -> Bool {
  any rest: Play {
    moves.size + rest.moves.size == puzzle.par
      and solves(puzzle.roads, puzzle.sacks, moves + rest.moves)
  }
}

pub type Game {
  pub readonly puzzle: Puzzle,
  pub readonly moves: List<Village>,
  pub readonly sacks: List<Int>,
}
  // The position is always just what the moves so far have made of the start.
  claim @sacks.size == @puzzle.sacks.size and every giver in @moves { giver < @sacks.size }
  claim every village in 0..@sacks.size {
    @sacks[village] == holding_after(@puzzle.roads, @puzzle.sacks, @moves, village)
  }

pub fn Game.new(take puzzle: Puzzle) -> Game {
  claim result.puzzle == puzzle and result.moves.is_empty() and result.sacks == puzzle.sacks

  Game { sacks: puzzle.sacks, moves: [], puzzle }
}

pub fn Game.is_solved(self) -> Bool {
  claim result == every held in @sacks { held >= 0 }

  // Nobody ever beats par.
  claim if result { @moves.size >= @puzzle.par }

  rules.is_solved(@sacks)
}

pub fn Game.give(edit self, giver: Village) {
  require giver < @sacks.size
  claim @puzzle == old @puzzle and @moves == old @moves + [giver]

  rules.give(@puzzle.roads, edit @sacks, giver)
  @moves.push(giver)
}

// Takes back the last move, if there is one.
pub fn Game.undo(edit self) {
  claim @puzzle == old @puzzle and @moves == (old @moves)[..max((old @moves).size - 1, 0)]

  giver = @moves.pop() else return
  rules.take_back(@puzzle.roads, edit @sacks, giver)
}

pub fn Game.is_par_in_reach(self) -> Bool {
  claim result == can_make_par(@puzzle, @moves)

  proof finishes_from_here(self)

  // Past par there's nothing to search for, so this is quick however large the mess.
  moves_left = Size.of(@puzzle.par - @moves.size) else return false
  solver.shortest_solution(@puzzle.roads, @sacks, moves_left) is not none
}

// Takes back moves until par is in reach, and returns the giver of the one that lost it. Returns
// none if it's in reach already.
pub fn Game.back_to_par(edit self) -> Village? {
  claim terminates
  claim @puzzle == old @puzzle and is_last_chance(@puzzle, @moves, old @moves)
  claim result == (old @moves).get(@moves.size)

  var culprit: Village? = none
  proof par_can_be_made(@puzzle)
  while not @is_par_in_reach() {
    invariant @moves.size <= (old @moves).size and @moves == (old @moves)[..@moves.size]

    // No move that's been taken back could have stayed.
    invariant every count in @moves.size + 1..=(old @moves).size {
      not can_make_par(@puzzle, (old @moves)[..count])
    }

    decreases @moves.size

    culprit = @moves.last()
    @undo()
  }

  culprit
}

// Says that `kept` is the longest start of `moves` from which par can still be made.
pub spec fn is_last_chance(puzzle: Puzzle, kept: [Int], moves: [Int]) -> Bool {
  kept.size <= moves.size
    and kept == moves[..kept.size]
    and can_make_par(puzzle, kept)
    and every count in kept.size + 1..=moves.size { not can_make_par(puzzle, moves[..count]) }
}

// The next move of a shortest solution, and that solution's length, this move included.
pub data Hint { giver: Village, moves_left: Size }

// Works out a hint from the present position. Returns none if the puzzle is solved.
pub fn Game.hint(self) -> Hint? {
  claim terminates
  claim (result is none) == @is_solved()
  claim if result is some(hint) {
    hint.giver < @sacks.size
      and hint.moves_left > 0
      and needs_at_least(@puzzle.roads, @sacks, hint.moves_left)
      and any rest: Play {
        rest.moves.size == hint.moves_left - 1
          and solves(@puzzle.roads, @sacks, [hint.giver] + rest.moves)
      }
  }

  // A move is canceled out if every other village gives, so no mess is further than this from a
  // solution.
  max_moves = @puzzle.par + @moves.size * (@sacks.size - 1)
  proof is_still_solvable(self)
  moves = try solver.shortest_solution(@puzzle.roads, @sacks, max_moves)

  // Any order would do, but the richest giver is the one that looks sensible.
  first = try moves.find_max_by(giver => @sacks[giver])
  proof any_move_can_be_first(@puzzle.roads, @sacks, moves, first)
  Hint { giver: moves[first], moves_left: moves.size }
}
