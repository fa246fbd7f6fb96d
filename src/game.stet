// A puzzle with its par, and one attempt at it.
import ./rules { Road, Village, fits, holding_after, needs_at_least, solves }
import ./solver

// A starting position. There's no way to make one that's unsolvable, or has the wrong par.
pub type Puzzle {
  pub readonly roads: List<Road>,
  pub readonly sacks: List<Int>,
  pub readonly par: Size,
  solution: List<Village>,
}
  claim @sacks.size > 0 and fits(@roads, @sacks.size)
  claim any held in @sacks { held < 0 }
  claim solves(@roads, @sacks, @solution) and @solution.size == @par
  claim needs_at_least(@roads, @sacks, @par)

// Returns none if the position is solved already, or can't be solved within `max_par` moves.
pub fn Puzzle.new(roads: [Road], sacks: [Int], max_par: Size) -> Puzzle? {
  require sacks.size > 0 and roads.all(road => road.from < sacks.size and road.to < sacks.size)
  claim match result {
    some(puzzle) => puzzle.roads == roads and puzzle.sacks == sacks
    none => rules.is_solved(sacks) or needs_at_least(roads, sacks, max_par + 1)
  }

  if rules.is_solved(sacks) { return none }
  solution = try solver.shortest_solution(roads, sacks, max_par)
  Puzzle { roads, sacks, par: solution.size, solution }
}

pub type Game {
  pub readonly puzzle: Puzzle,
  pub readonly moves: List<Village>,
  pub readonly sacks: List<Int>,
}
  // The position is always just what the moves so far have made of the start.
  claim @sacks.size == @puzzle.sacks.size and every giver in @moves { giver < @sacks.size }
  claim every village in 0..@sacks.size {
    @sacks[village] == holding_after(@puzzle.roads, @puzzle.sacks, @moves, village)
  }

pub fn Game.new(take puzzle: Puzzle) -> Game {
  claim result.puzzle == puzzle and result.moves.is_empty() and result.sacks == puzzle.sacks

  Game { sacks: puzzle.sacks, moves: [], puzzle }
}

pub fn Game.is_solved(self) -> Bool {
  // Nobody ever beats par.
  claim if result { @moves.size >= @puzzle.par }

  prove if rules.is_solved(@sacks) {
    solves(@puzzle.roads, @puzzle.sacks, rules.Play { moves: @moves }.moves)
  }

  rules.is_solved(@sacks)
}

pub fn Game.give(edit self, giver: Village) {
  require giver < @sacks.size
  claim @puzzle == old @puzzle and @moves == old @moves + [giver]

  rules.give(@puzzle.roads, edit @sacks, giver)
  @moves.push(giver)
}

// Takes back the last move, if there is one.
pub fn Game.undo(edit self) {
  claim @puzzle == old @puzzle and @moves == (old @moves)[..max((old @moves).size - 1, 0)]

  giver = @moves.pop() else return
  rules.take_back(@puzzle.roads, edit @sacks, giver)
}

// Undo puts everything back exactly as it was.
pub fn undo_reverses_giving(before: Game, giver: Village) -> Bool {
  require giver < before.sacks.size
  claim result

  var game = copy before
  game.give(giver)
  game.undo()
  game == before
}
