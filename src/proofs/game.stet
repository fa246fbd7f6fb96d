// Why hints always finish a puzzle, why undo reverses a move, and when par is in reach.
part of game

// From any position, following hints solves the puzzle, in just as many moves as the first one
// said.
pub fn hints_finish_the_puzzle(start: Game) -> Bool {
  claim terminates
  claim result

  var game = copy start
  var hint = game.hint() else return game.is_solved()
  total = game.moves.size + hint.moves_left
  loop {
    invariant game.hint() == hint and game.moves.size + hint.moves_left == total
    decreases hint.moves_left

    spec before = game
    game.give(hint.giver)
    proof one_step_closer(before, game, hint)
    hint = game.hint() else return game.is_solved() and game.moves.size == total
  }
}

// Undo puts everything back exactly as it was.
pub fn undo_reverses_giving(before: Game, giver: Village) -> Bool {
  require giver < before.sacks.size
  claim result

  var game = copy before
  game.give(giver)
  game.undo()
  game == before
}

proof fn all_giving_along(road: Road, count: Int, village: Int) {
  require count >= 0
  decreases count
  claim range_list(0, count).sum(giver => rules.gain_along(road, giver, village))
    == (if road.from < count { Int(village == road.to) - Int(village == road.from) } else { 0 })
      + (if road.to < count { Int(village == road.from) - Int(village == road.to) } else { 0 })

  if count > 0 { all_giving_along(road, count - 1, village) }
}

proof fn all_giving_changes_nothing(roads: [Road], count: Int, village: Int) {
  require count >= 0 and fits(roads, count)
  claim range_list(0, count).sum(giver => rules.gain(roads, giver, village)) == 0

  prove every road in roads {
    range_list(0, count).sum(giver => rules.gain_along(road, giver, village)) == 0
  } by {
    all_giving_along(road, count, village)
  }

  sum_by_rows_or_columns(
    roads,
    range_list(0, count),
    (road, giver) => rules.gain_along(road, giver, village),
    _ => 0,
    giver => rules.gain(roads, giver, village),
  )
}

// For each move, a gift from every other village.
spec fn way_back(moves: [Int], count: Int) -> List<Int> {
  last = moves.last() else return []
  if not (0 <= last < count) { return [] }
  way_back(moves[..moves.size - 1], count) + range_list(0, count).without(last)
}

proof fn way_back_is_legal(moves: [Int], count: Int) {
  require every giver in moves { 0 <= giver < count }
  claim way_back(moves, count).size == moves.size * (count - 1)
  claim every giver in way_back(moves, count) { 0 <= giver < count }

  if moves.size > 0 { way_back_is_legal(moves[..moves.size - 1], count) }
}

proof fn way_back_cancels(roads: [Road], moves: [Int], count: Int, village: Int) {
  require fits(roads, count) and every giver in moves { 0 <= giver < count }
  claim way_back(moves, count).sum(giver => rules.gain(roads, giver, village))
    == -moves.sum(giver => rules.gain(roads, giver, village))

  if moves.last() is some(last) {
    way_back_cancels(roads, moves[..moves.size - 1], count, village)
    all_giving_changes_nothing(roads, count, village)
  }
}

proof fn is_still_solvable(game: Game) {
  claim not needs_at_least(
    game.puzzle.roads,
    game.sacks,
    game.puzzle.par + game.moves.size * (game.sacks.size - 1) + 1,
  )

  play = Play { moves: way_back(game.moves, game.sacks.size) + game.puzzle.solution }
  way_back_is_legal(game.moves, game.sacks.size)
  prove every village in 0..game.sacks.size {
    holding_after(game.puzzle.roads, game.sacks, play.moves, village)
      == holding_after(game.puzzle.roads, game.puzzle.sacks, game.puzzle.solution, village)
  } by {
    way_back_cancels(game.puzzle.roads, game.moves, game.sacks.size, village)
  }
}

proof fn any_move_can_be_first(roads: [Road], sacks: [Int], moves: [Int], first: Int) {
  require solves(roads, sacks, moves) and 0 <= first < moves.size
  claim any rest: Play {
    rest.moves.size == moves.size - 1 and solves(roads, sacks, [moves[first]] + rest.moves)
  }

  others = Play { moves: moves.without(first) }
  prove every village in 0..sacks.size {
    holding_after(roads, sacks, [moves[first]] + others.moves, village)
      == holding_after(roads, sacks, moves, village)
  } by {
    sum_without(moves, first, giver => rules.gain(roads, giver, village))
  }

  prove solves(roads, sacks, [moves[first]] + others.moves)
}

// A solution from after a move is one from before it, with that move at its front.
proof fn solutions_carry_over(before: Game, after: Game, giver: Int, rest: [Int]) {
  require after.puzzle == before.puzzle and after.moves == before.moves + [giver]
  claim solves(after.puzzle.roads, after.sacks, rest)
    == solves(before.puzzle.roads, before.sacks, [giver] + rest)

  prove every village in 0..before.sacks.size {
    holding_after(after.puzzle.roads, after.sacks, rest, village)
      == holding_after(before.puzzle.roads, before.sacks, [giver] + rest, village)
  }
}

proof fn one_step_closer(before: Game, after: Game, hint: Hint) {
  require after.puzzle == before.puzzle and after.moves == before.moves + [hint.giver]
  require needs_at_least(before.puzzle.roads, before.sacks, hint.moves_left)
  require any rest: Play {
    rest.moves.size == hint.moves_left - 1
      and solves(before.puzzle.roads, before.sacks, [hint.giver] + rest.moves)
  }

  claim needs_at_least(after.puzzle.roads, after.sacks, hint.moves_left - 1)
  claim not needs_at_least(after.puzzle.roads, after.sacks, hint.moves_left)

  prove every rest: Play {
    solves(after.puzzle.roads, after.sacks, rest.moves)
      == solves(before.puzzle.roads, before.sacks, Play { moves: [hint.giver] + rest.moves }.moves)
  } by {
    solutions_carry_over(before, after, hint.giver, rest.moves)
  }
}

proof fn par_can_be_made(puzzle: Puzzle) {
  claim can_make_par(puzzle, [])

  rest = Play { moves: puzzle.solution }
  prove solves(puzzle.roads, puzzle.sacks, [] + rest.moves)
}

// Nothing beats par, so any finish that's no longer than par allows makes it exactly.
proof fn finishes_from_here(game: Game) {
  claim can_make_par(game.puzzle, game.moves)
    == not needs_at_least(game.puzzle.roads, game.sacks, game.puzzle.par - game.moves.size + 1)

  prove every rest: Play {
    solves(game.puzzle.roads, game.sacks, rest.moves)
        == solves(game.puzzle.roads, game.puzzle.sacks, game.moves + rest.moves)
      and if solves(game.puzzle.roads, game.sacks, rest.moves) {
        game.moves.size + rest.moves.size >= game.puzzle.par
      }
  }
}
