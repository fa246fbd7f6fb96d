// Why the search misses no greedy play: each is a richest village's move, and then a shorter one.
part of trap

spec fn follows(roads: [Road], sacks: [Int], after: [Int], giver: Int) -> Bool {
  after.size == sacks.size and every village in 0..sacks.size {
    after[village] == sacks[village] + rules.gain(roads, giver, village)
  }
}

proof fn the_rest_is_greedy(roads: [Road], sacks: [Int], after: [Int], moves: [Int]) {
  require moves.size > 0 and follows(roads, sacks, after, moves[0])
  require is_greedy(roads, sacks, moves) and solves(roads, sacks, moves)
  claim not defeats_greed(roads, after, moves.size - 1)

  rest = Play { moves: moves[1..] }
  prove every at in 0..rest.moves.size {
    every other in 0..after.size {
      holding_after(roads, after, rest.moves[..at], other)
        <= holding_after(roads, after, rest.moves[..at], rest.moves[at])
    }
  }
}

proof fn no_win_starts_with(roads: [Road], sacks: [Int], after: [Int], giver: Int, max_moves: Int) {
  require follows(roads, sacks, after, giver) and defeats_greed(roads, after, max_moves - 1)
  claim every play: Play {
    if play.moves.size <= max_moves
        and is_greedy(roads, sacks, play.moves)
        and solves(roads, sacks, play.moves) {
      play.moves.first() != giver
    }
  } by {
    if play.moves.first() == giver { the_rest_is_greedy(roads, sacks, after, play.moves) }
  }
}
