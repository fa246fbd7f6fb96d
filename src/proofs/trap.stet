// Why the search misses no greedy play: each is a richest village's move, and then a shorter one.
part of trap

proof fn only_the_richest_start(roads: [Road], sacks: [Int], giver: Int) {
  require 0 <= giver < sacks.size
  claim every play: Play {
    if is_greedy(roads, sacks, play.moves) and play.moves.first() == giver {
      every held in sacks { held <= sacks[giver] }
    }
  }

  prove every play: Play {
    if is_greedy(roads, sacks, play.moves) and play.moves.first() == giver {
      every held in sacks { held <= sacks[giver] }
    }
  } by {
    first_is_richest(roads, sacks, play.moves)
  }
}

proof fn first_is_richest(roads: [Road], sacks: [Int], moves: [Int]) {
  require is_greedy(roads, sacks, moves) and moves.size > 0 and 0 <= moves[0] < sacks.size
  claim every other in 0..sacks.size { sacks[other] <= sacks[moves[0]] }

  prove every other in 0..sacks.size {
    holding_after(roads, sacks, moves[..0], other) == sacks[other]
  }
}

spec fn follows(roads: [Road], sacks: [Int], after: [Int], giver: Int) -> Bool {
  after.size == sacks.size and every village in 0..sacks.size {
    after[village] == sacks[village] + rules.gain(roads, giver, village)
  }
}

proof fn same_holding(roads: [Road], sacks: [Int], after: [Int], moves: [Int], count: Int) {
  require 0 <= count < moves.size and follows(roads, sacks, after, moves[0])
  claim every village in 0..sacks.size {
    holding_after(roads, after, moves[1..][..count], village)
      == holding_after(roads, sacks, moves[..count + 1], village)
  }

  prove moves[..count + 1] == [moves[0]] + moves[1..][..count]
}

proof fn the_rest_is_greedy(roads: [Road], sacks: [Int], after: [Int], moves: [Int]) {
  require moves.size > 0 and follows(roads, sacks, after, moves[0])
  require is_greedy(roads, sacks, moves) and solves(roads, sacks, moves)
  claim not defeats_greed(roads, after, moves.size - 1)

  rest = Play { moves: moves[1..] }
  prove every at in 0..rest.moves.size {
    every other in 0..after.size {
      holding_after(roads, after, rest.moves[..at], other)
        <= holding_after(roads, after, rest.moves[..at], rest.moves[at])
    }
  } by {
    same_holding(roads, sacks, after, moves, at)
  }

  same_holding(roads, sacks, after, moves, moves.size - 1)
  prove is_greedy(roads, after, rest.moves) and solves(roads, after, rest.moves)
}

proof fn no_win_starts_with(roads: [Road], sacks: [Int], after: [Int], giver: Int, max_moves: Int) {
  require follows(roads, sacks, after, giver) and defeats_greed(roads, after, max_moves - 1)
  claim every play: Play {
    if play.moves.size <= max_moves
        and is_greedy(roads, sacks, play.moves)
        and solves(roads, sacks, play.moves) {
      play.moves.first() != giver
    }
  } by {
    if play.moves.first() == giver { the_rest_is_greedy(roads, sacks, after, play.moves) }
  }
}
