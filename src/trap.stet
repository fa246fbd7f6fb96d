// Tells whether a map is a trap for the player who always lets a richest village give.
import ./rules { Play, Road, fits, holding_after, solves }

part proofs/trap

// Says that each of these moves is made by a village that has the most sacks at that moment.
pub spec fn is_greedy(roads: [Road], sacks: [Int], moves: [Int]) -> Bool {
  every at in 0..moves.size {
    every other in 0..sacks.size {
      holding_after(roads, sacks, moves[..at], other)
        <= holding_after(roads, sacks, moves[..at], moves[at])
    }
  }
}

// Says that no greedy play solves the position within this many moves, however it breaks ties.
pub spec fn defeats_greed(roads: [Road], sacks: [Int], max_moves: Int) -> Bool {
  every play: Play {
    if play.moves.size <= max_moves and is_greedy(roads, sacks, play.moves) {
      not solves(roads, sacks, play.moves)
    }
  }
}

// Tries every way of breaking ties.
pub fn can_greed_solve(roads: [Road], sacks: [Int], max_moves: Size) -> Bool {
  proved require fits(roads, sacks.size)
  decreases max_moves
  claim result or defeats_greed(roads, sacks, max_moves)

  if rules.is_solved(sacks) { return true }
  if max_moves == 0 { return false }

  most = sacks.max() else panic("a map has villages")
  for giver, held in sacks {
    invariant every play: Play {
      if play.moves.size <= max_moves
          and is_greedy(roads, sacks, play.moves)
          and solves(roads, sacks, play.moves) {
        play.moves.size > 0 and play.moves[0] >= giver
      }
    }

    if held < most { continue }
    var after = copy sacks
    rules.give(roads, edit after, giver)
    if can_greed_solve(roads, after, max_moves - 1) { return true }
    proof no_win_starts_with(roads, sacks, after, giver, max_moves)
  }

  false
}
