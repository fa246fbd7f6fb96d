// Finds the fewest moves that solve a position.
//
// Trying sequences of moves would take exponentially longer as a player's mess grew, so this lists
// the ways that the puzzle can end, of which there are few, and takes the nearest.
//
// The order of moves doesn't matter, so a solution is a *tally* of how often each village gives. If
// every village gives once, nothing changes, so only the differences in a tally matter. The search
// counts down from the busiest giver, who is at 0. Thus [0, -2, -1] means that the first village
// gives twice and the third once.
import ./rules { Play, Road, Village, fits, needs_at_least, solves }

part proofs/solver

type Problem { roads: [Road], sacks: [Int], max_moves: Size }
  claim fits(@roads, @sacks.size)

// Returns a shortest solution, or none if there's none within `max_moves`.
pub fn shortest_solution(roads: [Road], sacks: [Int], max_moves: Size) -> List<Village>? {
  proved require sacks.size > 0 and fits(roads, sacks.size)
  claim match result {
    some(moves) => solves(roads, sacks, moves) and needs_at_least(roads, sacks, moves.size)
    none => needs_at_least(roads, sacks, max_moves + 1)
  }

  claim terminates

  problem = Problem { roads, sacks, max_moves }
  endings = problem.endings_under(List.filled(sacks.size, 0), 0)
  var best: List<Village>? = none
  for at, tally in endings {
    invariant if best is some(found) { solves(roads, sacks, found) and found.size <= max_moves }
    invariant every ending in endings[..at] {
      every play: Play {
        if is_tally_of(ending, play.moves) {
          play.moves.size >= if best is some(found) { found.size } else { max_moves + 1 }
        }
      }
    }

    moves = moves_in(tally)
    proof same_outcome(problem, tally, moves)
    if moves.size <= (best?.size else max_moves) { best = moves }
  }

  prove every play: Play {
    if solves(roads, sacks, play.moves) and play.moves.size <= max_moves {
      any ending in endings { is_tally_of(ending, play.moves) }
    }
  } by {
    is_listed(problem, endings, play.moves)
  }

  best
}

// Lists the winning tallies that match `ceiling` for the first `fixed` villages, and are no higher
// than it for the rest.
fn Problem.endings_under(self, take ceiling: List<Int>, fixed: Size) -> List<List<Int>> {
  proved require fixed <= ceiling.size == @sacks.size
  decreases @sacks.size - fixed
  claim terminates
  claim every ending in result { wins(self, ending) }
  claim every tally: Tally {
    if is_wanted(self, tally.counts) and is_under(tally.counts, old ceiling, fixed) {
      any ending in result { ending == tally.counts }
    }
  }

  var endings = List<List<Int>>()
  loop {
    invariant every tally: Tally {
      if is_wanted(self, tally.counts) and is_under(tally.counts, old ceiling, fixed) {
        is_under(tally.counts, ceiling, fixed) or any ending in endings { ending == tally.counts }
      }
    }

    decreases if fixed < ceiling.size { max(ceiling[fixed] + @max_moves + 1, 0) } else { 0 }

    if not @lower_until_solved(edit ceiling, fixed) { return endings }
    if fixed == ceiling.size { return endings + [ceiling] }

    // The next village is either at its ceiling, or below it.
    endings.append(@endings_under(copy ceiling, fixed + 1))
    ceiling[fixed] -= 1
  }
}

// Lowers `ceiling` to the highest winning tally under it, or returns false if there's none.
//
// If a village is short when its neighbors give all that the ceiling allows, it has to give less
// itself. So this never passes a winning tally.
fn Problem.lower_until_solved(self, edit ceiling: List<Int>, fixed: Size) -> Bool {
  proved require ceiling.size == @sacks.size
  claim ceiling.size == @sacks.size
  claim every village in 0..ceiling.size { ceiling[village] <= (old ceiling)[village] }
  claim if result {
    wins(self, ceiling) and every count in ceiling { count >= -@max_moves }
  }

  claim every tally: Tally {
    if is_wanted(self, tally.counts) and is_under(tally.counts, old ceiling, fixed) {
      result and is_under(tally.counts, ceiling, fixed)
    }
  }

  while ceiling.any(count => count >= 0) and ceiling.all(count => count >= -@max_moves) {
    // The ceiling only ever comes down.
    invariant every village in 0..ceiling.size { ceiling[village] <= (old ceiling)[village] }
    invariant every tally: Tally {
      if is_wanted(self, tally.counts) and is_under(tally.counts, old ceiling, fixed) {
        is_under(tally.counts, ceiling, fixed)
      }
    }

    decreases ceiling.sum(count => max(count + @max_moves + 1, 0))

    short = @first_short(ceiling) else return true

    // This is the heart of the proof: in every winning tally, the short village gives less.
    prove every tally: Tally {
      if wins(self, tally.counts) and is_under(tally.counts, ceiling, fixed) {
        tally.counts[short] < ceiling[short]
      }
    }

    if short < fixed { return false }
    ceiling[short] -= 1
  }

  false
}

fn Problem.first_short(self, tally: [Int]) -> Village? {
  proved require tally.size == @sacks.size
  claim match result {
    some(short) => short < tally.size and holding(self, tally, short) < 0
    none => wins(self, tally)
  }

  for village, held in @sacks {
    if held + inflow(@roads, tally, village) < 0 { return village }
  }

  none
}

// What `village` gains over a whole tally.
fn inflow(roads: [Road], tally: [Int], village: Village) -> Int {
  proved require fits(roads, tally.size)
  claim result == roads.sum(road => flow(road, tally, village))

  var total = 0
  for road in roads {
    if road.other_end(village) is some(neighbor) { total += tally[neighbor] - tally[village] }
  }

  total
}

// Spells out a tally as moves, in which the idlest village never gives.
fn moves_in(tally: [Int]) -> List<Village> {
  proved require tally.size > 0
  claim is_tally_of(tally, result)
  claim every play: Play {
    if is_tally_of(tally, play.moves) { play.moves.size >= result.size }
  }

  idlest = tally.min() else panic("a map has villages")
  var moves = List<Village>()
  for village, count in tally {
    invariant every giver in moves { giver < village }
    invariant every done in 0..village { times_in(moves, done) == tally[done] - idlest }

    moves.grow_by(count - idlest, village)
  }

  prove every play: Play {
    if is_tally_of(tally, play.moves) { play.moves.size >= moves.size }
  } by {
    fewer_of_each(moves, play.moves, tally.size)
  }

  moves
}
