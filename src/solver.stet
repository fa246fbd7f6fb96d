// Finds the fewest moves that solve a position.
//
// Trying sequences of moves would take exponentially longer as a player's mess grew, so this lists
// the ways that the puzzle can end, of which there are few, and takes the nearest.
//
// The order of moves doesn't matter, so a solution is a *tally* of how often each village gives. If
// every village gives once, nothing changes, so only the differences in a tally matter. The search
// counts down from the busiest giver, who is at 0. Thus [0, -2, -1] means that the first village
// gives twice and the third once.
import ./rules { Road, Village }

type Problem { roads: [Road], sacks: [Int], max_moves: Size }

// Returns a shortest solution, or none if there's none within `max_moves`.
pub fn shortest_solution(roads: [Road], sacks: [Int], max_moves: Size) -> List<Village>? {
  require not sacks.is_empty()

  problem = Problem { roads, sacks, max_moves }
  endings = problem.endings_under(List.filled(sacks.size, 0), 0)
  moves = try endings.map(tally => moves_in(tally)).min_by(moves => moves.size)
  if moves.size <= max_moves { moves } else { none }
}

// Lists the winning tallies that match `ceiling` for the first `fixed` villages, and are no higher
// than it for the rest.
fn Problem.endings_under(self, take ceiling: List<Int>, fixed: Size) -> List<List<Int>> {
  var endings = List<List<Int>>()
  while @lower_until_solved(edit ceiling, fixed) {
    if fixed == ceiling.size { return [ceiling] }

    // The next village is either at its ceiling, or below it.
    endings.append(@endings_under(ceiling, fixed + 1))
    ceiling[fixed] -= 1
  }

  endings
}

// Lowers `ceiling` to the highest winning tally under it, or returns false if there's none.
//
// If a village is short when its neighbors give all that the ceiling allows, it has to give less
// itself. So this never passes a winning tally.
fn Problem.lower_until_solved(self, edit ceiling: List<Int>, fixed: Size) -> Bool {
  while ceiling.has(0) and ceiling.all(count => count >= -@max_moves) {
    short = @first_short(ceiling) else return true
    if short < fixed { return false }
    ceiling[short] -= 1
  }

  false
}

fn Problem.first_short(self, tally: [Int]) -> Village? {
  for village, held in @sacks {
    if held + @roads.sum(road => inflow(road, tally, village)) < 0 { return village }
  }

  none
}

// What `village` gains along one road over a whole tally.
fn inflow(road: Road, tally: [Int], village: Village) -> Int {
  if road.other_end(village) is some(neighbor) { tally[neighbor] - tally[village] } else { 0 }
}

// Spells out a tally as moves, in which the idlest village never gives.
fn moves_in(tally: [Int]) -> List<Village> {
  idlest = tally.min() else return []
  var moves = List<Village>()
  for village, count in tally { moves.grow_by(count - idlest, village) }
  moves
}
