// Why the solver misses nothing: every solution has a tally, and the search reaches that tally.
part of solver

spec data Tally { counts: List<Int> }

// What `village` gains along one road over a whole tally.
spec fn flow(road: Road, tally: [Int], village: Int) -> Int {
  toward_from = (tally.get(road.to) else 0) - (tally.get(road.from) else 0)
  if village == road.from { toward_from } else if village == road.to { -toward_from } else { 0 }
}

spec fn holding(problem: Problem, tally: [Int], village: Int) -> Int {
  (problem.sacks.get(village) else 0) + problem.roads.sum(road => flow(road, tally, village))
}

spec fn wins(problem: Problem, tally: [Int]) -> Bool {
  tally.size == problem.sacks.size
    and every village in 0..tally.size { holding(problem, tally, village) >= 0 }
}

// The tallies that the search has to find.
spec fn is_wanted(problem: Problem, tally: [Int]) -> Bool {
  wins(problem, tally)
    and (any count in tally { count == 0 })
    and every count in tally { -problem.max_moves <= count <= 0 }
}

spec fn is_under(tally: [Int], ceiling: [Int], fixed: Int) -> Bool {
  tally.size == ceiling.size and every village in 0..tally.size {
    if village < fixed {
      tally[village] == ceiling[village]
    } else {
      tally[village] <= ceiling[village]
    }
  }
}

spec fn times_in(moves: [Int], village: Int) -> Int {
  claim 0 <= result <= moves.size

  moves.count(giver => giver == village)
}

// Says that the tally has the same differences as the counts of the moves.
spec fn is_tally_of(tally: [Int], moves: [Int]) -> Bool {
  (every giver in moves { 0 <= giver < tally.size }) and every village in 0..tally.size {
    times_in(moves, village) - tally[village] == times_in(moves, 0) - tally[0]
  }
}

proof fn same_holding(problem: Problem, tally: [Int], moves: [Int], village: Int) {
  require tally.size == problem.sacks.size and is_tally_of(tally, moves)
  claim rules.holding_after(problem.roads, problem.sacks, moves, village)
    == holding(problem, tally, village)

  sum_by_rows_or_columns(
    problem.roads,
    moves,
    (road, giver) => rules.gain_along(road, giver, village),
    road => flow(road, tally, village),
    giver => rules.gain(problem.roads, giver, village),
  )
}

// Making the moves one at a time wins just when their tally does.
proof fn same_outcome(problem: Problem, tally: [Int], moves: [Int]) {
  require tally.size == problem.sacks.size and is_tally_of(tally, moves)
  claim solves(problem.roads, problem.sacks, moves) == wins(problem, tally)

  prove every village in 0..tally.size {
    rules.holding_after(problem.roads, problem.sacks, moves, village)
      == holding(problem, tally, village)
  } by {
    same_holding(problem, tally, moves, village)
  }
}

spec fn busiest(moves: [Int], village_count: Int) -> Int {
  decreases village_count
  claim 0 <= result and (village_count <= 0 or result < village_count)
  claim every village in 0..village_count { times_in(moves, village) <= times_in(moves, result) }

  if village_count <= 1 { return 0 }
  earlier = busiest(moves, village_count - 1)
  if times_in(moves, village_count - 1) > times_in(moves, earlier) {
    village_count - 1
  } else {
    earlier
  }
}

spec fn tally_of(moves: [Int], village_count: Int, most: Int) -> List<Int> {
  decreases village_count
  claim result.size == max(village_count, 0)
  claim every village in 0..village_count { result[village] == times_in(moves, village) - most }

  if village_count <= 0 { return [] }
  tally_of(moves, village_count - 1, most) + [times_in(moves, village_count - 1) - most]
}

// The search lists the tally of every solution that's short enough.
proof fn is_listed(problem: Problem, endings: [List<Int>], moves: [Int]) {
  require problem.sacks.size > 0
  require every tally: Tally {
    if is_wanted(problem, tally.counts) {
      any ending in endings { ending == tally.counts }
    }
  }

  require solves(problem.roads, problem.sacks, moves) and moves.size <= problem.max_moves
  claim any ending in endings { is_tally_of(ending, moves) }

  top = busiest(moves, problem.sacks.size)
  tally = Tally { counts: tally_of(moves, problem.sacks.size, times_in(moves, top)) }
  same_outcome(problem, tally.counts, moves)
}

proof fn counts_below(fewer: [Int], more: [Int], limit: Int) {
  require limit >= 0
  require every village in 0..limit { times_in(fewer, village) <= times_in(more, village) }
  decreases limit
  claim fewer.count(giver => 0 <= giver < limit) <= more.count(giver => 0 <= giver < limit)

  if limit > 0 {
    counts_below(fewer, more, limit - 1)
    count_splits(fewer, limit)  // This sets the last village's moves apart from the rest.
    count_splits(more, limit)   // Both counts split in the same way.
  }
}

proof fn count_splits(moves: [Int], limit: Int) {
  require limit > 0
  claim moves.count(giver => 0 <= giver < limit)
    == moves.count(giver => 0 <= giver < limit - 1) + times_in(moves, limit - 1)
}

proof fn fewer_of_each(fewer: [Int], more: [Int], village_count: Int) {
  require village_count >= 0 and every giver in fewer { 0 <= giver < village_count }
  require every village in 0..village_count { times_in(fewer, village) <= times_in(more, village) }
  claim fewer.size <= more.size

  counts_below(fewer, more, village_count)
}
