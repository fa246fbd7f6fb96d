// The one move of the game, and what it takes to win. Everything else is judged by this module.

// A village is known by its position in a list of sacks, where a shortage is a negative number.
pub type Village = Size

// A road runs both ways.
pub data Road { from: Village, to: Village }

// Says that every road ends at one of the first `village_count` villages.
pub spec fn fits(roads: [Road], village_count: Int) -> Bool {
  every road in roads { road.from < village_count and road.to < village_count }
}

// What `village` gains along one road when `giver` gives. A loss is negative.
pub spec fn gain_along(road: Road, giver: Int, village: Int) -> Int {
  received =
    Int(road.from == giver and road.to == village) + Int(road.to == giver and road.from == village)
  sent = if village == giver { Int(road.from == giver) + Int(road.to == giver) } else { 0 }
  received - sent
}

// What `village` gains in all when `giver` gives.
pub spec fn gain(roads: [Road], giver: Int, village: Int) -> Int {
  roads.sum(road => gain_along(road, giver, village))
}

// What `village` holds once each village in `moves` has given.
pub spec fn holding_after(roads: [Road], sacks: [Int], moves: [Int], village: Int) -> Int {
  (sacks.get(village) else 0) + moves.sum(giver => gain(roads, giver, village))
}

// Says that these moves can be made, and leave nobody short.
pub spec fn solves(roads: [Road], sacks: [Int], moves: [Int]) -> Bool {
  every giver in moves { 0 <= giver < sacks.size }
    and every village in 0..sacks.size { holding_after(roads, sacks, moves, village) >= 0 }
}

// Any sequence of moves, however long, for a claim to range over.
pub spec data Play { moves: List<Int> }

// Says that no solution has fewer moves than this.
pub spec fn needs_at_least(roads: [Road], sacks: [Int], move_count: Int) -> Bool {
  every play: Play {
    if solves(roads, sacks, play.moves) { play.moves.size >= move_count }
  }
}

// Sends one sack down each of the giver's roads, whether or not it can spare them.
pub fn give(roads: [Road], edit sacks: List<Int>, giver: Village) {
  proved require fits(roads, sacks.size)
  claim sacks.size == (old sacks).size
  claim every village in 0..sacks.size {
    sacks[village] == (old sacks)[village] + gain(roads, giver, village)
  }

  // No grain appears or vanishes, and nobody but the giver loses any.
  claim sacks.sum() == (old sacks).sum()
  claim every village in 0..sacks.size {
    village == giver or sacks[village] >= (old sacks)[village]
  }

  for road in roads {
    if road.other_end(giver) is some(neighbor) {
      sacks[giver] -= 1
      sacks[neighbor] += 1
    }
  }
}

// The reverse of `give`. It isn't a move, but it undoes one.
pub fn take_back(roads: [Road], edit sacks: List<Int>, giver: Village) {
  proved require fits(roads, sacks.size)
  claim sacks.size == (old sacks).size
  claim every village in 0..sacks.size {
    sacks[village] == (old sacks)[village] - gain(roads, giver, village)
  }

  claim sacks.sum() == (old sacks).sum()

  for road in roads {
    if road.other_end(giver) is some(neighbor) {
      sacks[neighbor] -= 1
      sacks[giver] += 1
    }
  }
}

// Returns where the road leads from this village, or none if it doesn't start there.
pub fn Road.other_end(self, village: Village) -> Village? {
  if village == @from { @to } else if village == @to { @from } else { none }
}

pub fn is_solved(sacks: [Int]) -> Bool {
  claim result == every held in sacks { held >= 0 }

  not sacks.any(held => held < 0)
}
