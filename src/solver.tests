import ./model
import ./small_maps { SmallMap, roads_of }

type SmallStock = Int where -3 <= it <= 4

fn ends_solved(roads: [Road], take sacks: List<Int>, moves: [Village]) -> Bool {
  for giver in moves { sacks = model.after_giving(roads, sacks, giver) }
  model.nobody_is_short(sacks)
}

test "a solved position needs no moves" {
  expect shortest_solution(roads_of([(0, 1)]), [0, 3], 0) == []
}

test "grain is passed along a chain" {
  chain = roads_of([(0, 1), (1, 2)])
  expect shortest_solution(chain, [1, 0, -1], 3) == [0, 0, 1]
  expect shortest_solution(chain, [1, 0, -1], 2) is none
}

test "enough grain in total isn't always enough" {
  expect shortest_solution(roads_of([(0, 1), (1, 2), (2, 0)]), [1, 0, -1], 1000) is none
}

test "one neighbor giving beats the usual greedy answer, in which everyone else gives" {
  star = roads_of([(0, 1), (0, 2), (0, 3)])
  expect shortest_solution(star, [-1, 1, 1, 1], 9)?.size == 1
}

test "a position thousands of moves from a solution is solved" {
  chain = roads_of([(0, 1), (1, 2)])
  expect shortest_solution(chain, [2000, 0, -2000], 9000)?.size == 6000
}

test "it agrees with trying every sequence of moves" (map: SmallMap<SmallStock>) {
  (roads, sacks) = (map.roads(), map.stocks.map(held => Int(held)))
  found = shortest_solution(roads, sacks, 5)
  expect found?.size == model.fewest_moves(roads, sacks, 5)
  if found is some(moves) { expect ends_solved(roads, sacks, moves) }
}
