import ./model
import ./small_maps { SmallMap, roads_of }

type SmallStock = Int where -2 <= it <= 3

test "there's no trap where the richest are C, then D, then E, and that makes par" {
  roads = roads_of([(0, 2), (0, 3), (1, 4), (2, 3), (3, 4)])
  expect can_greed_solve(roads, [-2, -1, 3, 2, 2], 3)
}

test "there's a trap where B and C make par, but the richest is C and then C again" {
  roads = roads_of([(0, 1), (0, 2), (1, 3)])
  expect model.fewest_moves(roads, [-2, 2, 5, -1], 2) == 2
  expect not can_greed_solve(roads, [-2, 2, 5, -1], 2)
}

test "there's no trap if any one way of breaking a tie makes par" {
  chain = roads_of([(0, 1), (1, 2), (2, 3)])
  expect can_greed_solve(chain, each([2, 0, 2, -1], [-1, 2, 0, 2]), 1)
}

test "it agrees with listing every position that a greedy player can reach" (
  map: SmallMap<SmallStock>,
) {
  (roads, sacks) = (map.roads(), map.stocks.map(held => Int(held)))
  max_moves = each(0..=4)
  expect can_greed_solve(roads, sacks, max_moves) == model.richest_can_win(roads, sacks, max_moves)
}
