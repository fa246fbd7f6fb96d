// A triangle of villages 0, 1 and 2, with village 3 hanging from 2.
const kite = [
  Road { from: 0, to: 1 },
  Road { from: 2, to: 1 },
  Road { from: 0, to: 2 },
  Road { from: 2, to: 3 },
]

fn after_giving(take sacks: List<Int>, givers: [Village]) -> List<Int> {
  for giver in givers { give(kite, edit sacks, giver) }
  sacks
}

test "a giver sends one sack to each neighbor, whichever way the road is written" {
  expect after_giving([0, 0, 5, -1], [2]) == [1, 1, 2, 0]
  expect after_giving([0, 2, 0, 0], [1]) == [1, 0, 1, 0]
}

test "giving can put the giver in debt, or deeper in it" {
  expect after_giving([1, 0, 0, 0], [0]) == [-1, 1, 1, 0]
  expect after_giving([0, 0, 0, -2], [3]) == [0, 0, 1, -3]
}

test "if every village gives once, nothing changes" {
  expect after_giving([3, -1, 0, -2], [0, 1, 2, 3]) == [3, -1, 0, -2]
}

test "a village with no sacks isn't short" {
  expect is_solved([0, 0, 0]) and is_solved([2, 0, 1])
  expect not is_solved([9, -1, 9])
}
