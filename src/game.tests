// Three villages in a row.
const chain = [Road { from: 0, to: 1 }, Road { from: 1, to: 2 }]

fn new_game(sacks: [Int]) -> Game {
  Game.new(Puzzle.new(chain, sacks, 99) else panic("no puzzle"))
}

test "a position that's solved, unsolvable or too far from solved isn't a puzzle" {
  expect Puzzle.new(chain, [1, 0, 0], 99) is none
  expect Puzzle.new(chain, [1, 0, -2], 99) is none
  expect Puzzle.new(chain, [1, 0, -1], 2) is none
  expect Puzzle.new(chain, [1, 0, -1], 3)?.par == 3
}

test "undo takes back one move at a time, even the winning one" {
  var game = new_game([1, 0, -1])
  for giver in [0, 1, 0] { game.give(giver) }
  expect game.is_solved()
  game.undo()
  expect game.sacks == [1, -1, 0] and not game.is_solved()
  for _ in 0..5 { game.undo() }
  expect game == new_game([1, 0, -1])
}
