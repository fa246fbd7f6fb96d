// Three villages in a row.
const chain = [Road { from: 0, to: 1 }, Road { from: 1, to: 2 }]

fn new_game(sacks: [Int]) -> Game {
  Game.new(Puzzle.new(chain, sacks, 99) else panic("no puzzle"))
}

test "a position that's solved, unsolvable or too far from solved isn't a puzzle" {
  expect Puzzle.new(chain, [1, 0, 0], 99) is none
  expect Puzzle.new(chain, [1, 0, -2], 99) is none
  expect Puzzle.new(chain, [1, 0, -1], 2) is none
  expect Puzzle.new(chain, [1, 0, -1], 3)?.par == 3
}

test "undo takes back one move at a time, even the winning one" {
  var game = new_game([1, 0, -1])
  for giver in [0, 1, 0] { game.give(giver) }
  expect game.is_solved()
  game.undo()
  expect game.sacks == [1, -1, 0] and not game.is_solved()
  for _ in 0..5 { game.undo() }
  expect game == new_game([1, 0, -1])
}

test "a hint comes from the present position, and not from the first solution" {
  var game = new_game([2, 0, -1])
  expect game.hint() == Hint { giver: 0, moves_left: 3 }
  game.give(1)
  game.give(1)
  expect game.sacks == [4, -4, 1] and game.hint() == Hint { giver: 0, moves_left: 4 }
}

test "a solved puzzle has no hint" {
  var game = new_game([1, -1, 0])
  game.give(0)
  expect game.hint() is none
}

test "hints recover from the longest way back, where the last move took all the others to cancel" {
  var game = new_game([1, -1, 0])
  for _ in 0..50 { game.give(1) }
  expect game.hint()?.moves_left == 101 and hints_finish_the_puzzle(game)
}

// Par is 3: the first village gives twice, and the second once.
fn game_after(moves: [Village]) -> Game {
  var game = new_game([1, 0, -1])
  for giver in moves { game.give(giver) }
  game
}

test "par is in reach along any order of a shortest solution, and there's nothing to take back" {
  moves: List<Village> = each([], [1], [0, 0], [1, 0], [0, 1, 0])
  var game = game_after(moves)
  expect game.is_par_in_reach()
  expect game.back_to_par() is none and game == game_after(moves)
}

test "going back to par keeps the moves before the one that lost it, and names that one" {
  var game = game_after(each([0, 1, 1], [0, 1, 1, 0], [0, 1, 1, 2, 2, 0]))
  expect not game.is_par_in_reach()
  expect game.back_to_par() == 1 and game == game_after([0, 1])
}

test "par stays lost when the sacks are back where they started, and when they're then solved" {
  var game = game_after(each([2, 1, 0], [2, 1, 0, 0, 1, 0]))
  expect game.sacks == [1, 0, -1] or game.is_solved()
  expect game.back_to_par() == 2 and game == game_after([])
}
