import ./game { Game }
import ./model

fn loops_in(puzzle: Puzzle) -> Int { puzzle.roads.size - puzzle.sacks.size + 1 }

test "later maps are no smaller, have no fewer loops and no more to spare, and take longer" {
  level = each(1..10)
  (earlier, later) = (deal(7, level).puzzle, deal(7, level + 1).puzzle)
  expect later.sacks.size >= earlier.sacks.size and loops_in(later) >= loops_in(earlier)
  expect later.sacks.sum() <= earlier.sacks.sum() and later.par > earlier.par
}

test "the first map is small and roomy, and the tenth is tangled with little to spare" {
  (first, tenth) = (deal(7, 1).puzzle, deal(7, 10).puzzle)
  expect (first.sacks.size, loops_in(first), first.sacks.sum()) == (4, 0, 4)
  expect (tenth.sacks.size, loops_in(tenth), tenth.sacks.sum()) == (12, 8, 2)
}

test "a map has its level's size, loops, spare grain and par, and no pile or debt over 6" (
  seed: u64,
) {
  level = each(1..=11)
  puzzle = deal(seed, level).puzzle
  expect loops_in(puzzle) == [0, 1, 2, 3, 3, 4, 5, 6, 7, 8, 8][level - 1]
  expect puzzle.sacks.size == [4, 5, 6, 7, 8, 9, 10, 11, 12, 12, 12][level - 1]
  expect puzzle.sacks.sum() == [4, 4, 4, 3, 3, 3, 2, 2, 2, 2, 2][level - 1]
  expect puzzle.par == [2, 3, 4, 5, 6, 7, 8, 9, 10, 12, 12][level - 1]
  expect puzzle.sacks.all(held => -6 <= held <= 6)
}

test "from level 3 on, always letting a richest village give never makes par" (seed: u64) {
  puzzle = deal(seed, each(3, 4, 5, 6, 7, 8, 9, 10, 11, 1_000_000)).puzzle
  expect not model.richest_can_win(puzzle.roads, puzzle.sacks, puzzle.par)
}

fn map_in_words(seed: u64, level: Level) -> Text {
  puzzle = deal(seed, level).puzzle
  "{model.road_names(puzzle.roads).join(" ")}: {puzzle.sacks}"
}

test "levels 1 and 2 have the maps that they had before there were traps" {
  expect map_in_words(0, 1) == "AB AD BC: [3, -2, 2, 1]"
  expect map_in_words(0, 2) == "AD BD BE CD DE: [2, 2, 1, -3, 2]"
  expect map_in_words(1, 1) == "AC BC BD: [4, -1, -1, 2]"
  expect map_in_words(1, 2) == "AC AD BE CD DE: [-2, -1, 3, 2, 2]"
  expect map_in_words(4, 1) == "AB AC BD: [-2, 2, 5, -1]"
  expect map_in_words(4, 2) == "AB AE BE CD DE: [2, 2, -1, 4, -3]"
}

test "a seed repeats its maps, and other seeds and levels have others" {
  expect deal(1, 10) == deal(1, 10)
  expect deal(1, 10) != deal(2, 10) and deal(1, 10) != deal(1, 11)
}

test "par is what trying every sequence of moves finds" {
  puzzle = deal(each(1, 2, 3), each(1..=7)).puzzle
  expect model.fewest_moves(puzzle.roads, puzzle.sacks, puzzle.par) == puzzle.par
}

// Both the number of hints and the work for each grow with the mess, so a longer one has its own
// test.
type Mess = List<u8> where it.size <= 200

test "hints finish any map after any mess" (seed: u64, level: u8, mess: Mess) {
  var game = Game.new(deal(seed, 1 + level % 11).puzzle)
  for choice in mess { game.give(choice % game.sacks.size) }

  var sacks = copy game.sacks
  while game.hint() is some(hint) {
    sacks = model.after_giving(game.puzzle.roads, sacks, hint.giver)
    game.give(hint.giver)
  }

  expect model.nobody_is_short(sacks)
}

test "after thousands of bad moves, each hint still brings the end one move closer" {
  var game = Game.new(deal(u64.max_value(), 11).puzzle)
  for _ in 0..5004 { game.give(1) }

  distance = game.hint()?.moves_left else panic("there's no hint")
  for followed in 1..=100 {
    game.give(game.hint()?.giver else panic("there's no hint"))
    expect game.hint()?.moves_left == distance - followed
  }
}
