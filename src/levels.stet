// How the maps get harder, and dealing one.
import random { Rng }
import ./atlas { GridSide, Layout, Shape }
import ./game { Puzzle }
import ./rules { Road }
import ./trap

pub type Level = Int where it >= 1

// `spare` is the grain that's left over once every shortage is met. A trap needs some.
data Difficulty { shape: Shape, spare: Size, par: Size }

fn rung(
  grid: (GridSide, GridSide),
  villages: Size,
  loops: Size,
  spare: Size,
  par: Size,
) -> Difficulty {
  Difficulty { shape: Shape { columns: grid.0, rows: grid.1, villages, loops }, spare, par }
}

// The largest grid fits a terminal of 80 by 24.
table difficulty(level: Level) -> Difficulty {
  1    => rung((3, 2), villages: 4, loops: 0, spare: 4, par: 2)
  2    => rung((3, 2), villages: 5, loops: 1, spare: 4, par: 3)
  3    => rung((4, 2), villages: 6, loops: 2, spare: 4, par: 4)
  4    => rung((4, 2), villages: 7, loops: 3, spare: 3, par: 5)
  5    => rung((4, 3), villages: 8, loops: 3, spare: 3, par: 6)
  6    => rung((4, 3), villages: 9, loops: 4, spare: 3, par: 7)
  7    => rung((5, 3), villages: 10, loops: 5, spare: 2, par: 8)
  8    => rung((5, 3), villages: 11, loops: 6, spare: 2, par: 9)
  9    => rung((5, 3), villages: 12, loops: 7, spare: 2, par: 10)
  else => rung((5, 3), villages: 12, loops: 8, spare: 2, par: 12)
}

// A later level is never smaller, less tangled, better stocked or quicker to solve, and each of the
// first ten takes longer than the one before.
pub proof fn levels_get_harder(earlier: Level, later: Level) {
  require earlier < later

  spec (easy, hard) = (difficulty(earlier), difficulty(later))
  claim hard.shape.villages >= easy.shape.villages and hard.shape.loops >= easy.shape.loops
  claim hard.spare <= easy.spare
  claim if earlier < 10 { hard.par > easy.par } else { hard == easy }
}

// Larger piles and debts make a map look daunting without making it more interesting.
const max_starting_sacks = 6

const first_level_with_trap = 3

pub data Deal { layout: Layout, puzzle: Puzzle }

// The same seed and level always give the same map.
pub fn deal(seed: u64, level: Level) -> Deal {
  // The villages and roads that are drawn are the ones that are played on.
  claim result.layout.roads == result.puzzle.roads
  claim result.layout.sites.size == result.puzzle.sacks.size and atlas.is_clear(result.layout)

  // The map is just as hard as its level says.
  claim result.puzzle.par == difficulty(level).par
  claim result.puzzle.sacks.size == difficulty(level).shape.villages
  claim result.puzzle.sacks.sum() == difficulty(level).spare

  // These limits are written out, so that they don't follow a change to the code's own. The
  // villages' keys are a to l, clear of p, q, r, u and y.
  claim every held in result.puzzle.sacks { -6 <= held <= 6 }
  claim result.puzzle.sacks.size <= 12

  // From level 3 on, always letting a richest village give never makes par.
  claim if level >= 3 {
    trap.defeats_greed(result.puzzle.roads, result.puzzle.sacks, result.puzzle.par)
  }

  wanted = difficulty(level)
  var rng = random.stream(seed, level)
  loop {
    layout = atlas.random_layout(wanted.shape, edit rng)
    sacks = scrambled_sacks(layout.roads, wanted, edit rng)
    if sacks.any(held => held.abs() > max_starting_sacks) { continue }

    // A scramble often has a shortcut, so only the solver can say what par is.
    puzzle = Puzzle.new(layout.roads, sacks, wanted.par) else continue
    if puzzle.par != wanted.par { continue }
    if level >= first_level_with_trap and trap.can_greed_solve(puzzle.roads, sacks, puzzle.par) {
      continue
    }

    return Deal { layout, puzzle }
  }
}

// Starts with nobody short, and plays backward.
fn scrambled_sacks(roads: [Road], wanted: Difficulty, edit rng: Rng) -> List<Int> {
  require roads.all(road => max(road.from, road.to) < wanted.shape.villages)
  claim result.size == wanted.shape.villages and result.sum() == wanted.spare

  count = wanted.shape.villages
  var sacks = List.filled(count, 0)
  for _ in 0..wanted.spare { sacks[rng.below(count)] += 1 }
  for _ in 0..wanted.par { rules.take_back(roads, edit sacks, rng.below(count)) }
  sacks
}
