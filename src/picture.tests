import ./levels
import ./model
import ./reader { Lit }
import ./small_maps { roads_of }

// Four villages, with a road in each direction.
fn sample_layout() -> Layout {
  sites = [(0, 0), (1, 0), (2, 0), (1, 1)].map(((column, row)) => Site { column, row })
  roads = roads_of([(0, 1), (0, 3), (1, 3), (2, 3)])
  Layout { columns: 3, rows: 2, sites, roads }
}

fn drawn(layout: Layout, sacks: [Int], size: (Int, Int)) -> Text? {
  var frame = Frame.new(size)
  if draw(edit frame, layout, sacks, none) { frame.text() } else { none }
}

test "a small map looks like this" {
  picture = drawn(sample_layout(), [3, -2, 0, -11], (37, 8)) else panic("it didn't fit")
  plain = picture.replace(falling_line, `\`).replace(rising_line, "/")
  expect plain.lines().map(line => line.trim_end()) == [
    "╭ A ──────╮  ╭ B ──────╮  ╭ C ──────╮",
    "│  has 3  ├──┤ short 2 │  │  has 0  │",
    "╰─────────╯  ╰────┬────╯  ╰─────────╯",
    `           \      │      /`,
    `            \     │     /`,
    "             ╭ D ─┴────╮",
    "             │short 11 │",
    "             ╰─────────╯",
  ]
}

test "a map that doesn't fit isn't drawn in part" {
  expect smallest_size(sample_layout()) == (37, 8)
  expect drawn(sample_layout(), [0, 0, 0, 0], each((36, 8), (37, 7), (0, 0))) is none
}

test "a huge number keeps all its digits" {
  picture = drawn(sample_layout(), [12345, -123, -12345678, 123456], (37, 8)) else panic("no fit")
  expect reader.read_map(picture).stocks.values()
    == ["has 12345", "short 123", "-12345678", "123456"]
}

// The smallest frame in which the sample has large boxes.
const roomy = (55, 15)

test "a large box has a dot for each sack, and a ring for each that's missing" {
  seen = reader.read_map(drawn(sample_layout(), [3, -2, 0, 1], roomy) else panic("no fit"))
  expect seen.stocks.values() == ["has 3", "short 2", "has 0", "has 1"]
  expect seen.heaps.values() == ["● ● ●", "○ ○", "", "●"]
}

test "dots or rings that wouldn't all fit are left out" {
  seen = reader.read_map(drawn(sample_layout(), [7, -7, 8, -8], roomy) else panic("no fit"))
  expect seen.stocks.values() == ["has 7", "short 7", "has 8", "short 8"]
  expect seen.heaps.values() == ["● ● ● ● ● ● ●", "○ ○ ○ ○ ○ ○ ○", "", ""]
}

test "just the villages that are short are marked in red" {
  var frame = Frame.new(each((37, 8), roomy))
  expect draw(edit frame, sample_layout(), [3, -1, 0, -11], none)
  expect reader.read_lit(frame, :red) == Lit { villages: ['B', 'D'] }
}

test "the roads that can be traced on the screen are just the map's" (
  seed: u64,
  level: u8,
  extra_columns: u8,
  extra_rows: u8,
) {
  dealt = levels.deal(seed, 1 + level % 10)
  (columns, rows) = smallest_size(dealt.layout)
  size = (columns + extra_columns % 128, rows + extra_rows % 48)
  seen = reader.read_map(drawn(dealt.layout, dealt.puzzle.sacks, size) else panic("it didn't fit"))
  expect seen.roads == model.road_names(dealt.puzzle.roads)
  seen.expect_sacks(dealt.puzzle.sacks)
}

test "a spotlight picks out one village and its roads, and hides no road" (
  seed: u64,
  level: u8,
  extra_columns: u8,
  extra_rows: u8,
  choice: u8,
  traveled: Percent?,
) {
  dealt = levels.deal(seed, 1 + level % 10)
  (columns, rows) = smallest_size(dealt.layout)
  var frame = Frame.new((columns + extra_columns % 128, rows + extra_rows % 48))
  village = choice % dealt.puzzle.sacks.size
  lit = Spotlight { village, color: :cyan, traveled }
  expect draw(edit frame, dealt.layout, dealt.puzzle.sacks, lit)

  seen = reader.read_map(frame.text())
  own_roads = model.road_names(model.roads_from(dealt.puzzle.roads, village))
  expect seen.roads == model.road_names(dealt.puzzle.roads)
  expect seen.sacks_near.keys().sorted() == if traveled is none { [] } else { own_roads }
  expect reader.read_lit(frame, :cyan) == Lit.around(dealt.puzzle.roads, village)
}

// The smallest size has the shortest roads, where a sack covers half of one.
test "a sack starts beside the giver and ends beside its neighbor, whichever way the road runs" {
  (layout, giver, traveled) = (sample_layout(), each(0..4), each(0, 99))
  var frame = Frame.new(each((37, 8), (80, 19)))
  expect draw(edit frame, layout, [0, 0, 0, 0], Spotlight {
    village: giver,
    color: :cyan,
    traveled,
  })

  seen = reader.read_map(frame.text())
  expect seen.roads == ["AB", "AD", "BD", "CD"]
  expect seen.sacks_near.size == [2, 2, 1, 3][giver]
  for _, nearer in seen.sacks_near { expect (nearer == model.letter_of(giver)) == (traveled == 0) }
}
