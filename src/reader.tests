// Reads a screen back, as a player would. It calls none of the program.
import extra/tui { Color, Frame }
import ./model
import ./rules { Road }

pub data Seen {
  // What each village's box says, by its letter.
  stocks: Map<Char, Text>,
  // The dots or rings under those words, which only a large box has room for.
  heaps: Map<Char, Text>,
  // Each road as two letters, such as "AC", in sorted order.
  roads: List<Text>,
  // The roads that have a sack on them, each with the letter of the end that the sack is nearer.
  sacks_near: Map<Text, Char>,
}

// The villages whose letters are drawn in some color, and the roads that are.
pub data Lit { villages: List<Char> = [], roads: List<Text> = [] }

data Outline { left: Int, top: Int, right: Int, bottom: Int, letter: Char }

// A road, with its cells in order from its first village to its second.
data Trail { from: Char, to: Char, cells: List<(Int, Int)> }

type Screen { rows: List<List<Char>> }

const lines = [('─', 1, 0), ('│', 0, 1), ('\u{2572}', 1, 1), ('\u{2571}', -1, 1)]
const sack = '●'

// This has the heading. If the map doesn't fit, it has the request for room, or a question.
pub fn top_row(screen: Str) -> Text { rows_of(screen)[0] }

// While the map shows, the last two rows have the message and the list of keys.
pub fn message_row(screen: Str) -> Text { rows_of(screen).last_items(2)[0] }

pub fn key_row(screen: Str) -> Text { rows_of(screen).last_items(2)[1] }

// The screen without its list of keys, which depends on the levels that the run has reached.
pub fn above_keys(screen: Str) -> Text { screen.cut_last('\n').0 }

fn rows_of(screen: Str) -> List<Text> { screen.split('\n').map(row => "{row}") }

// The keys that are listed, each of which has to be followed by a word for its job.
pub fn listed_keys(screen: Str) -> List<Text> {
  words = key_row(screen).words().map(word => "{word}")
  keys = words.filter(word => word.size == 1 or word == "enter")
  expect keys.all(key => words[(words.find(key) else panic("it's gone")) + 1].size > 1)
  keys
}

// Each of the three things that a screen can say of a star, as often as it says it.
pub fn star_words(screen: Str) -> List<Text> {
  all: List<Text> = ["Star to win", "Star won", "Star lost"]
  all.flat_map(words => List.filled(screen.count(words), words))
}

// The village that the hint's words name.
pub fn hinted_village(screen: Str) -> Size? {
  advice = try screen.cut_text("Hint: let ").1
  Size.of(Int(advice[0]) - 'A')
}

// Expects just these villages, lettered in reading order, each with these sacks.
pub fn Seen.expect_sacks(self, sacks: [Int]) {
  expect @stocks.keys() == List.filled_by(sacks.size, village => model.letter_of(village))
  expect @stocks.values() == sacks.map(held => model.in_words(held))
}

// What a spotlight on this village should light.
pub fn Lit.around(roads: [Road], village: Size) -> Lit {
  Lit {
    villages: [model.letter_of(village)],
    roads: model.road_names(model.roads_from(roads, village)),
  }
}

// Panics at any piece of a line that doesn't run straight from one box to another, and at a sack
// that's on no road.
pub fn read_map(text: Str) -> Seen {
  screen = Screen.new(text)
  boxes = screen.boxes()
  trails = screen.trails(boxes)
  var sacks_near = Map<Text, Char>()
  for (x, y) in screen.find_all(sack) {
    if boxes.any(box => box.covers(x, y)) { continue }
    trail = trails.first_where(road => road.cells.has((x, y))) else panic("a sack is on no road")
    if sacks_near.has(trail.name()) { panic("a road has two sacks") }
    is_in_first_half = trail.cells.first_items(trail.cells.size / 2).has((x, y))
    sacks_near[trail.name()] = if is_in_first_half { trail.from } else { trail.to }
  }

  Seen {
    stocks: Map.of(boxes, box => (box.letter, screen.line_in(box, below_middle: 0))),
    heaps: Map.of(boxes, box => (box.letter, screen.line_in(box, below_middle: 1))),
    roads: trails.map(trail => trail.name()).sorted(),
    sacks_near,
  }
}

// Panics if only a part of some road has this color.
pub fn read_lit(frame: Frame, color: Color) -> Lit {
  screen = Screen.new(frame.text())
  boxes = screen.boxes()
  var colored = Set<(Int, Int)>()
  for y, runs in frame.runs() {
    var x = 0
    for run in runs {
      width = run.text.char_count()
      if run.style.color == color { colored.extend(List.filled_by(width, at => (x + at, y))) }
      x += width
    }
  }

  lit_boxes = boxes.filter(box => {
    colored.any(((x, y)) => box.covers(x, y) and screen.at(x, y) == box.letter)
  })

  lit_trails = screen.trails(boxes).filter(trail => trail.cells.any(cell => colored.has(cell)))
  if lit_trails.any(trail => not trail.cells.all(cell => colored.has(cell))) {
    panic("a road changes color")
  }

  Lit {
    villages: lit_boxes.map(box => box.letter),
    roads: lit_trails.map(trail => trail.name()).sorted(),
  }
}

fn Screen.new(text: Str) -> Screen { Screen { rows: text.lines().map(line => line.char_list()) } }

fn Screen.at(self, x: Int, y: Int) -> Char { @rows.get(y)?.get(x) else ' ' }

fn Screen.find_all(self, wanted: Char) -> List<(Int, Int)> {
  var cells = List<(Int, Int)>()
  for y, row in @rows {
    for x, char in row {
      if char == wanted { cells.push((x, y)) }
    }
  }

  cells
}

fn Screen.boxes(self) -> List<Outline> { @find_all('╭').map(((x, y)) => @outline(x, y)) }

fn Outline.covers(self, x: Int, y: Int) -> Bool { @left <= x <= @right and @top <= y <= @bottom }

fn Screen.outline(self, left: Int, top: Int) -> Outline {
  right = left + (@rows[top][left..].find('╮') else panic("a box has no right side"))
  height = @rows[top..].find_where(row => row.get(left) == '╰') else panic("a box has no bottom")
  if @at(right, top + height) != '╯' { panic("a box isn't closed") }

  contents = @rows[top..top + height].flat_map(row => copy row[left..right])
  letter = contents.first_where(char => char is 'A'..='Z') else panic("a box has no letter")
  Outline { left, top, right, bottom: top + height, letter }
}

fn Screen.line_in(self, box: Outline, below_middle: Int) -> Text {
  y = (box.top + box.bottom) / 2 + below_middle
  if y >= box.bottom { return "" }
  @rows[y][box.left + 1..box.right].map(char => "{char}").join("").trim()
}

fn Trail.name(self) -> Text { "{@from}{@to}" }

fn Screen.trails(self, boxes: [Outline]) -> List<Trail> {
  var trails = List<Trail>()
  for (line, right, down) in lines {
    var traced = Set<(Int, Int)>()
    for (x, y) in @find_all(line) {
      if traced.has((x, y)) or boxes.any(box => box.covers(x, y)) { continue }
      (from, behind) = @follow(boxes, x, y, -right, -down)
      (to, ahead) = @follow(boxes, x, y, right, down)
      trail = Trail { from, to, cells: behind.reversed() + [(x, y)] + ahead }
      traced.extend(trail.cells)
      trails.push(trail)
    }
  }

  trails
}

// Follows a line for as long as it stays the same, or is under a sack. Returns the letter of the
// box that it meets, and the cells on the way there.
fn Screen.follow(
  self,
  boxes: [Outline],
  from_x: Int,
  from_y: Int,
  right: Int,
  down: Int,
) -> (Char, List<(Int, Int)>) {
  var x = from_x, y = from_y, cells = List<(Int, Int)>()
  loop {
    (x, y) = (x + right, y + down)
    if boxes.first_where(box => box.covers(x, y)) is some(box) { return (box.letter, cells) }
    if @at(x, y) != @at(from_x, from_y) and @at(x, y) != sack { panic("a road leads nowhere") }
    cells.push((x, y))
  }
}
