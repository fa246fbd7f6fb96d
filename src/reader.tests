// Reads a map back from the text on a screen, as a player would. It calls none of the program.

pub data Seen {
  // What each village's box says, by its letter.
  stocks: Map<Char, Text>,
  // Each road as two letters, such as "AC", in sorted order.
  roads: List<Text>,
}

data Outline { left: Int, top: Int, right: Int, bottom: Int, letter: Char, stock: Text }

type Screen { rows: List<List<Char>> }

const lines = [('─', 1, 0), ('│', 0, 1), ('\u{2572}', 1, 1), ('\u{2571}', -1, 1)]

// Panics at any piece of a line that doesn't run straight from one box to another.
pub fn read_map(text: Str) -> Seen {
  screen = Screen { rows: text.lines().map(line => line.char_list()) }
  var boxes = List<Outline>(), roads = Set<Text>()
  for y, row in screen.rows {
    for x, char in row {
      if char == '╭' { boxes.push(screen.outline(x, y)) }
    }
  }

  for y, row in screen.rows {
    for x, char in row {
      if boxes.any(box => box.covers(x, y)) { continue }
      (_, right, down) = lines.first_where(line => line.0 == char) else continue
      back = screen.follow(boxes, x, y, -right, -down)
      ahead = screen.follow(boxes, x, y, right, down)
      roads.add("{back}{ahead}")
    }
  }

  Seen { stocks: Map.of(boxes, box => (box.letter, box.stock)), roads: roads.keys().sorted() }
}

fn Screen.at(self, x: Int, y: Int) -> Char { @rows.get(y)?.get(x) else ' ' }

fn Outline.covers(self, x: Int, y: Int) -> Bool { @left <= x <= @right and @top <= y <= @bottom }

fn Screen.outline(self, left: Int, top: Int) -> Outline {
  right = left + (@rows[top][left..].find('╮') else panic("a box has no right side"))
  height = @rows[top..].find_where(row => row.get(left) == '╰') else panic("a box has no bottom")
  if @at(right, top + height) != '╯' { panic("a box isn't closed") }

  contents = @rows[top..top + height].flat_map(row => copy row[left..right])
  letter = contents.first_where(char => char is 'A'..='Z') else panic("a box has no letter")
  stock = @rows[top + height / 2][left + 1..right].map(char => "{char}").join("")
  Outline { left, top, right, bottom: top + height, letter, stock: stock.trim() }
}

// Follows a line for as long as it stays the same, and returns the letter of the box that it meets.
fn Screen.follow(self, boxes: [Outline], from_x: Int, from_y: Int, right: Int, down: Int) -> Char {
  var x = from_x, y = from_y
  loop {
    if boxes.first_where(box => box.covers(x, y)) is some(box) { return box.letter }
    if @at(x, y) != @at(from_x, from_y) { panic("a road leads nowhere") }
    (x, y) = (x + right, y + down)
  }
}
