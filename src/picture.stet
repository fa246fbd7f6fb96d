// Draws the map: a box for each village, and one straight line for each road.
import extra/tui { Color, Frame, Style }
import ./atlas { Layout, Site }
import ./rules { Road, Village }

part proofs/picture

// A village to pick out, along with its roads. With `traveled`, a sack is drawn that far along
// each.
pub data Spotlight { village: Village, color: Color, traveled: Percent? = none }

pub type Percent = Int where 0 <= it < 100

data Cell { x: Int, y: Int }

// Both are odd, so that a road can meet the middle of a side.
data BoxSize { width: Int, height: Int }

const small_box = BoxSize { width: 11, height: 3 }
const large_box = BoxSize { width: 15, height: 5 }
const shortest_road = 2
const shortest_road_between_large_boxes = 5

// Where the grid lies in a frame. `gap` is the same across as down, since a terminal's diagonal
// lines only join up if they move one column for each row.
data Placement { origin: Cell, box: BoxSize, gap: Int }

// The columns and rows that a frame needs for the whole map.
pub fn smallest_size(layout: Layout) -> (Int, Int) { extent(layout, small_box, shortest_road) }

// Draws the map as large as it will go. Returns false, and draws nothing, if it doesn't all fit.
pub fn draw(edit frame: Frame, layout: Layout, sacks: [Int], spotlight: Spotlight?) -> Bool {
  proved require atlas.is_clear(layout) and layout.sites.size == sacks.size

  placement = place(layout, frame) else return false
  for village, site in layout.sites {
    border = if spotlight is some(lit) and lit.village == village {
      Style { color: lit.color, bold: true }
    } else {
      Style { color: if sacks[village] < 0 { :red } else { :usual } }
    }

    draw_village(edit frame, placement.corner(site), placement.box, village, sacks[village], border)
  }

  for road in layout.roads {
    route = placement.route(layout, road)
    if spotlight is some(lit) and road.other_end(lit.village) is not none {
      draw_lit_road(edit frame, route, lit, is_outbound: road.from == lit.village)
    } else {
      draw_road(edit frame, route, Style {})
    }
  }

  true
}

// The letter on a village's box, which is also its key.
pub fn letter(village: Village) -> Char { Char(u8('A' + village)) }

fn extent(layout: Layout, box: BoxSize, gap: Int) -> (Int, Int) {
  (layout.columns * (box.width + gap) - gap, layout.rows * (box.height + gap) - gap)
}

fn place(layout: Layout, frame: Frame) -> Placement? {
  claim (result is not none)
    == (frame.columns >= smallest_size(layout).0 and frame.rows >= smallest_size(layout).1)
  claim if result is some(placement) { is_sound(placement) and is_within(placement, layout, frame) }

  place_boxes(layout, frame, large_box, shortest_road_between_large_boxes)
    else place_boxes(layout, frame, small_box, shortest_road)
}

fn place_boxes(layout: Layout, frame: Frame, box: BoxSize, min_gap: Int) -> Placement? {
  gap = min(
    (frame.columns - layout.columns * box.width) / (layout.columns - 1),
    (frame.rows - layout.rows * box.height) / (layout.rows - 1),
  )
  if gap < min_gap { return none }

  (width, height) = extent(layout, box, gap)
  origin = Cell { x: (frame.columns - width) / 2, y: (frame.rows - height) / 2 }
  Placement { origin, box, gap }
}

// The top left corner of the box at this site.
fn Placement.corner(self, site: Site) -> Cell {
  Cell {
    x: @origin.x + site.column * (@box.width + @gap),
    y: @origin.y + site.row * (@box.height + @gap),
  }
}

// The line that a road takes. Step 0 is on one village's border, and step `length + 1` on the
// other's.
data Route { start: Cell, right: Int, down: Int, length: Int }

fn Placement.route(self, layout: Layout, road: Road) -> Route {
  (from, to) = (layout.sites[road.from], layout.sites[road.to])
  (right, down) = (to.column - from.column, to.row - from.row)
  corner = @corner(from)
  start = Cell {
    x: corner.x + (right + 1) * (@box.width / 2),
    y: corner.y + (down + 1) * (@box.height / 2),
  }

  Route { start, right, down, length: @gap }
}

fn Route.cell(self, step: Int) -> Cell {
  Cell { x: @start.x + step * @right, y: @start.y + step * @down }
}

// These are the box-drawing diagonals, which join up from cell to cell where \ and / don't.
const falling_line = "\u{2572}"
const rising_line = "\u{2571}"

// What's drawn where a road starts, along it, and where it ends.
table road_glyphs(right: Int, down: Int) -> (Str, Str, Str) {
  1  | 0 => ("├", "─", "┤")
  0  | 1 => ("┬", "│", "┴")
  1  | 1 => ("╯", falling_line, "╭")
  -1 | 1 => ("╰", rising_line, "╮")
  _  | _ => panic("a road runs to a later village that's next to its first")
}

fn draw_road(edit frame: Frame, route: Route, style: Style) {
  (first, line, last) = road_glyphs(route.right, route.down)
  for step in 0..=route.length + 1 {
    glyph = if step == 0 { first } else if step <= route.length { line } else { last }
    cell = route.cell(step)
    frame.put(cell.x, cell.y, glyph, style)
  }
}

fn draw_lit_road(edit frame: Frame, route: Route, lit: Spotlight, is_outbound: Bool) {
  style = Style { color: lit.color, bold: true }
  draw_road(edit frame, route, style)

  traveled = lit.traveled else return
  passed = route.length * traveled / 100
  sack = route.cell(if is_outbound { 1 + passed } else { route.length - passed })
  frame.put(sack.x, sack.y, "●", style)
}

fn draw_village(
  edit frame: Frame,
  at: Cell,
  box: BoxSize,
  village: Village,
  held: Int,
  border: Style,
) {
  inside = box.width - 2
  frame.put(at.x, at.y, "╭{"─".repeat(inside)}╮", border)
  for row in 1..box.height - 1 {
    frame.put(at.x, at.y + row, "│{" ".repeat(inside)}│", border)
  }

  frame.put(at.x, at.y + box.height - 1, "╰{"─".repeat(inside)}╯", border)

  middle = Cell { x: at.x + box.width / 2, y: at.y + box.height / 2 }
  ink = Style {
    color: if held < 0 { :red } else if held > 0 { :green } else { :usual },
    bold: true,
  }

  put_centered(edit frame, middle.x, middle.y, stock_in_words(held, inside), ink)

  keycap = " {letter(village)} "
  keycap_style = Style { color: border.color, bold: true, reverse: true }
  if box == large_box {
    put_centered(edit frame, middle.x, middle.y - 1, keycap, keycap_style)
    put_centered(edit frame, middle.x, middle.y + 1, stock_in_sacks(held, inside), ink)
  } else {
    frame.put(at.x + 1, at.y, keycap, keycap_style)
  }
}

fn put_centered(edit frame: Frame, x: Int, y: Int, text: Str, style: Style) {
  frame.put(x - text.char_count() / 2, y, text, style)
}

// A number is never cut short. If the words don't fit beside it, they go.
fn stock_in_words(held: Int, room: Int) -> Text {
  words = if held < 0 { "short {-held}" } else { "has {held}" }
  if words.size <= room { words } else { "{held}" }
}

// A dot for each sack or a ring for each that's missing, or nothing if there are too many to draw.
fn stock_in_sacks(held: Int, room: Int) -> Text {
  if 2 * held.abs() - 1 > room { return "" }
  (if held < 0 { "○ " } else { "● " }).repeat(held.abs()).trim_end()
}
