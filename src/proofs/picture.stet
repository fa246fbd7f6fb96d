// Why no terminal, of whatever size, leaves any doubt about which villages a road joins. These
// claims are about where things go. What's drawn there is left to the tests.
part of picture

spec fn is_sound(placement: Placement) -> Bool {
  (placement.box == small_box or placement.box == large_box) and placement.gap >= 2
}

spec fn is_within(placement: Placement, layout: Layout, frame: Frame) -> Bool {
  Placement { origin, box, gap } = placement
  origin.x >= 0
    and origin.x + layout.columns * (box.width + gap) - gap <= frame.columns
    and origin.y >= 0
    and origin.y + layout.rows * (box.height + gap) - gap <= frame.rows
}

spec fn covers(corner: Cell, box: BoxSize, cell: Cell) -> Bool {
  corner.x <= cell.x < corner.x + box.width and corner.y <= cell.y < corner.y + box.height
}

// Every village's box is wholly on the screen, and clear of the others.
pub proof fn boxes_are_in_plain_sight(
  layout: Layout,
  frame: Frame,
  one: Village,
  other: Village,
  cell: Cell,
) {
  require atlas.is_clear(layout) and one < layout.sites.size and other < layout.sites.size
  claim if place(layout, frame) is some(placement)
      and covers(placement.corner(layout.sites[one]), placement.box, cell) {
    0 <= cell.x < frame.columns
      and 0 <= cell.y < frame.rows
      and covers(placement.corner(layout.sites[other]), placement.box, cell) == (other == one)
  }
}

// A road starts on one of its villages and ends on the other, and touches no box on the way.
pub proof fn a_road_touches_just_its_villages(
  layout: Layout,
  frame: Frame,
  road: Road,
  step: Int,
  village: Village,
) {
  require atlas.is_clear(layout) and layout.roads.has(road) and village < layout.sites.size
  claim if place(layout, frame) is some(placement) {
    route = placement.route(layout, road)
    route.length >= 2
      and if 0 <= step <= route.length + 1 {
        covers(placement.corner(layout.sites[village]), placement.box, route.cell(step))
          == ((step == 0 and village == road.from)
            or (step == route.length + 1 and village == road.to))
      }
  }

  if place(layout, frame) is some(placement) {
    (from, to, site) = (layout.sites[road.from], layout.sites[road.to], layout.sites[village])
    meets_box(placement.box.width, placement.gap, from.column, to.column, step, site.column)
    meets_box(placement.box.height, placement.gap, from.row, to.row, step, site.row)
  }
}

// No two roads share a cell between their boxes. Two diagonals could still cross without sharing
// one, and it's `atlas.is_clear` that rules that out.
pub proof fn roads_share_no_cell(
  layout: Layout,
  frame: Frame,
  one: Road,
  other: Road,
  step: Int,
  other_step: Int,
) {
  require atlas.is_clear(layout)
    and layout.roads.has(one)
    and layout.roads.has(other)
    and one != other
  claim if place(layout, frame) is some(placement) {
    (route, other_route) = (placement.route(layout, one), placement.route(layout, other))
    if 1 <= step <= route.length and 1 <= other_step <= other_route.length {
      route.cell(step) != other_route.cell(other_step)
    }
  }

  if place(layout, frame) is some(placement) {
    (a, b) = (layout.sites[one.from], layout.sites[one.to])
    (c, d) = (layout.sites[other.from], layout.sites[other.to])
    meets_road(
      placement.box.width, placement.gap, a.column, b.column, step, c.column, d.column, other_step,
    )
    meets_road(placement.box.height, placement.gap, a.row, b.row, step, c.row, d.row, other_step)
  }
}

// The rest looks along one axis at a time, where boxes of `size` cells alternate with gaps. This is
// where a step falls, on a road from the box at `from` to the one at `to`.
spec fn offset(size: Int, gap: Int, from: Int, to: Int, step: Int) -> Int {
  from * (size + gap) + (to - from + 1) * (size / 2) + step * (to - from)
}

spec fn is_axis(size: Int, gap: Int) -> Bool { size >= 3 and size % 2 == 1 and gap >= 2 }

proof fn meets_box(size: Int, gap: Int, from: Int, to: Int, step: Int, box: Int) {
  require is_axis(size, gap) and -1 <= to - from <= 1
  claim if 0 <= step <= gap + 1 {
    (0 <= offset(size, gap, from, to, step) - box * (size + gap) < size)
      == ((box == from and (step == 0 or to == from)) or (box == to and step == gap + 1))
  }
}

proof fn meets_road(
  size: Int,
  gap: Int,
  from: Int,
  to: Int,
  step: Int,
  other_from: Int,
  other_to: Int,
  other_step: Int,
) {
  require is_axis(size, gap) and -1 <= to - from <= 1 and -1 <= other_to - other_from <= 1
  claim if 1 <= step <= gap and 1 <= other_step <= gap and from + to != other_from + other_to {
    offset(size, gap, from, to, step) != offset(size, gap, other_from, other_to, other_step)
  }
}
