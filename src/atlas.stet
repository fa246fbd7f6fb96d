// Lays out villages and roads at random.
//
// Villages stand on a grid, and a road only joins two that are next to each other, straight or
// diagonally. Each square of the grid has one diagonal at most. So no road crosses another or
// passes a third village, which is what lets a terminal show them exactly.
import random { Rng }
import ./rules { Road, Village }

pub data Site { column: Size, row: Size }

// The picture shares out its spare room among the gaps, so there has to be one each way.
pub type GridSide = Size where it >= 2

// `loops` is the number of roads beyond those needed to connect the villages.
pub data Shape { columns: GridSide, rows: GridSide, villages: Size, loops: Size }

// The sites are in reading order, and each road runs from the earlier village to the later.
pub data Layout { columns: GridSide, rows: GridSide, sites: List<Site>, roads: List<Road> }

// Says that the layout can be drawn with no doubt about which villages a road joins.
pub spec fn is_clear(layout: Layout) -> Bool {
  is_on_grid(layout.sites, layout.columns, layout.rows)
    and is_in_reading_order(layout.sites)
    and can_all_be_built(layout.sites, layout.roads)
}

spec fn is_on_grid(sites: [Site], columns: Int, rows: Int) -> Bool {
  every site in sites { site.column < columns and site.row < rows }
}

// This also says that no two villages share a site.
spec fn is_in_reading_order(sites: [Site]) -> Bool {
  every later in 0..sites.size {
    every earlier in 0..later {
      (sites[earlier].row, sites[earlier].column) < (sites[later].row, sites[later].column)
    }
  }
}

// Two roads between neighbors cross or overlap just when they have the same middle.
spec fn can_all_be_built(sites: [Site], roads: [Road]) -> Bool {
  has_no_repeats(roads) and every road in roads {
    joins_neighbors(sites, road)
      and every other in roads { other == road or middle(sites, other) != middle(sites, road) }
  }
}

spec fn has_no_repeats(roads: [Road]) -> Bool {
  every later in 0..roads.size {
    every earlier in 0..later { roads[earlier] != roads[later] }
  }
}

spec fn joins_neighbors(sites: [Site], road: Road) -> Bool {
  road.from < road.to < sites.size
    and -1 <= sites[road.to].column - sites[road.from].column <= 1
    and -1 <= sites[road.to].row - sites[road.from].row <= 1
}

// The middle of a road, in half steps of the grid.
spec fn middle(sites: [Site], road: Road) -> (Int, Int) {
  if road.from >= sites.size or road.to >= sites.size { return (0, 0) }
  (sites[road.from].column + sites[road.to].column, sites[road.from].row + sites[road.to].row)
}

// Tries layouts until one has this shape, so the shape's grid must have room for it.
pub fn random_layout(shape: Shape, edit rng: Rng) -> Layout {
  claim is_clear(result) and result.columns == shape.columns and result.rows == shape.rows
  claim result.sites.size == min(shape.villages, shape.columns * shape.rows)

  loop {
    sites = random_sites(shape, edit rng)
    if not spans_grid(sites, shape) { continue }

    var candidates = possible_roads(sites, edit rng)
    rng.shuffle(edit candidates)
    roads = choose_roads(candidates, shape) else continue
    return Layout { columns: shape.columns, rows: shape.rows, sites, roads }
  }
}

fn random_sites(shape: Shape, edit rng: Rng) -> List<Site> {
  claim is_on_grid(result, shape.columns, shape.rows) and is_in_reading_order(result)
  claim result.size == min(shape.villages, shape.columns * shape.rows)

  grid = List.filled_by(shape.columns * shape.rows, at => {
    Site { column: at % shape.columns, row: at / shape.columns }
  })

  rng.sample(grid, shape.villages).sorted_by(site => (site.row, site.column))
}

// A map that left a row or a column empty would sit off center.
fn spans_grid(sites: [Site], shape: Shape) -> Bool {
  Set.of(sites.map(site => site.column)).size == shape.columns
    and Set.of(sites.map(site => site.row)).size == shape.rows
}

// Returns roads that could all be built together.
fn possible_roads(sites: [Site], edit rng: Rng) -> List<Road> {
  proved require is_in_reading_order(sites)
  claim can_all_be_built(sites, result)

  var roads = List<Road>()

  // Two roads between neighbors cross just when they have the same midpoint.
  var by_midpoint = Map<(Int, Int), List<Road>>()
  for from, here in sites {
    invariant is_filed_by_middle(sites, by_midpoint)

    for to, there in sites {
      if from < to and (here.column - there.column).abs() <= 1 and there.row - here.row <= 1 {
        midpoint = (here.column + there.column, here.row + there.row)
        by_midpoint.get_or_insert(midpoint, []).push(Road { from, to })
      }
    }
  }

  for _, rivals in by_midpoint {
    invariant can_all_be_built(sites, roads)
    invariant every road in roads { not _rest.has(middle(sites, road)) }

    roads.push(rivals[rng.below(rivals.size)])
  }

  roads
}

spec fn is_filed_by_middle(sites: [Site], filed: Map<(Int, Int), List<Road>>) -> Bool {
  every point, roads in filed {
    every road in roads {
      joins_neighbors(sites, road) and middle(sites, road) == point
    }
  }
}

// Takes the first candidates that connect every village and make the shape's loops. Returns none if
// there aren't enough.
fn choose_roads(candidates: [Road], shape: Shape) -> List<Road>? {
  claim if result is some(chosen) {
    (every road in chosen { candidates.has(road) })
      and if has_no_repeats(candidates) { has_no_repeats(chosen) }
  }

  var roads = List<Road>(), loops = 0

  // Villages that are connected so far have the same region.
  var regions: List<Village> = List.filled_by(shape.villages, village => village)
  for at, road in candidates {
    invariant every chosen in roads { candidates[..at].has(chosen) }

    (kept, merged) = (regions[road.from], regions[road.to])
    if kept == merged {
      if loops == shape.loops { continue }
      loops += 1
    }

    for edit region in regions {
      if region == merged { region = kept }
    }

    roads.push(road)
  }

  is_connected = regions.all(region => region == regions[0])
  if is_connected and loops == shape.loops { roads } else { none }
}
