// Lays out villages and roads at random.
//
// Villages stand on a grid, and a road only joins two that are next to each other, straight or
// diagonally. Each square of the grid has one diagonal at most. So no road crosses another or
// passes a third village, which is what lets a terminal show them exactly.
import random { Rng }
import ./rules { Road, Village }

pub data Site { column: Size, row: Size }

// `loops` is the number of roads beyond those needed to connect the villages.
pub data Shape { columns: Size, rows: Size, villages: Size, loops: Size }

// The sites are in reading order, and each road runs from the earlier village to the later.
pub data Layout { columns: Size, rows: Size, sites: List<Site>, roads: List<Road> }

// Tries layouts until one has this shape, so the shape's grid must have room for it.
pub fn random_layout(shape: Shape, edit rng: Rng) -> Layout {
  loop {
    sites = random_sites(shape, edit rng)
    if not spans_grid(sites, shape) { continue }

    var candidates = possible_roads(sites, edit rng)
    rng.shuffle(edit candidates)
    roads = choose_roads(candidates, shape) else continue
    return Layout { columns: shape.columns, rows: shape.rows, sites, roads }
  }
}

fn random_sites(shape: Shape, edit rng: Rng) -> List<Site> {
  grid = List.filled_by(shape.columns * shape.rows, at => {
    Site { column: at % shape.columns, row: at / shape.columns }
  })

  rng.sample(grid, shape.villages).sorted_by(site => (site.row, site.column))
}

// A map that left a row or a column empty would sit off center.
fn spans_grid(sites: [Site], shape: Shape) -> Bool {
  Set.of(sites.map(site => site.column)).size == shape.columns
    and Set.of(sites.map(site => site.row)).size == shape.rows
}

// Returns roads that could all be built together.
fn possible_roads(sites: [Site], edit rng: Rng) -> List<Road> {
  var roads = List<Road>()

  // Two roads between neighbors cross just when they have the same midpoint.
  var by_midpoint = Map<(Int, Int), List<Road>>()
  for from, here in sites {
    for to, there in sites {
      if from < to and (here.column - there.column).abs() <= 1 and there.row - here.row <= 1 {
        midpoint = (here.column + there.column, here.row + there.row)
        by_midpoint.get_or_insert(midpoint, []).push(Road { from, to })
      }
    }
  }

  for _, rivals in by_midpoint { roads.push(rivals[rng.below(rivals.size)]) }
  roads
}

// Takes the first candidates that connect every village and make the shape's loops. Returns none if
// there aren't enough.
fn choose_roads(candidates: [Road], shape: Shape) -> List<Road>? {
  var roads = List<Road>(), loops = 0

  // Villages that are connected so far have the same region.
  var regions: List<Village> = List.filled_by(shape.villages, village => village)
  for road in candidates {
    (kept, merged) = (regions[road.from], regions[road.to])
    if kept == merged {
      if loops == shape.loops { continue }
      loops += 1
    }

    for edit region in regions {
      if region == merged { region = kept }
    }

    roads.push(road)
  }

  is_connected = regions.all(region => region == regions[0])
  if is_connected and loops == shape.loops { roads } else { none }
}
