const sparse = Shape { columns: 3, rows: 2, villages: 4, loops: 0 }
const dense = Shape { columns: 5, rows: 3, villages: 12, loops: 8 }

fn layout_for(shape: Shape, seed: u32) -> Layout {
  var rng = random.new(seed)
  random_layout(shape, edit rng)
}

test "a layout has the villages and loops asked for, and all are connected" (seed: u32) {
  shape = each(sparse, dense)
  layout = layout_for(shape, seed)
  expect Set.of(layout.sites).size == shape.villages
  expect Set.of(layout.roads).size == shape.villages - 1 + shape.loops

  var reached = Set<Village>()
  reached.add(0)
  for _ in layout.sites {
    for road in layout.roads {
      if reached.has(road.from) or reached.has(road.to) { reached.extend([road.from, road.to]) }
    }
  }

  expect reached.size == shape.villages
}

test "roads only join neighbors, and never cross" (seed: u32) {
  layout = layout_for(each(sparse, dense), seed)
  ends = layout.roads.map(road => (layout.sites[road.from], layout.sites[road.to]))
  for (from, to) in ends {
    expect max((from.column - to.column).abs(), (from.row - to.row).abs()) == 1
    if from.column != to.column and from.row != to.row {
      expect not ends.has((Site { ..from, column: to.column }, Site { ..to, column: from.column }))
    }
  }
}
