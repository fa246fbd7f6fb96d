// Maps that are small enough to check by trying every sequence of moves.
import ./rules { Road, Village }

type SmallVillage = Int where 0 <= it < 5

// The roads may repeat, loop back to one village, or leave villages cut off. Each test chooses its
// own range for a `Stock`.
pub data SmallMap<Stock> { pairs: List<(SmallVillage, SmallVillage)>, stocks: [Stock; 5] }

pub fn SmallMap.roads(self) -> List<Road> {
  @pairs.first_items(8).map(((from, to)) => Road { from, to })
}

pub fn roads_of(pairs: [(Village, Village)]) -> List<Road> {
  pairs.map(((from, to)) => Road { from, to })
}
