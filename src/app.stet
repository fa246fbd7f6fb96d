// The state of the program. This module knows nothing about the screen.
import ./rules { Road, Village }

pub type App { pub readonly roads: List<Road>, pub readonly sacks: List<Int> }
  claim rules.fits(@roads, @sacks.size)

// For now there's one map: three villages in a row.
pub fn App.new() -> App {
  App { roads: [Road { from: 0, to: 1 }, Road { from: 1, to: 2 }], sacks: [2, 0, -1] }
}

pub fn App.give(edit self, giver: Village) { rules.give(@roads, edit @sacks, giver) }
