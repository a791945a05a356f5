// Chooses the regions of a sheet.

import ../core/bounds { Orientation }
import ../core/cell { Cell }
import ../core/layout { Layout, Region }
import ../core/pin { Pin }
import ./carve { find_parts }
import ./gaps { bridge_gaps }
import ./score { best_candidate, candidates }
import ./sheet { Sheet }

pub fn search(grid: [List<Cell>], pins: [Pin]) -> Layout {
  sheet = Sheet.new(grid)
  var layout = Layout.new(grid.size)
  for pin in pins { layout.add(pinned_region(sheet, pin)) }

  var parts = find_parts(sheet, layout).map(part => best_candidate(sheet, part))
  for way in Orientation.all { parts = bridge_gaps(sheet, parts, layout, way) }
  for part in parts {
    if part.is_table() { _ = layout.offer(part.region) }
  }

  layout
}

fn pinned_region(sheet: Sheet, pin: Pin) -> Region {
  guess = candidates(sheet, pin.bounds, pin.orientation, pin.heading_depth)[0].region
  Region {
    bounds: pin.bounds,
    orientation: pin.orientation else guess.orientation,
    heading_depth: pin.heading_depth else guess.heading_depth,
    score: guess.score,
    may_join: pin.may_join,
  }
}
