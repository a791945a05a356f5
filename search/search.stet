// Chooses the regions of a sheet.

import ../core/bounds { Orientation }
import ../core/cell { Cell }
import ../core/layout { Layout, Region }
import ../core/pin { Pin }
import ./carve { find_parts }
import ./gaps { bridge_gaps }
import ./repeats { Repeats }
import ./score { Candidate, best_candidate, candidates }
import ./sheet { Sheet }

pub fn search(grid: [List<Cell>], pins: [Pin]) -> Layout {
  sheet = Sheet.new(grid)

  // Each region is read by itself first, to learn which headings repeat.
  pinned = place_pins(sheet, pins, Repeats.new([]))
  parts = unpinned_parts(sheet, pinned)
  tables = parts.filter(part => part.is_table()).map(part => part.region)
  repeats = Repeats.new(pinned.regions + tables)

  var layout = place_pins(sheet, pins, repeats)
  for table in tables {
    _ = layout.offer(repeats.credit(candidates(sheet, table.bounds))[0].region)
  }

  layout
}

fn unpinned_parts(sheet: Sheet, pinned: Layout) -> List<Candidate> {
  var parts = find_parts(sheet, pinned).map(part => best_candidate(sheet, part))
  for way in Orientation.all { parts = bridge_gaps(sheet, parts, pinned, way) }
  parts
}

fn place_pins(sheet: Sheet, pins: [Pin], repeats: Repeats) -> Layout {
  var layout = Layout.new(sheet.bounds().bottom)
  for pin in pins {
    readings = repeats.credit(candidates(sheet, pin.bounds, pin.orientation, pin.heading_depth))
    layout.add(pinned_region(pin, readings[0].region))
  }

  layout
}

// Whatever the pin says is taken from the pin itself, so that no slip in scoring can change it.
fn pinned_region(pin: Pin, guess: Region) -> Region {
  Region {
    ..guess,
    bounds: pin.bounds,
    orientation: pin.orientation else guess.orientation,
    heading_depth: pin.heading_depth else guess.heading_depth,
    may_join: pin.may_join,
  }
}
