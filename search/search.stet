// Chooses the regions of a sheet.

import ../core/cell { Cell }
import ../core/layout { Layout, Region }
import ../core/pin { Pin }

pub fn search(grid: [List<Cell>], pins: [Pin]) -> Layout {
  var layout = Layout.new(grid.size)
  for pin in pins {
    layout.add(Region {
      bounds: pin.bounds,
      orientation: pin.orientation else :down,
      heading_depth: pin.heading_depth else 1,
      score: 0,
      may_join: pin.may_join,
    })
  }

  layout
}
