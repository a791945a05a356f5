// The whole answer for a sheet.

import ./bounds { Position }
import ./cell { Cell }
import ./layout { Layout }
import ./pin { Pin }
import ./table { Table }

pub data Reading {
  // In order of where they start: by row, and then by column.
  tables: List<Table>,
  // Every nonempty cell that's in no table, such as a title or a footnote, in the same order.
  leftovers: List<Leftover>,
  // Other ways to read parts of the sheet, closest first.
  alternatives: List<Alternative>,
}

pub data Leftover { at: Position, cell: Cell }

pub data Alternative {
  difference: Difference,
  // The positions in `Reading.tables` of those that it would replace.
  replaces: List<Int>,
  // The tables that would take their place. To get the whole reading, add these to your pins.
  pins: List<Pin>,
  // How many points it trails by. It's negative if it scores better, but was ruled out.
  shortfall: Int,
}

pub type Difference =
  | orientation  // The records run the other way.
  | heading      // The heading has more lines, or fewer.
  | edges        // The table takes in a title, or leaves out some outer lines.
  | split        // One table is several.
  | merged       // Two tables are one.
  | extra_table  // Some leftovers are a table.

// Returns the same reading, with `offset` added to all of its coordinates.
pub fn Reading.moved(take self, offset: Position) -> Reading {
  var tables = List<Table>()
  for table in take @tables { tables.push(table.moved(offset)) }
  leftovers = @leftovers.map(leftover => Leftover { ..leftover, at: leftover.at.moved(offset) })
  alternatives =
    @alternatives.map(each => Alternative { ..each, pins: each.pins.map(pin => pin.moved(offset)) })
  Reading { tables, leftovers, alternatives }
}

pub fn leftovers_of(grid: [List<Cell>], layout: Layout) -> List<Leftover> {
  var leftovers = List<Leftover>()
  for row, cells in grid {
    for column, cell in cells {
      at = Position { row, column }
      if not cell.is_empty() and not layout.covers(at) { leftovers.push(Leftover { at, cell }) }
    }
  }

  leftovers
}
