// The whole answer for a sheet.

import ./bounds { Position }
import ./cell { Cell }
import ./join { join }
import ./layout { Layout }
import ./table { Table, extract_table }

pub data Reading {
  // In order of where they start: by row, and then by column.
  tables: List<Table>,
  // Every nonempty cell that's in no table, such as a title or a footnote, in the same order.
  leftovers: List<Leftover>,
}

pub data Leftover { at: Position, cell: Cell }

// Returns the same reading, with `offset` added to all of its coordinates.
pub fn Reading.moved(take self, offset: Position) -> Reading {
  var tables = List<Table>()
  for table in take @tables { tables.push(table.moved(offset)) }
  leftovers = @leftovers.map(leftover => Leftover { ..leftover, at: leftover.at.moved(offset) })
  Reading { tables, leftovers }
}

pub fn read_layout(grid: [List<Cell>], layout: Layout) -> Reading {
  tables = join(layout.regions).map(pieces => extract_table(grid, pieces))
  Reading { tables, leftovers: leftovers_of(grid, layout) }
}

fn leftovers_of(grid: [List<Cell>], layout: Layout) -> List<Leftover> {
  var leftovers = List<Leftover>()
  for row, cells in grid {
    for column, cell in cells {
      at = Position { row, column }
      if not cell.is_empty() and not layout.covers(at) { leftovers.push(Leftover { at, cell }) }
    }
  }

  leftovers
}
