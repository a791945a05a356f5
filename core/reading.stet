// The whole answer for a sheet.

import ./bounds { Position }
import ./cell { Cell }
import ./fragment { fragments_at, fragments_of }
import ./grid { has_value, is_padded, value_at }
import ./join { are_all_different, could_be_table, join }
import ./label { labels_match }
import ./layout { Layout, regions_at }
import ./pin { Pin, pins_move_to }
import ./table { Table, extract_table, table_moves }

pub data Reading {
  // In order of where they start: by row, and then by column. A table starts at its highest piece.
  tables: List<Table>,
  // Every nonempty cell that's in no table, such as a title or a footnote, in the same order.
  leftovers: List<Leftover>,
  // Other ways to read parts of the sheet, closest first.
  alternatives: List<Alternative>,
}

pub data Leftover { at: Position, cell: Cell }

pub data Alternative {
  difference: Difference,
  // The positions in `Reading.tables` of those that it would replace.
  replaces: List<Int>,
  // The tables that would take their place. To get the whole reading, add these to your pins as
  // they are. No other table changes.
  pins: List<Pin>,
  // How many points it trails by. It's negative if it scores better, but was ruled out.
  shortfall: Int,
}

pub type Difference =
  | orientation  // The records run the other way.
  | heading      // The heading has more lines, or fewer.
  | edges        // The table takes in a title, or leaves out some outer lines.
  | split        // One table is several.
  | merged       // Two tables are one.
  | extra_table  // Some leftovers are a table.

pub spec fn pieces_at(tables: [Table], at: Position) -> Int {
  tables.sum(table => table.pieces_at(at))
}

pub spec fn leftovers_at(leftovers: [Leftover], at: Position) -> Int {
  leftovers.count(leftover => leftover.at == at)
}

// No cell is in two pieces. A nonempty cell that's in none is listed once as a leftover, and no
// other cell is listed.
pub spec fn Reading.accounts_for(self, grid: [List<Cell>], at: Position) -> Bool {
  pieces = pieces_at(@tables, at)
  is_left_over = pieces == 0 and has_value(grid, at)
  pieces <= 1 and leftovers_at(@leftovers, at) == if is_left_over { 1 } else { 0 }
}

// Each cell that it gives is the grid's own, and no table leaves out one that's inside its bounds.
pub spec fn Reading.is_read_from(self, grid: [List<Cell>]) -> Bool {
  (every table in @tables { table.is_read_from(grid) }) and are_own_cells(@leftovers, grid)
}

spec fn are_own_cells(leftovers: [Leftover], grid: [List<Cell>]) -> Bool {
  every each in leftovers {
    has_value(grid, each.at) and identical(each.cell, value_at(grid, each.at.row, each.at.column))
  }
}

// Pieces are in one table only if they have the same heading. If two tables have, a pin says so.
pub spec fn Reading.joins_repeats(self, grid: [List<Cell>], pins: [Pin]) -> Bool {
  (every table in @tables { table.has_one_heading(grid) }) and every second in 0..@tables.size {
    every first in 0..second {
      not @tables[second].repeats_heading_of(@tables[first])
        or @tables[first].is_pinned_apart(pins)
        or @tables[second].is_pinned_apart(pins)
    }
  }
}

pub spec fn Reading.is_in_order(self) -> Bool {
  are_in_order(@leftovers) and every second in 0..@tables.size {
    every first in 0..second { @tables[first].starts_by(@tables[second]) }
  }
}

spec fn are_in_order(leftovers: [Leftover]) -> Bool {
  every second in 0..leftovers.size {
    every first in 0..second { leftovers[first].at.precedes(leftovers[second].at) }
  }
}

pub spec fn Reading.honors(self, pin: Pin) -> Bool {
  any table in @tables { table.honors(pin) }
}

pub spec fn Reading.moves_to(self, other: Reading, offset: Position) -> Bool {
  other.tables.size == @tables.size
    and other.leftovers.size == @leftovers.size
    and other.alternatives.size == @alternatives.size
    and (every at, table in @tables { table.moves_to(other.tables[at], offset) })
    and (every at, each in @leftovers { each.moves_to(other.leftovers[at], offset) })
    and (every at, each in @alternatives { each.moves_to(other.alternatives[at], offset) })
}

spec fn Leftover.moves_to(self, other: Leftover, offset: Position) -> Bool {
  @at.moves_to(other.at, offset) and identical(other.cell, @cell)
}

spec fn Alternative.moves_to(self, other: Alternative, offset: Position) -> Bool {
  other == Alternative { ..self, pins: other.pins } and pins_move_to(@pins, other.pins, offset)
}

pub proof fn reading_moves(
  reading: Reading,
  moved: Reading,
  grid: [List<Cell>],
  padded: [List<Cell>],
  pins: [Pin],
  moved_pins: [Pin],
  offset: Position,
) {
  require pins_move_to(pins, moved_pins, offset), reading.joins_repeats(grid, pins)
  require is_padded(padded, grid, offset),
    reading.moves_to(moved, offset),
    reading.is_read_from(grid)
  claim moved.is_read_from(padded) and moved.joins_repeats(padded, moved_pins)

  prove every at, table in moved.tables {
    table.is_read_from(padded) and table.has_one_heading(padded)
  } by {
    table_moves(reading.tables[at], table, grid, padded, offset)
  }
}

// Returns the same reading, with `offset` added to all of its coordinates.
pub fn Reading.moved(self, offset: Position) -> Reading {
  claim @moves_to(result, offset)
  claim if @is_in_order() { result.is_in_order() }
  claim every pin: Pin, later: Pin {
    if @honors(pin) and pin.moves_to(later, offset) { result.honors(later) }
  }

  claim every at: Position {
    if at.is_in_sheet() and offset.is_in_sheet() {
      pieces_at(result.tables, at) == pieces_at(@tables, at.before(offset))
        and leftovers_at(result.leftovers, at) == leftovers_at(@leftovers, at.before(offset))
    }
  }

  tables = @tables.map(table => table.moved(offset))
  leftovers = @leftovers.map(leftover => Leftover { ..leftover, at: leftover.at.moved(offset) })
  alternatives =
    @alternatives.map(each => Alternative { ..each, pins: each.pins.map(pin => pin.moved(offset)) })
  Reading { tables, leftovers, alternatives }
}

// Returns the tables and the leftovers, with no alternatives yet.
pub fn read_layout(grid: [List<Cell>], layout: Layout) -> Reading {
  claim every at: Position { result.accounts_for(grid, at) }
  claim result.is_read_from(grid)
  claim every pins: List<Pin> {
    if layout.is_only_parted_by(pins) { result.joins_repeats(grid, pins) }
  }

  claim result.is_in_order()
  claim every pin: Pin {
    every region in layout.regions {
      if region.follows(pin) { result.honors(pin) }
    }
  }

  fragments = fragments_of(grid, layout.regions)
  groups = join(fragments)
  tables = groups.map(group => extract_table(grid, group))
  prove every at: Position {
    pieces_at(tables, at) == groups.sum(group => fragments_at(group, at))
  }

  prove every second in 0..tables.size {
    every first in 0..second { tables[first].starts_by(tables[second]) }
  }

  // Tables with the same heading had the same labels, so `join` was told to keep one apart.
  prove every second in 0..tables.size, first in 0..second {
    if tables[second].repeats_heading_of(tables[first]) {
      not groups[first][0].may_join or not groups[second][0].may_join
    }
  } by {
    labels_match(
      groups[second][0].heading.labels,
      tables[second].heading,
      groups[first][0].heading.labels,
      tables[first].heading,
    )
  }

  Reading { tables, leftovers: leftovers_of(grid, layout), alternatives: [] }
}

fn leftovers_of(grid: [List<Cell>], layout: Layout) -> List<Leftover> {
  claim lists_all_before(result, grid, layout, grid.size, 0)
  claim are_own_cells(result, grid) and are_in_order(result)

  var leftovers = List<Leftover>()
  for row, cells in grid {
    for column, cell in cells {
      invariant lists_all_before(leftovers, grid, layout, row, column)
      invariant are_own_cells(leftovers, grid) and are_in_order(leftovers)

      at = Position { row, column }
      if not cell.is_empty() and not layout.covers(at) { leftovers.push(Leftover { at, cell }) }
    }
  }

  leftovers
}

spec fn lists_all_before(
  leftovers: [Leftover],
  grid: [List<Cell>],
  layout: Layout,
  row: Int,
  column: Int,
) -> Bool {
  every at: Position {
    is_passed = at.row < row or (at.row == row and at.column < column)
    is_listed = is_passed and has_value(grid, at) and regions_at(layout.regions, at) == 0
    leftovers_at(leftovers, at) == if is_listed { 1 } else { 0 }
  }
}
