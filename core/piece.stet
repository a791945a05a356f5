// A piece of a table, and how its cells are copied out of the grid.

import ./bounds { Bounds, Orientation, Position }
import ./cell { Cell }
import ./grid { cell_at, is_padded, value_at }
import ./layout { Region }
import ./pin { Pin }

// One rectangle of a table. Its lines are the sheet's rows and its fields are the sheet's columns,
// or the reverse if the table runs across. Rows and columns that are wholly blank aren't listed.
pub data Piece {
  bounds: Bounds,
  heading_lines: List<Int>,
  record_lines: List<Int>,
  fields: List<Int>,
  // How much it looks like a table, from 0 to 100.
  score: Int,
}

// It lists just the lines and fields that hold something inside its bounds, in order.
pub spec fn Piece.is_listed_from(self, grid: [List<Cell>], orientation: Orientation) -> Bool {
  opaque

  lines = @heading_lines + @record_lines
  match orientation {
    :down => are_filled(grid, @bounds, lines, @fields)
    :across => are_filled(grid, @bounds, @fields, lines)
  }
}

spec fn are_filled(grid: [List<Cell>], bounds: Bounds, rows: [Int], columns: [Int]) -> Bool {
  ascends_within(rows, bounds.top, bounds.bottom)
    and ascends_within(columns, bounds.left, bounds.right)
    and (every row in rows {
      any column in columns { value_at(grid, row, column) is not :empty }
    })
    and (every column in columns {
      any row in rows { value_at(grid, row, column) is not :empty }
    })
    and every row in bounds.top..bounds.bottom {
      every column in bounds.left..bounds.right {
        value_at(grid, row, column) is :empty or (rows.has(row) and columns.has(column))
      }
    }
}

spec fn ascends_within(places: [Int], start: Int, end: Int) -> Bool {
  (every place in places { start <= place < end }) and every second in 0..places.size {
    every first in 0..second { places[first] < places[second] }
  }
}

pub spec fn value_in(grid: [List<Cell>], orientation: Orientation, line: Int, field: Int) -> Cell {
  if orientation is :down { value_at(grid, line, field) } else { value_at(grid, field, line) }
}

// `cells` has the grid's own cell for each of the fields of one line.
pub spec fn is_line_of(
  cells: [Cell],
  grid: [List<Cell>],
  orientation: Orientation,
  line: Int,
  fields: [Int],
) -> Bool {
  cells.size == fields.size and every at, field in fields {
    identical(cells[at], value_in(grid, orientation, line, field))
  }
}

pub spec fn are_lines_of(
  cells: [List<Cell>],
  grid: [List<Cell>],
  orientation: Orientation,
  lines: [Int],
  fields: [Int],
) -> Bool {
  cells.size == lines.size
    and every at, line in lines { is_line_of(cells[at], grid, orientation, line, fields) }
}

pub spec fn Piece.honors(self, pin: Pin) -> Bool {
  lines = @heading_lines.size + @record_lines.size
  @bounds == pin.bounds
    and if pin.heading_depth is some(depth) {
      @heading_lines.size == min(depth, lines)
    } else {
      true
    }
}

pub spec fn Piece.moves_to(self, other: Piece, offset: Position, orientation: Orientation) -> Bool {
  along = if orientation is :down { offset.row } else { offset.column }
  aside = if orientation is :down { offset.column } else { offset.row }
  @bounds.moves_to(other.bounds, offset)
    and is_shift(@heading_lines, other.heading_lines, along)
    and is_shift(@record_lines, other.record_lines, along)
    and is_shift(@fields, other.fields, aside)
    and other.score == @score
}

spec fn is_shift(before: [Int], after: [Int], distance: Int) -> Bool {
  after.size == before.size and every at, place in before { after[at] == place + distance }
}

pub proof fn piece_moves(
  piece: Piece,
  moved: Piece,
  orientation: Orientation,
  grid: [List<Cell>],
  padded: [List<Cell>],
  offset: Position,
) {
  require is_padded(padded, grid, offset), piece.moves_to(moved, offset, orientation)
  require piece.is_listed_from(grid, orientation)
  claim moved.is_listed_from(padded, orientation)
}

pub fn Piece.moved(self, offset: Position, orientation: Orientation) -> Piece {
  (line_offset, field_offset) = match orientation {
    :down => (offset.row, offset.column)
    :across => (offset.column, offset.row)
  }

  Piece {
    bounds: @bounds.moved(offset),
    heading_lines: @heading_lines.map(line => line + line_offset),
    record_lines: @record_lines.map(line => line + line_offset),
    fields: @fields.map(field => field + field_offset),
    score: @score,
  }
}

pub fn piece_of(grid: [List<Cell>], region: Region) -> Piece {
  claim result.is_listed_from(grid, region.orientation)

  (rows, columns) = filled_lines(grid, region.bounds)
  (lines, fields) = if region.orientation is :down { (rows, columns) } else { (columns, rows) }
  depth = min(region.heading_depth, lines.size)  // A pin may ask for more lines than it has.
  Piece {
    bounds: region.bounds,
    heading_lines: lines[..depth],
    record_lines: lines[depth..],
    fields,
    score: region.score,
  }
}

// Returns the rows and the columns that hold something inside `bounds`.
fn filled_lines(grid: [List<Cell>], bounds: Bounds) -> (List<Int>, List<Int>) {
  claim are_filled(grid, bounds, result.0, result.1)

  var rows = List<Int>(), columns = Set<Int>()
  for row in max(bounds.top, 0)..min(bounds.bottom, grid.size) {
    invariant ascends_within(rows, bounds.top, row)
    invariant are_filled_before(grid, bounds, rows, columns, row, bounds.left)

    for column in max(bounds.left, 0)..min(bounds.right, grid[row].size) {
      invariant ascends_within(rows, bounds.top, row + 1)
      invariant are_filled_before(grid, bounds, rows, columns, row, column)

      if grid[row][column].is_empty() { continue }
      if rows.last() != row { rows.push(row) }
      columns.add(column)
    }
  }

  (rows, columns.keys().sorted())
}

spec fn are_filled_before(
  grid: [List<Cell>],
  bounds: Bounds,
  rows: [Int],
  columns: Set<Int>,
  end_row: Int,
  end_column: Int,
) -> Bool {
  (every row in rows {
    any column: Int {
      columns.has(column) and value_at(grid, row, column) is not :empty
    }
  })
    and (every column in columns {
      bounds.left <= column < bounds.right
        and any row in rows { value_at(grid, row, column) is not :empty }
    })
    and every row in bounds.top..=end_row {
      every column in bounds.left..bounds.right {
        is_passed = row < end_row or column < end_column
        not is_passed
          or value_at(grid, row, column) is :empty
          or (rows.has(row) and columns.has(column))
      }
    }
}

pub fn cells_of(
  grid: [List<Cell>],
  orientation: Orientation,
  lines: [Int],
  fields: [Int],
) -> List<List<Cell>> {
  claim are_lines_of(result, grid, orientation, lines, fields)

  lines.map(line => fields.map(field => {
    at = position_of(orientation, line, field)
    cell_at(grid, at.row, at.column)
  }))
}

pub fn position_of(orientation: Orientation, line: Int, field: Int) -> Position {
  match orientation {
    :down => Position { row: line, column: field }
    :across => Position { row: field, column: line }
  }
}
