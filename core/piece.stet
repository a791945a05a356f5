// A piece of a table, and how its cells are copied out of the grid.

import ./bounds { Bounds, Orientation, Position }
import ./cell { Cell }
import ./grid { cell_at }
import ./layout { Region }
import ./pin { Pin }

// One rectangle of a table. Its lines are the sheet's rows and its fields are the sheet's columns,
// or the reverse if the table runs across. Rows and columns that are wholly blank aren't listed.
pub data Piece {
  bounds: Bounds,
  heading_lines: List<Int>,
  record_lines: List<Int>,
  fields: List<Int>,
  // How much it looks like a table, from 0 to 100.
  score: Int,
}

pub spec fn Piece.honors(self, pin: Pin) -> Bool {
  lines = @heading_lines.size + @record_lines.size
  @bounds == pin.bounds
    and if pin.heading_depth is some(depth) {
      @heading_lines.size == min(depth, lines)
    } else {
      true
    }
}

pub spec fn Piece.moves_to(self, other: Piece, offset: Position, orientation: Orientation) -> Bool {
  along = if orientation is :down { offset.row } else { offset.column }
  aside = if orientation is :down { offset.column } else { offset.row }
  @bounds.moves_to(other.bounds, offset)
    and is_shift(@heading_lines, other.heading_lines, along)
    and is_shift(@record_lines, other.record_lines, along)
    and is_shift(@fields, other.fields, aside)
    and other.score == @score
}

spec fn is_shift(before: [Int], after: [Int], distance: Int) -> Bool {
  after.size == before.size and every at, place in before { after[at] == place + distance }
}

pub fn Piece.moved(self, offset: Position, orientation: Orientation) -> Piece {
  (line_offset, field_offset) = match orientation {
    :down => (offset.row, offset.column)
    :across => (offset.column, offset.row)
  }

  Piece {
    bounds: @bounds.moved(offset),
    heading_lines: @heading_lines.map(line => line + line_offset),
    record_lines: @record_lines.map(line => line + line_offset),
    fields: @fields.map(field => field + field_offset),
    score: @score,
  }
}

pub fn piece_of(grid: [List<Cell>], region: Region) -> Piece {
  (rows, columns) = filled_lines(grid, region.bounds)
  (lines, fields) = if region.orientation is :down { (rows, columns) } else { (columns, rows) }
  depth = min(region.heading_depth, lines.size)  // A pin may ask for more lines than it has.
  Piece {
    bounds: region.bounds,
    heading_lines: lines[..depth],
    record_lines: lines[depth..],
    fields,
    score: region.score,
  }
}

// Returns the rows and the columns that hold something inside `bounds`.
fn filled_lines(grid: [List<Cell>], bounds: Bounds) -> (List<Int>, List<Int>) {
  var rows = List<Int>(), columns = Set<Int>()
  for row in max(bounds.top, 0)..min(bounds.bottom, grid.size) {
    for column in max(bounds.left, 0)..min(bounds.right, grid[row].size) {
      if grid[row][column].is_empty() { continue }
      if rows.last() != row { rows.push(row) }
      columns.add(column)
    }
  }

  (rows, columns.keys().sorted())
}

pub fn cells_of(
  grid: [List<Cell>],
  orientation: Orientation,
  lines: [Int],
  fields: [Int],
) -> List<List<Cell>> {
  lines.map(line => fields.map(field => {
    at = position_of(orientation, line, field)
    cell_at(grid, at.row, at.column)
  }))
}

pub fn position_of(orientation: Orientation, line: Int, field: Int) -> Position {
  match orientation {
    :down => Position { row: line, column: field }
    :across => Position { row: field, column: line }
  }
}
