// A table, and how its cells are copied out of the grid.

import unicode
import ./join { could_be_table }
import ./pin { Pin }
import ./bounds { Bounds, Orientation, Position }
import ./cell { Cell }
import ./grid { cell_at }
import ./layout { Region, regions_at }

// Whichever way a table runs in the sheet, `heading` and `body` are lists of lines that have a
// cell for each field.
pub data Table {
  // There's more than one if the table resumes under the same heading after a break.
  pieces: List<Piece>,
  orientation: Orientation,
  // The first piece's heading, outermost line first. It has no lines if the table has no heading.
  heading: List<List<Cell>>,
  // The records of all the pieces, in order.
  body: List<List<Cell>>,
}

// One rectangle of a table. Its lines are the sheet's rows and its fields are the sheet's columns,
// or the reverse if the table runs across. Rows and columns that are wholly blank aren't listed.
pub data Piece {
  bounds: Bounds,
  heading_lines: List<Int>,
  record_lines: List<Int>,
  fields: List<Int>,
  // How much it looks like a table, from 0 to 100.
  score: Int,
}

pub spec fn Table.pieces_at(self, at: Position) -> Int {
  @pieces.count(piece => piece.bounds.has(at))
}

pub spec fn Table.starts_by(self, other: Table) -> Bool {
  any piece in @pieces {
    every later in other.pieces { piece.bounds.starts_by(later.bounds) }
  }
}

pub spec fn Table.honors(self, pin: Pin) -> Bool {
  (pin.may_join or @pieces.size == 1)
    and (pin.orientation is none or pin.orientation == @orientation)
    and any piece in @pieces { piece.honors(pin) }
}

spec fn Piece.honors(self, pin: Pin) -> Bool {
  lines = @heading_lines.size + @record_lines.size
  @bounds == pin.bounds
    and if pin.heading_depth is some(depth) {
      @heading_lines.size == min(depth, lines)
    } else {
      true
    }
}

pub fn Table.bounds(self) -> List<Bounds> { @pieces.map(piece => piece.bounds) }

// Returns a name for each field, such as "2026 / Q1", or "" for one that has no label. A group's
// name carries on over the blank cells after it.
pub fn Table.names(self) -> List<Text> {
  piece = @pieces.first() else return []
  var names = List<Text>(), labels: List<Text> = List.filled(@heading.size, "")
  for field in 0..piece.fields.size {
    outermost = @heading.find_where(line => not line[field].is_empty()) else 0
    for depth in outermost..@heading.size {
      labels[depth] = unicode.trim("{@heading[depth][field]}")
    }

    var path = labels.filter(label => not label.is_empty())
    path.dedup()
    names.push(path.join(" / "))
  }

  names
}

// Returns where in the sheet `body[record][field]` came from.
pub fn Table.position(self, record: Size, field: Size) -> Position? {
  var rest = record
  for piece in @pieces {
    if piece.record_lines.get(rest) is some(line) {
      return position_of(@orientation, line, try piece.fields.get(field))
    }

    rest -= piece.record_lines.size
  }

  none
}

pub spec fn Table.moves_to(self, other: Table, offset: Position) -> Bool {
  identical(other, Table { ..self, pieces: other.pieces })
    and other.pieces.size == @pieces.size
    and every at, piece in @pieces { piece.moves_to(other.pieces[at], offset, @orientation) }
}

spec fn Piece.moves_to(self, other: Piece, offset: Position, orientation: Orientation) -> Bool {
  along = if orientation is :down { offset.row } else { offset.column }
  aside = if orientation is :down { offset.column } else { offset.row }
  @bounds.moves_to(other.bounds, offset)
    and is_shift(@heading_lines, other.heading_lines, along)
    and is_shift(@record_lines, other.record_lines, along)
    and is_shift(@fields, other.fields, aside)
    and other.score == @score
}

spec fn is_shift(before: [Int], after: [Int], distance: Int) -> Bool {
  after.size == before.size and every at, place in before { after[at] == place + distance }
}

pub fn Table.moved(self, offset: Position) -> Table {
  claim @moves_to(result, offset)
  claim every pin: Pin, later: Pin {
    if @honors(pin) and pin.moves_to(later, offset) { result.honors(later) }
  }

  claim every at: Position {
    if at.is_in_sheet() and offset.is_in_sheet() {
      result.pieces_at(at) == @pieces_at(at.before(offset))
    }
  }

  pieces = @pieces.map(piece => piece.moved(offset, @orientation))
  Table { ..self, pieces }
}

fn Piece.moved(self, offset: Position, orientation: Orientation) -> Piece {
  (line_offset, field_offset) = match orientation {
    :down => (offset.row, offset.column)
    :across => (offset.column, offset.row)
  }

  Piece {
    bounds: @bounds.moved(offset),
    heading_lines: @heading_lines.map(line => line + line_offset),
    record_lines: @record_lines.map(line => line + line_offset),
    fields: @fields.map(field => field + field_offset),
    score: @score,
  }
}

// Makes one table of regions that run the same way and have the same heading.
pub fn extract_table(grid: [List<Cell>], regions: [Region]) -> Table {
  proved require could_be_table(regions)
  claim every pin: Pin {
    every region in regions {
      if region.follows(pin) { result.honors(pin) }
    }
  }

  claim every at: Position { result.pieces_at(at) == regions_at(regions, at) }
  claim result.pieces.size == regions.size
  claim every at, region in regions { result.pieces[at].bounds == region.bounds }

  orientation = regions[0].orientation
  pieces = regions.map(region => piece_of(grid, region))
  heading = cells_of(grid, orientation, pieces[0].heading_lines, pieces[0].fields)
  body = pieces.flat_map(piece => cells_of(grid, orientation, piece.record_lines, piece.fields))
  Table { pieces, orientation, heading, body }
}

fn piece_of(grid: [List<Cell>], region: Region) -> Piece {
  (rows, columns) = filled_lines(grid, region.bounds)
  (lines, fields) = if region.orientation is :down { (rows, columns) } else { (columns, rows) }
  depth = min(region.heading_depth, lines.size)  // A pin may ask for more lines than it has.
  Piece {
    bounds: region.bounds,
    heading_lines: lines[..depth],
    record_lines: lines[depth..],
    fields,
    score: region.score,
  }
}

// Returns the rows and the columns that hold something inside `bounds`.
fn filled_lines(grid: [List<Cell>], bounds: Bounds) -> (List<Int>, List<Int>) {
  var rows = List<Int>(), columns = Set<Int>()
  for row in max(bounds.top, 0)..min(bounds.bottom, grid.size) {
    for column in max(bounds.left, 0)..min(bounds.right, grid[row].size) {
      if grid[row][column].is_empty() { continue }
      if rows.last() != row { rows.push(row) }
      columns.add(column)
    }
  }

  (rows, columns.keys().sorted())
}

fn cells_of(
  grid: [List<Cell>],
  orientation: Orientation,
  lines: [Int],
  fields: [Int],
) -> List<List<Cell>> {
  lines.map(line => fields.map(field => {
    at = position_of(orientation, line, field)
    cell_at(grid, at.row, at.column)
  }))
}

fn position_of(orientation: Orientation, line: Int, field: Int) -> Position {
  match orientation {
    :down => Position { row: line, column: field }
    :across => Position { row: field, column: line }
  }
}
