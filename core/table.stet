// A table, and how it's made from its pieces.

import unicode
import ./join { could_be_table }
import ./piece { Piece, are_lines_of, is_line_of, value_in, cells_of, piece_moves, position_of }
import ./pin { Pin }
import ./bounds { Bounds, Orientation, Position }
import ./cell { Cell }
import ./grid { is_padded, value_at }
import ./fragment { Fragment, fragments_at }
import ./label { are_labels_of, label_of, say_same }

// Whichever way a table runs in the sheet, `heading` and `body` are lists of lines that have a
// cell for each field.
pub data Table {
  // There's more than one if the table resumes under the same heading after a break.
  pieces: List<Piece>,
  orientation: Orientation,
  // The first piece's heading, outermost line first. It has no lines if the table has no heading.
  heading: List<List<Cell>>,
  // The records of all the pieces, in order.
  body: List<List<Cell>>,
}

pub spec fn Table.pieces_at(self, at: Position) -> Int {
  @pieces.count(piece => piece.bounds.has(at))
}

// The heading is the first piece's, and the body is each piece's records in turn.
pub spec fn Table.is_read_from(self, grid: [List<Cell>]) -> Bool {
  @pieces.size > 0
    and (every piece in @pieces { piece.is_listed_from(grid, @orientation) })
    and are_lines_of(@heading, grid, @orientation, @pieces[0].heading_lines, @pieces[0].fields)
    and are_records_of(@body, grid, @orientation, @pieces)
}

spec fn are_records_of(
  body: [List<Cell>],
  grid: [List<Cell>],
  orientation: Orientation,
  pieces: [Piece],
) -> Bool {
  body.size == record_count(pieces) and every at, piece in pieces {
    every index, line in piece.record_lines {
      record = record_count(pieces[..at]) + index
      0 <= record < body.size and is_line_of(body[record], grid, orientation, line, piece.fields)
    }
  }
}

spec fn record_count(pieces: [Piece]) -> Int { pieces.sum(piece => piece.record_lines.size) }

// Each piece has the table's heading over it in the grid, and so has the same number of fields.
// Nothing is joined that has no heading.
pub spec fn Table.has_one_heading(self, grid: [List<Cell>]) -> Bool {
  (@pieces.size == 1 or @heading.size > 0) and every piece in @pieces {
    piece.fields.size == @pieces[0].fields.size
      and piece.heading_lines.size == @heading.size
      and every depth, line in piece.heading_lines {
        @heading[depth].size == piece.fields.size and every at, field in piece.fields {
          label_of(@heading[depth][at]) == label_of(value_in(grid, @orientation, line, field))
        }
      }
  }
}

pub spec fn Table.repeats_heading_of(self, other: Table) -> Bool {
  @orientation == other.orientation and @heading.size > 0 and say_same(@heading, other.heading)
}

pub spec fn Table.is_pinned_apart(self, pins: [Pin]) -> Bool {
  @pieces.size == 1 and any pin in pins { not pin.may_join and pin.bounds == @pieces[0].bounds }
}

pub spec fn Table.starts_by(self, other: Table) -> Bool {
  any piece in @pieces {
    every later in other.pieces { piece.bounds.starts_by(later.bounds) }
  }
}

pub spec fn Table.honors(self, pin: Pin) -> Bool {
  (pin.may_join or @pieces.size == 1)
    and (pin.orientation is none or pin.orientation == @orientation)
    and any piece in @pieces { piece.honors(pin) }
}

pub fn Table.bounds(self) -> List<Bounds> { @pieces.map(piece => piece.bounds) }

// Returns a name for each field, such as "2026 / Q1", or "" for one that has no label. A group's
// name carries on over the blank cells after it.
pub fn Table.names(self) -> List<Text> {
  piece = @pieces.first() else return []
  var names = List<Text>(), labels: List<Text> = List.filled(@heading.size, "")
  for field in 0..piece.fields.size {
    outermost = @heading.find_where(line => not line[field].is_empty()) else 0
    for depth in outermost..@heading.size {
      labels[depth] = unicode.trim("{@heading[depth][field]}")
    }

    var path = labels.filter(label => not label.is_empty())
    path.dedup()
    names.push(path.join(" / "))
  }

  names
}

// Returns where in the sheet `body[record][field]` came from.
pub fn Table.position(self, record: Size, field: Size) -> Position? {
  claim every grid: List<List<Cell>> {
    if @is_read_from(grid) and record < @body.size and field < @body[record].size {
      result is some(at) and identical(@body[record][field], value_at(grid, at.row, at.column))
    }
  }

  claim every done, piece in @pieces {
    index = record - record_count(@pieces[..done])
    if 0 <= index < piece.record_lines.size and field < piece.fields.size {
      result == position_of(@orientation, piece.record_lines[index], piece.fields[field])
    }
  }

  var rest = record
  for piece in @pieces {
    if piece.record_lines.get(rest) is some(line) {
      return position_of(@orientation, line, try piece.fields.get(field))
    }

    rest -= piece.record_lines.size
  }

  none
}

pub spec fn Table.moves_to(self, other: Table, offset: Position) -> Bool {
  identical(other, Table { ..self, pieces: other.pieces })
    and other.pieces.size == @pieces.size
    and every at, piece in @pieces { piece.moves_to(other.pieces[at], offset, @orientation) }
}

pub proof fn table_moves(
  table: Table,
  moved: Table,
  grid: [List<Cell>],
  padded: [List<Cell>],
  offset: Position,
) {
  require is_padded(padded, grid, offset), table.moves_to(moved, offset), table.is_read_from(grid)
  claim moved.is_read_from(padded)
  claim if table.has_one_heading(grid) { moved.has_one_heading(padded) }

  prove every at, piece in moved.pieces { piece.is_listed_from(padded, moved.orientation) } by {
    piece_moves(table.pieces[at], piece, table.orientation, grid, padded, offset)
  }

  prove every at in 0..=table.pieces.size {
    record_count(moved.pieces[..at]) == record_count(table.pieces[..at])
  }
}

pub fn Table.moved(self, offset: Position) -> Table {
  claim @moves_to(result, offset)
  claim every pin: Pin, later: Pin {
    if @honors(pin) and pin.moves_to(later, offset) { result.honors(later) }
  }

  claim every at: Position {
    if at.is_in_sheet() and offset.is_in_sheet() {
      result.pieces_at(at) == @pieces_at(at.before(offset))
    }
  }

  pieces = @pieces.map(piece => piece.moved(offset, @orientation))
  Table { ..self, pieces }
}

// Makes one table of fragments that run the same way and have the same heading.
pub fn extract_table(grid: [List<Cell>], fragments: [Fragment]) -> Table {
  require fragments.size > 0
  proved require could_be_table(fragments)
  proved require every fragment in fragments { fragment.is_read_from(grid) }
  claim result.is_read_from(grid) and result.has_one_heading(grid)
  claim result.orientation == fragments[0].heading.orientation
  claim result.pieces.size == fragments.size
  claim every at, fragment in fragments { result.pieces[at].bounds == fragment.piece.bounds }
  claim are_labels_of(fragments[0].heading.labels, result.heading)
  claim every at: Position { result.pieces_at(at) == fragments_at(fragments, at) }
  claim every pin: Pin {
    every fragment in fragments {
      if fragment.honors(pin) { result.honors(pin) }
    }
  }

  orientation = fragments[0].heading.orientation
  pieces = fragments.map(fragment => fragment.piece)
  heading = cells_of(grid, orientation, pieces[0].heading_lines, pieces[0].fields)
  body = records_of(grid, orientation, pieces)
  Table { pieces, orientation, heading, body }
}

fn records_of(grid: [List<Cell>], orientation: Orientation, pieces: [Piece]) -> List<List<Cell>> {
  claim are_records_of(result, grid, orientation, pieces)

  var body = List<List<Cell>>()
  for piece in pieces {
    body.append(cells_of(grid, orientation, piece.record_lines, piece.fields))
  }

  body
}
