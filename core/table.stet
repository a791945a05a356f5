// A table, and how it's made from its pieces.

import unicode
import ./join { could_be_table }
import ./piece { Piece, cells_of, piece_of, position_of }
import ./pin { Pin }
import ./bounds { Bounds, Orientation, Position }
import ./cell { Cell }
import ./layout { Region, regions_at }

// Whichever way a table runs in the sheet, `heading` and `body` are lists of lines that have a
// cell for each field.
pub data Table {
  // There's more than one if the table resumes under the same heading after a break.
  pieces: List<Piece>,
  orientation: Orientation,
  // The first piece's heading, outermost line first. It has no lines if the table has no heading.
  heading: List<List<Cell>>,
  // The records of all the pieces, in order.
  body: List<List<Cell>>,
}

pub spec fn Table.pieces_at(self, at: Position) -> Int {
  @pieces.count(piece => piece.bounds.has(at))
}

pub spec fn Table.starts_by(self, other: Table) -> Bool {
  any piece in @pieces {
    every later in other.pieces { piece.bounds.starts_by(later.bounds) }
  }
}

pub spec fn Table.honors(self, pin: Pin) -> Bool {
  (pin.may_join or @pieces.size == 1)
    and (pin.orientation is none or pin.orientation == @orientation)
    and any piece in @pieces { piece.honors(pin) }
}

pub fn Table.bounds(self) -> List<Bounds> { @pieces.map(piece => piece.bounds) }

// Returns a name for each field, such as "2026 / Q1", or "" for one that has no label. A group's
// name carries on over the blank cells after it.
pub fn Table.names(self) -> List<Text> {
  piece = @pieces.first() else return []
  var names = List<Text>(), labels: List<Text> = List.filled(@heading.size, "")
  for field in 0..piece.fields.size {
    outermost = @heading.find_where(line => not line[field].is_empty()) else 0
    for depth in outermost..@heading.size {
      labels[depth] = unicode.trim("{@heading[depth][field]}")
    }

    var path = labels.filter(label => not label.is_empty())
    path.dedup()
    names.push(path.join(" / "))
  }

  names
}

// Returns where in the sheet `body[record][field]` came from.
pub fn Table.position(self, record: Size, field: Size) -> Position? {
  var rest = record
  for piece in @pieces {
    if piece.record_lines.get(rest) is some(line) {
      return position_of(@orientation, line, try piece.fields.get(field))
    }

    rest -= piece.record_lines.size
  }

  none
}

pub spec fn Table.moves_to(self, other: Table, offset: Position) -> Bool {
  identical(other, Table { ..self, pieces: other.pieces })
    and other.pieces.size == @pieces.size
    and every at, piece in @pieces { piece.moves_to(other.pieces[at], offset, @orientation) }
}

pub fn Table.moved(self, offset: Position) -> Table {
  claim @moves_to(result, offset)
  claim every pin: Pin, later: Pin {
    if @honors(pin) and pin.moves_to(later, offset) { result.honors(later) }
  }

  claim every at: Position {
    if at.is_in_sheet() and offset.is_in_sheet() {
      result.pieces_at(at) == @pieces_at(at.before(offset))
    }
  }

  pieces = @pieces.map(piece => piece.moved(offset, @orientation))
  Table { ..self, pieces }
}

// Makes one table of regions that run the same way and have the same heading.
pub fn extract_table(grid: [List<Cell>], regions: [Region]) -> Table {
  proved require could_be_table(regions)
  claim every pin: Pin {
    every region in regions {
      if region.follows(pin) { result.honors(pin) }
    }
  }

  claim every at: Position { result.pieces_at(at) == regions_at(regions, at) }
  claim result.pieces.size == regions.size
  claim every at, region in regions { result.pieces[at].bounds == region.bounds }

  orientation = regions[0].orientation
  pieces = regions.map(region => piece_of(grid, region))
  heading = cells_of(grid, orientation, pieces[0].heading_lines, pieces[0].fields)
  body = pieces.flat_map(piece => cells_of(grid, orientation, piece.record_lines, piece.fields))
  Table { pieces, orientation, heading, body }
}
