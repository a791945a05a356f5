// Finds the separate tables in a loose grid of cells.

pub module

part proved

import ./core/bounds
import ./core/cell
import ./core/grid { cropped, is_blank, is_origin, is_padded, is_tight, origin, value_at }
import ./core/piece
import ./core/pin { are_apart, can_be_honored, check_pins, pins_move_to, seen_from }
import ./core/reading
import ./core/table
import ./records/correction { are_within, check_corrections }
import ./records/records { are_records_of, records_of }
import ./records/roles
import ./records/rows
import ./records/totals
import ./search/search { search }

pub type Cell = cell.Cell
pub type Position = bounds.Position
pub type Bounds = bounds.Bounds
pub type Orientation = bounds.Orientation
pub type Pin = pin.Pin
pub type PinError = pin.PinError
pub type Reading = reading.Reading
pub type Leftover = reading.Leftover
pub type Alternative = reading.Alternative
pub type Difference = reading.Difference
pub type Table = table.Table
pub type Piece = piece.Piece
pub type Records = records.Records
pub type Role = roles.Role
pub type Row = rows.Row
pub type Total = totals.Total
pub type Mismatch = totals.Mismatch
pub type Correction = correction.Correction
pub type CorrectionError = correction.CorrectionError

// Finds the tables in `grid`, which is a list of rows. The rows may differ in length.
pub fn find(grid: [List<Cell>]) -> Reading {
  claim terminates
  claim identical(result, read_grid(grid, []))
  claim result.is_read_from(grid)
  claim result.joins_repeats(grid, [])
  claim result.is_in_order()
  claim every at: Position {
    if at.is_in_sheet() { result.accounts_for(grid, at) }
  }

  read_grid(grid, [])
}

// Makes a table of each pin, and finds the tables in the rest of the grid. Fails if a pin covers no
// cells, starts at a negative row or column, or overlaps another.
pub fn find_with_pins(grid: [List<Cell>], pins: [Pin]) -> Reading fails PinError {
  claim terminates
  claim succeeds == can_be_honored(pins)
  claim if succeeds { identical(result, read_grid(grid, pins)) }
  claim if succeeds { result.is_read_from(grid) }
  claim if succeeds { result.joins_repeats(grid, pins) }
  claim if succeeds { result.is_in_order() }
  claim if succeeds {
    every pin in pins { result.honors(pin) }
  }

  claim if succeeds {
    every at: Position {
      if at.is_in_sheet() { result.accounts_for(grid, at) }
    }
  }

  check_pins(pins)
  read_grid(grid, pins)
}

// Tells data from totals and sections' names, in each of `reading.tables` in turn.
pub fn classify(reading: Reading) -> List<Records> {
  claim terminates
  claim are_records_of(result, reading, [])

  records_of(anchored(reading), [])
}

// Gives each corrected record its role, and works out everything else around those. If a record is
// corrected twice, the later role holds. Fails if one doesn't exist.
pub fn classify_with_corrections(reading: Reading, corrections: [Correction]) -> List<Records>
    fails CorrectionError {
  claim terminates
  claim succeeds == are_within(corrections, reading.tables)
  claim if succeeds { are_records_of(result, reading, corrections) }

  check_corrections(corrections, reading.tables)
  records_of(anchored(reading), corrections)
}

// Counts coordinates from the first piece's corner, so that margins can't sway roles or titles.
fn anchored(reading: Reading) -> Reading {
  claim reading.moves_to(result, anchor_offset(reading))

  reading.moved(anchor_offset(reading))
}

fn anchor_offset(reading: Reading) -> Position {
  piece = reading.tables.first()?.pieces.first() else return Position { row: 0, column: 0 }
  Position { row: -piece.bounds.top, column: -piece.bounds.left }
}

// The search is only shown the cropped grid, so that margins can't sway it.
fn read_grid(grid: [List<Cell>], pins: [Pin]) -> Reading {
  proved require are_apart(pins)
  claim result.is_read_from(grid)
  claim result.joins_repeats(grid, pins)
  claim result.is_in_order()
  claim every pin in pins { result.honors(pin) }
  claim every at: Position {
    if at.is_in_sheet() { result.accounts_for(grid, at) }
  }

  corner = origin(grid) else Position { row: 0, column: 0 }
  inner = cropped(grid, corner)
  inner_pins = seen_from(pins, corner)
  found = search(inner, inner_pins)
  moved = found.moved(corner)
  proof reading.reading_moves(found, moved, inner, grid, inner_pins, pins, corner)
  moved
}
