// This file is only here for its proof that empty margins change nothing but coordinates.

part of sheet_tables

proof fn origin_moves(
  padded: [List<Cell>],
  grid: [List<Cell>],
  offset: Position,
  outer: Position,
  inner: Position,
) {
  require is_padded(padded, grid, offset), is_origin(padded, outer), is_origin(grid, inner)
  claim outer.row == inner.row + offset.row and outer.column == inner.column + offset.column
}

proof fn tight_grids_match(a: [List<Cell>], b: [List<Cell>]) {
  require is_tight(a), is_tight(b)
  require every row: Size, column: Size {
    identical(value_at(a, row, column), value_at(b, row, column))
  }

  claim identical(a, b)
}

// Two moves of one reading differ by a move.
proof fn moves_subtract(
  base: Reading,
  near: Reading,
  far: Reading,
  inner: Position,
  outer: Position,
  offset: Position,
) {
  require base.moves_to(near, inner), base.moves_to(far, outer), inner.moves_to(outer, offset)
  claim near.moves_to(far, offset)
}

// Both grids crop to the same one, so the search gives both the same reading before it's moved.
pub proof fn margins_only_move_a_reading(
  grid: [List<Cell>],
  pins: [Pin],
  padded: [List<Cell>],
  padded_pins: [Pin],
  offset: Position,
) {
  require is_padded(padded, grid, offset), pins_move_to(pins, padded_pins, offset)
  require can_be_honored(pins), not is_blank(grid)
  claim if read_grid(grid, pins) returns near and read_grid(padded, padded_pins) returns far {
    near.moves_to(far, offset)
  }

  if read_grid(grid, pins) returns near and read_grid(padded, padded_pins) returns far {
    inner = origin(grid) else return
    outer = origin(padded) else return
    origin_moves(padded, grid, offset, outer, inner)
    tight_grids_match(cropped(grid, inner), cropped(padded, outer))
    prove identical(seen_from(pins, inner), seen_from(padded_pins, outer))
    base = search(cropped(grid, inner), seen_from(pins, inner))
    moves_subtract(base, near, far, inner, outer, offset)
  }
}

proof fn moves_match(base: Reading, one: Reading, other: Reading, offset: Position) {
  require base.moves_to(one, offset), base.moves_to(other, offset)
  claim identical(one, other)
}

// Both readings are anchored to the same one before their records are classified.
pub proof fn a_move_changes_no_records(
  near: Reading,
  far: Reading,
  offset: Position,
  corrections: [Correction],
) {
  require near.moves_to(far, offset), every table in near.tables { table.pieces.size > 0 }
  require are_within(corrections, near.tables)
  claim if classify(near) returns one and classify(far) returns other { identical(one, other) }
  claim if classify_with_corrections(near, corrections) returns one
      and classify_with_corrections(far, corrections) returns other {
    identical(one, other)
  }

  if near.tables.size > 0 and anchored(near) returns one and anchored(far) returns other {
    prove near.moves_to(other, anchor_offset(near))
    moves_match(near, one, other, anchor_offset(near))
  }
}
