// Tries the rules in NOTES.md on messy sheets, where tables and scraps land on top of one another.

import random { Rng }
import sheet_tables {
  Alternative, Bounds, Cell, Pin, Position, Reading, Table, classify, find, find_with_pins,
}
import ../helpers/messy { messy_sheet, noise, some_pins }

fn cells_by_position(grid: [List<Cell>]) -> Map<Position, Cell> {
  var found = Map<Position, Cell>()
  for row, cells in grid {
    for column, cell in cells {
      if cell != :empty and cell != :text(" ") { found[Position { row, column }] = cell }
    }
  }

  found
}

// Headings repeat apart from case and spacing.
fn folded(cell: Cell) -> Cell {
  if cell is :text(text) { :text(text.trim().lower_ascii()) } else { cell }
}

// Crosses each of a table's cells off `unclaimed`, by the position that the table gives for it.
fn cross_off(table: Table, edit unclaimed: Map<Position, Cell>) {
  var record = 0
  for earlier, piece in table.pieces {
    lines = table.heading + table.body[record..record + piece.record_lines.size]
    record += piece.record_lines.size
    expect piece.heading_lines.size == table.heading.size
    for index, line in piece.heading_lines + piece.record_lines {
      expect lines[index].size == piece.fields.size
      for place, field in piece.fields {
        (row, column) = if table.orientation is :down { (line, field) } else { (field, line) }
        at = Position { row, column }
        expect piece.bounds.has(at)
        (given, own) = (lines[index][place], unclaimed.swap_remove(at) else :empty)
        is_repeat = earlier > 0 and index < table.heading.size
        if is_repeat { expect folded(given) == folded(own) } else { expect given == own }
      }
    }
  }

  expect record == table.body.size
}

fn expect_order(reading: Reading) {
  expect reading.tables
    .map(table => table.bounds().map(each => (each.top, each.left)).sorted()[0])
    .is_sorted()
  expect reading.leftovers.map(leftover => (leftover.at.row, leftover.at.column)).is_sorted()
  expect reading.alternatives.map(alternative => alternative.shortfall).is_sorted()
  for table in reading.tables { expect_page_order(table.bounds()) }
}

// Pieces that share a row go from left to right. If none do, they go from the top down.
fn expect_page_order(pieces: [Bounds]) {
  var are_stacked = true
  for at, piece in pieces {
    for later in pieces[at + 1..].filter(
      each => each.top < piece.bottom and piece.top < each.bottom
    ) {
      expect piece.left < later.left
      are_stacked = false
    }
  }

  if are_stacked { expect pieces.map(piece => piece.top).is_sorted() }
}

fn expect_repeats_joined(reading: Reading, pins: [Pin]) {
  apart = pins.filter(pin => not pin.may_join).map(pin => pin.bounds)
  headings = reading.tables
    .filter(table => not table.heading.is_empty() and not apart.has(table.pieces[0].bounds))
    .map(table => (table.orientation, table.heading.map(line => line.map(folded))))
  expect headings.all(heading => headings.count(other => other == heading) == 1)
  expect reading.tables.all(table => table.pieces.size == 1 or not table.heading.is_empty())
}

fn expect_rules(grid: [List<Cell>], pins: [Pin], reading: Reading) {
  var unclaimed = cells_by_position(grid)
  for table in reading.tables { cross_off(table, edit unclaimed) }
  for leftover in reading.leftovers { expect unclaimed.swap_remove(leftover.at) == leftover.cell }
  expect unclaimed.is_empty()
  expect_order(reading)
  expect_repeats_joined(reading, pins)

  all = reading.tables.flat_map(table => table.bounds())
  expect all.all(bounds => all.count(other => other.overlaps(bounds)) == 1)

  for pin in pins {
    table =
      reading.tables.first_where(each => each.bounds().has(pin.bounds)) else panic("a pin was lost")
    expect pin.may_join or table.pieces.size == 1
    expect pin.orientation is none or pin.orientation == table.orientation
    if pin.heading_depth is some(depth) and table.pieces.size == 1 {
      expect table.heading.size == min(depth, table.heading.size + table.body.size)
    }
  }
}

// Each of its pins becomes a table, those that it names go, and all the others stay as they were.
fn expect_only_replaces(alternative: Alternative, before: Reading, after: Reading) {
  added = alternative.pins.map(pin => pin.bounds)
  var kept = List<Table>()
  for at, table in before.tables {
    if not alternative.replaces.has(at) { kept.push(table) }
  }

  expect after.tables.filter(table => not added.has(table.pieces[0].bounds)) == kept
  expect after.tables.size == kept.size + added.size
  expect alternative.replaces.all(table => not after.tables.has(before.tables[table]))
}

// Tries every alternative, and then takes one and tries those that are offered next.
fn expect_rules_throughout(edit rng: Rng, grid: [List<Cell>]) {
  var pins = some_pins(edit rng)
  for _ in 0..2 {
    reading = find_with_pins(grid, pins)
    expect_rules(grid, pins, reading)
    for alternative in reading.alternatives {
      other = find_with_pins(grid, pins + alternative.pins)
      expect_rules(grid, pins + alternative.pins, other)
      expect_only_replaces(alternative, reading, other)
    }

    taken = rng.choice(reading.alternatives) else return
    pins.extend(taken.pins)
  }
}

test "the rules hold for a reading and for each of its alternatives" (seed: u64) {
  var rng = random.new(seed)
  grid = messy_sheet(edit rng)
  expect_rules_throughout(edit rng, grid)
}

test "the rules hold for noise" (seed: u64) {
  var rng = random.new(seed)
  grid = noise(edit rng)
  expect_rules_throughout(edit rng, grid)
}

test "any values can be read, and every field has a name" (grid: List<List<Cell>>) {
  expect find(grid).tables.all(table => table.names().size == table.body[0].size)
}

type Margin = Int where 0 <= it <= 3

test "margins change only the coordinates" (seed: u64, top: Margin, left: Margin, after: Margin) {
  var rng = random.new(seed)
  grid = messy_sheet(edit rng)
  pins = some_pins(edit rng)
  blank = List.filled(after, Cell.empty)
  rows = grid.map(cells => List.filled(left, Cell.empty) + cells + blank)
  padded = List.filled(top, blank) + rows + List.filled(after, blank)

  offset = Position { row: top, column: left }
  expect find(padded) == find(grid).moved(offset)
  expect classify(find(padded)) == classify(find(grid))
  expect find_with_pins(padded, pins.map(pin => pin.moved(offset)))
    == find_with_pins(grid, pins).moved(offset)
}

// A pin's numbers are the only large ones that a caller can give the search.
test "pins may reach the largest row and column, or lie there" (seed: u64) {
  var rng = random.new(seed), pins = List<Pin>()
  grid = messy_sheet(edit rng)
  for pin in some_pins(edit rng) {
    (top, bottom) = stretched(edit rng, pin.bounds.top, pin.bounds.bottom)
    (left, right) = stretched(edit rng, pin.bounds.left, pin.bounds.right)
    bounds = Bounds { top, left, bottom, right }
    heading_depth: Size? = if rng.below(4) == 0 { 1 << 56 } else { pin.heading_depth }
    if not pins.any(other => other.bounds.overlaps(bounds)) {
      pins.push(Pin { ..pin, bounds, heading_depth })
    }
  }

  reading = find_with_pins(grid, pins)
  expect_rules(grid, pins, reading)
  expect classify(reading).size == reading.tables.size
}

fn stretched(edit rng: Rng, start: Int, end: Int) -> (Int, Int) {
  match rng.below(5) {
    0 => (0, Int.max_value())
    1 => (start, Int.max_value())
    2 => (Int.max_value() - 1, Int.max_value())
    else => (start, end)
  }
}
