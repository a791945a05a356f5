// Tries the rules in NOTES.md on messy sheets, where tables and scraps land on top of one another.

import random { Rng }
import sheet_tables { Bounds, Cell, Pin, Position, Reading, Table, find, find_with_pins }
import ./helpers { sheet }

const side = 14

const fragments: List<Text> = [
  "Name|Age; Ann|31; Bob|25",
  "Name|Age",
  "Name|Age|Name|Age; Cy|40|Di|28",
  "Name|Ann|Bob; Age|31|25; Member|true|false",
  "Town|2025||2026|; |Q1|Q2|Q1|Q2; Oslo|5|3|8|1; Rome|n/a|2|#REF!|4",
  "Item|In|Out; Nuts|4|1; Bolts|2|2; Town|Low|High; Oslo|1|9; Rome|8|20",
  "Pins|9;; Tacks|3",
  "a||b; c||d; e||f",
  "Stock; ||2024||2025; Nuts||4||1; Pins||9||2; Source: x",
  "2025; Name|Age; Ann|31; 2026|2026; Name|Age; Bob|25",
  "2026",
  "Month|In; 2025; Jan|4;; 2026",
  "Date:|2026-06-30",
  "Title|Title|Title",
  "* A footnote",
  "7",
]

fn messy_sheet(edit rng: Rng) -> List<List<Cell>> {
  var grid = List.filled(side, List<Cell>())
  for _ in 0..rng.below(10) {
    (top, left) = (rng.below(side - 5), rng.below(4) * rng.below(4))
    for row, cells in sheet(fragments[rng.below(fragments.size)]) {
      grid[top + row].grow_to(left + cells.size, :empty)
      for column, cell in cells {
        grid[top + row][left + column] = if rng.below(20) == 0 { :text(" ") } else { cell }
      }
    }
  }

  grid
}

fn some_pins(edit rng: Rng) -> List<Pin> {
  var pins = List<Pin>()
  for _ in 0..rng.below(4) {
    (top, left) = (rng.below(side), rng.below(side))
    bounds = Bounds { top, left, bottom: top + 1 + rng.below(5), right: left + 1 + rng.below(5) }
    var pin = Pin { bounds, may_join: rng.below(2) == 0 }
    if rng.below(2) == 0 {
      pin.orientation = if rng.below(2) == 0 { :down } else { :across }
    }

    if rng.below(2) == 0 { pin.heading_depth = rng.below(3) }
    if not pins.any(other => other.bounds.overlaps(bounds)) { pins.push(pin) }
  }

  pins
}

fn filled_cells(grid: [List<Cell>]) -> Map<Position, Cell> {
  var found = Map<Position, Cell>()
  for row, cells in grid {
    for column, cell in cells {
      if cell != :empty and cell != :text(" ") { found[Position { row, column }] = cell }
    }
  }

  found
}

// Crosses each of a table's cells off `unclaimed`, by the position that the table gives for it.
fn cross_off(table: Table, edit unclaimed: Map<Position, Cell>) {
  var record = 0
  for piece in table.pieces {
    lines = table.heading + table.body[record..record + piece.record_lines.size]
    record += piece.record_lines.size
    expect piece.heading_lines.size == table.heading.size
    for index, line in piece.heading_lines + piece.record_lines {
      expect lines[index].size == piece.fields.size
      for place, field in piece.fields {
        (row, column) = if table.orientation is :down { (line, field) } else { (field, line) }
        at = Position { row, column }
        expect piece.bounds.has(at)
        expect lines[index][place] == (unclaimed.swap_remove(at) else :empty)
      }
    }
  }

  expect record == table.body.size
}

fn expect_rules(grid: [List<Cell>], pins: [Pin], reading: Reading) {
  var unclaimed = filled_cells(grid)
  for table in reading.tables { cross_off(table, edit unclaimed) }
  for leftover in reading.leftovers { expect unclaimed.swap_remove(leftover.at) == leftover.cell }
  expect unclaimed.is_empty()

  all = reading.tables.flat_map(table => table.bounds())
  expect all.all(bounds => all.count(other => other.overlaps(bounds)) == 1)

  for pin in pins {
    table =
      reading.tables.first_where(each => each.bounds().has(pin.bounds)) else panic("a pin was lost")
    expect pin.may_join or table.pieces.size == 1
    expect pin.orientation is none or pin.orientation == table.orientation
    if pin.heading_depth is some(depth) and table.pieces.size == 1 {
      expect table.heading.size == min(depth, table.heading.size + table.body.size)
    }
  }
}

test "the rules hold for a reading and for each of its alternatives" (seed: u64) {
  var rng = random.new(seed)
  grid = messy_sheet(edit rng)
  pins = some_pins(edit rng)
  reading = find_with_pins(grid, pins)
  expect_rules(grid, pins, reading)
  for alternative in reading.alternatives {
    other = find_with_pins(grid, pins + alternative.pins)
    expect_rules(grid, pins + alternative.pins, other)
    expect alternative.replaces.all(table => not other.tables.has(reading.tables[table]))
  }
}

test "the rules hold for noise" (seed: u64) {
  var rng = random.new(seed)
  all = sheet("||a|b|c|Note:|* x|n/a|1|2|2025|2026|true|2026-01-01")[0]
  palette = List.filled_by(2 + rng.below(6), _ => all[rng.below(all.size)])
  width = 1 + rng.below(8)
  grid = List.filled_by(
    rng.below(side),
    _ => List.filled_by(width, _ => palette[rng.below(palette.size)]),
  )
  pins = some_pins(edit rng)
  reading = find_with_pins(grid, pins)
  expect_rules(grid, pins, reading)
  for other in reading.alternatives { _ = find_with_pins(grid, pins + other.pins) }
}

test "any values can be read, and every field has a name" (grid: List<List<Cell>>) {
  expect find(grid).tables.all(table => table.names().size == table.body[0].size)
}

type Margin = Int where 0 <= it <= 3

test "margins change only the coordinates" (seed: u64, top: Margin, left: Margin, after: Margin) {
  var rng = random.new(seed)
  grid = messy_sheet(edit rng)
  pins = some_pins(edit rng)
  blank = List.filled(after, Cell.empty)
  rows = grid.map(cells => List.filled(left, Cell.empty) + cells + blank)
  padded = List.filled(top, blank) + rows + List.filled(after, blank)

  offset = Position { row: top, column: left }
  expect find(padded) == find(grid).moved(offset)
  expect find_with_pins(padded, pins.map(pin => pin.moved(offset)))
    == find_with_pins(grid, pins).moved(offset)
}
