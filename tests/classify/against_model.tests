// Compares roles, rows and totals with the plain model's, on statements, pivots and messy sheets.

import random { Rng }
import sheet_tables {
  Bounds, Cell, Correction, Pin, Position, Reading, Role, classify, classify_with_corrections, find,
  find_with_pins,
}
import ../helpers/draws { pick }
import ../helpers/messy { messy_sheet, noise, some_pins }
import ../helpers/plain_records { plain_records }
import ../helpers/sheets { sheet }

// `N` stands for a number. There are so few that totals often agree, or tie.
const numbers: List<Text> = ["0", "1", "1", "2", "3", "-1", "0.004", "1.005", ""]

const statement_lines: List<Text> = [
  "Nuts|N|N", "Pins|N|N", "Nuts|N|N", "2025|N|N", "|N|N", "||N", "Total|N|N", "SUBTOTAL:||N",
  "Total north|N|N", "2025 totals|N|N", "2025|Total|N", "|Total|N", "Total|#REF!", "Total", "North",
  "South", "2025", "17", "", "North:", "Sub", "Total northern|N|N", "Total 20250|N|N",
]

// `G` stands for any of these, whether or not it can name a group.
const groups: List<Text> = ["North", "Oslo", "n/a", "1", "2025", "2026-01-02", "true", "#REF!", ""]

const pivot_lines: List<Text> = [
  "G|G|G|N", "G|G|G|N", "|G|G|N", "|G|G|N", "||G|N", "||G|N", "|||N", "|||G", "Total|||N",
  "|Total||N", "||Total|N", "G|Total|Total|N", "Total|G|G|N", "G", "",
]

const titles: List<Text> = ["", "", "Acme", "|2026", "Page 1", "* Draft", "|||Aside"]

// Draws one table in pinned pieces. Some have well over 50 starts.
fn drawn_table(edit rng: Rng, heading: Str, lines: [Text]) -> Reading {
  width = heading.split('|').count()
  var drawing = List<Text>(), pins = List<Pin>()
  most_records = if rng.below(10) == 0 { 120 } else { 10 }
  for _ in 0..1 + rng.below(3) {
    for _ in 0..rng.below(5) { drawing.push(pick(edit rng, titles)) }
    top = drawing.size
    drawing.push(heading)
    for _ in 0..rng.below(most_records) {
      line = pick(edit rng, lines)
      cells = line.split('|').map(cell => match cell {
        "N" => pick(edit rng, numbers)
        "G" => pick(edit rng, groups)
        else => cell
      })

      drawing.push(cells.join("|"))
    }

    bounds = Bounds { top, left: 0, bottom: drawing.size, right: width }
    pins.push(Pin { bounds, orientation: :down, heading_depth: 1, may_join: true })
  }

  grid = sheet(drawing.join(";"))
  if rng.below(4) > 0 { return find_with_pins(grid, pins) }
  turned = List.filled_by(width + 1, column => grid.map(cells => cells.get(column) else :empty))
  find_with_pins(turned, pins.map(pin => Pin {
    ..pin,
    bounds: Bounds { top: 0, left: pin.bounds.top, bottom: width, right: pin.bounds.bottom },
    orientation: :across,
  }))
}

fn some_corrections(edit rng: Rng, reading: Reading) -> List<Correction> {
  var corrections = List<Correction>()
  for table, each in reading.tables {
    for _ in 0..min(rng.below(4), each.body.size) {
      role = Role.all[rng.below(3)]
      corrections.push(Correction { table, record: rng.below(each.body.size), role })
    }
  }

  corrections
}

fn expect_as_modeled(edit rng: Rng, reading: Reading) {
  count = reading.tables.size
  expect classify(reading) == List.filled_by(count, table => plain_records(reading, table, []))
  corrections = some_corrections(edit rng, reading)
  found = classify_with_corrections(reading, corrections)
  expect found == List.filled_by(count, table => plain_records(reading, table, corrections))

  offset = Position { row: rng.below(4), column: rng.below(4) }
  expect classify_with_corrections(reading.moved(offset), corrections) == found
}

test "statements are read as the model reads them, wherever they lie" (seed: u64) {
  var rng = random.new(seed)
  reading = drawn_table(edit rng, "Item|In|Out", statement_lines)
  expect_as_modeled(edit rng, reading)
}

test "so are pivots" (seed: u64) {
  var rng = random.new(seed)
  reading = drawn_table(edit rng, "Region|Town|Item|Sales", pivot_lines)
  expect_as_modeled(edit rng, reading)
}

test "so are messy sheets and noise" (seed: u64) {
  var rng = random.new(seed)
  grid = if rng.below(2) == 0 { messy_sheet(edit rng) } else { noise(edit rng) }
  reading = find_with_pins(grid, some_pins(edit rng))
  expect_as_modeled(edit rng, reading)
}

test "any values can be totaled" (grid: List<List<Cell>>) {
  reading = find(grid)
  for table, each in reading.tables {
    last = Correction { table, record: each.body.size - 1, role: :total }
    records = classify_with_corrections(reading, [last])[table]
    expect records.totals.last()?.record == last.record
  }
}
