// Years that stand over a table.

import random { Rng }
import sheet_tables { Bounds, Cell, Pin, Position, Reading, find, find_with_pins }
import ../helpers/outlines { outline, summary, tables }
import ../helpers/sheets { drawn, position, range, range_name, sheet }

test "blocks under years are joined, and the years are left over as numbers" {
  (drawing, pieces, second_year) = each(
    ("2025; Item|Count; Nuts|4; Pins|9;; 2026; Item|Count; Nuts|5; Pins|7", "A2:B4+A7:B9", "A6"),
    ("2025; Item|Count; Nuts|4; Pins|9; 2026; Item|Count; Nuts|5; Pins|7", "A2:B4+A6:B8", "A5"),
    ("2025|||2026; Item|Count||Item|Count; Nuts|4||Nuts|5; Pins|9||Pins|7", "A2:B4+D2:E4", "D1"),
  )
  reading = find(sheet(drawing))
  expect outline(reading) == ["{pieces} down [Item|Count] 4"]
  expect reading.tables[0].names() == ["Item", "Count"]
  expect drawn(reading.tables[0].body) == "Nuts|4; Pins|9; Nuts|5; Pins|7"
  expect reading.leftovers.map(leftover => (leftover.at, leftover.cell))
    == [(position("A1"), Cell.number(2025.0)), (position(second_year), Cell.number(2026.0))]

  [split] = reading.alternatives else panic("there should be one alternative")
  expect split.difference == :split
  expect split.pins.map(pin => range_name(pin.bounds)).join("+") == pieces
}

test "a year is a title over a table that runs across" {
  expect summary("2025; Item|Nuts|Pins; Count|4|9; Sold|true|false")
    == "A2:C4 across [Item|Count|Sold] 2, 2025"
}

test "a year may be merged, and under another title" {
  expect summary("Sales report; 2025|2025|2025; Item|Count|Price; Nuts|4|1; Pins|9|2")
    == "A3:C5 down [Item|Count|Price] 2, Sales report, 2025, 2025, 2025"
}

test "a year is a title whatever stands above it" {
  expect summary("Item|Count; Nuts|4; Pins|9; 2026; Item|Count; Nuts|5")
    == "A1:B3+A5:B6 down [Item|Count] 3, 2026"
  expect summary("Item|Count; Nuts|4; Pins|9; 2026; Name|Age; Ann|31; Bob|25")
    == "A1:B3 down [Item|Count] 2, A5:B7 down [Name|Age] 2, 2026"
  expect summary("Id|Count; 1|4; 2|9; 2026; Name|Town; Ann|Oslo; Bob|Rome")
    == "A1:B3 down [Id|Count] 2, A5:B7 down [Name|Town] 2, 2026"
  expect summary("2025; 2026; Name|Town; Ann|Oslo") == "A3:B4 down [Name|Town] 1, 2025, 2026"
}

test "a year in text is a title, too, over a repeat of a heading that had none" {
  var grid = sheet("Item|Count; Nuts|4; Pins|9; 2026; Item|Count; Nuts|5")
  grid[3][0] = :text("2026")
  expect outline(find(grid)) == ["A1:B3+A5:B6 down [Item|Count] 3"]
}

test "a year is a title over a repeated heading that has no records yet" {
  expect summary("2025; Item|Count; Nuts|4; Pins|9;{each("", ";")} 2026; Item|Count")
    == "A2:B4 down [Item|Count] 2, 2025, 2026, Item, Count"
}

test "a year is a title over a pinned table" {
  grid = sheet("2025; Item|Count; Nuts|4; Pins|9; 2026; Item|Count; Nuts|5; Pins|7")
  expect outline(find_with_pins(grid, [Pin { bounds: range("A6:B8") }]))
    == ["A2:B4 down [Item|Count] 2", "A6:B8 down [Item|Count] 2"]
}

test "only a whole number from 1900 to 2100 is a year" {
  (number, first_piece) = each(
    ("1900", "A1:B3"),
    ("2100", "A1:B3"),
    ("1899", "A1:B4"),
    ("2101", "A1:B4"),
    ("2025.5", "A1:B4"),
  )
  reading = find(sheet("Item|Count; Nuts|4; Pins|9; {number}; Item|Count; Nuts|5"))
  expect reading.tables[0].bounds().map(range_name) == [first_piece, "A5:B6"]
}

test "a year over just some of the columns names a group" {
  expect summary("2025|2025; Item|Count|Price; Nuts|4|1; Pins|9|2")
    == "A1:C4 down [2025 / Item|2025 / Count|2025 / Price] 2"
}

test "different years, or one that starts further right, name groups of fields" {
  expect summary("2025||2026; Q1|Q2|Q1|Q2; 5|3|8|1; 2|2|7|4")
    == "A1:D4 down [2025 / Q1|2025 / Q2|2026 / Q1|2026 / Q2] 2"
  expect summary("|2025; Town|Q1|Q2; Oslo|5|3; Rome|8|1")
    == "A1:C4 down [Town|2025 / Q1|2025 / Q2] 2"
}

test "years among the records are records" {
  expect summary("Year|Count; 2023; 2024|5; 2025|7; 2026") == "A1:B5 down [Year|Count] 4"
}

test "a year that's a record stays one, even with a table further down" {
  table = each(
    "Year|Count; 2024|5; 2025|7; 2026",
    "Founded; 1990; 1995; 2001",
    "Item|Count; 2025; Nuts|4; Pins|9; 2026; Nuts|5; Pins|7",
    "Item|Count;; 2025; Nuts|4; Pins|9;; 2026; Nuts|5; Pins|7",
    "Year||Q1|Q2; 2024||1|2; 2025||5|3",
  )
  reading = find(sheet("{table};{each("", "Source: x;")}; Task|Done; Oil|true; Saw|false"))
  expect outline(reading)[0] == tables(table)[0]
  expect reading.leftovers.all(leftover => leftover.cell is :text(_))
}

test "a title doesn't take the years in its table's records with it" {
  expect summary("2025; Item|Count; Nuts|4;; 2026;; Pins|9; Caps|3")
    == "A2:B8 down [Item|Count] 4, 2025"
}

test "a year over records with no heading is a record" {
  expect summary("2023; 2024|5; 2025|7") == "A1:B3 down [|] 3"
}

test "a pin makes a year the name of a group" {
  pin = Pin { bounds: range("A1:B4"), orientation: :down, heading_depth: 2 }
  reading = find_with_pins(sheet("2025; Item|Count; Nuts|4; Pins|9"), [pin])
  expect outline(reading) == ["A1:B4 down [2025|; Item|Count] 2"]
  expect reading.tables[0].names() == ["2025 / Item", "2025 / Count"]
  expect reading.leftovers.is_empty()
}

// Plants blocks under years, in random shapes and layouts. Each year has to be left over, and each
// block found whole, whether the years are numbers or text.

// These are told apart from a repeat of themselves even with no blank row between.
const plain_blocks: List<Text> = [
  "Item|Count; Nuts|4; Pins|9",
  "Item|Count|Price; Nuts|4|1",
  "Name|Town; Ann|Oslo; Bob|Rome",
  "Id|Count; 1|5; 2|7",
  "Year|Count; 2021; 2022|5; 2023|7",
  "Town|2023|2024; Oslo|5|3; Rome|8|1",
  "|Q1|Q2; Oslo|5|3; Rome|8|1",
  "Town|Sales|; |Q1|Q2; Oslo|5|3; Rome|8|1",
  "2023||2024|; Q1|Q2|Q1|Q2; 5|3|8|1; 2|2|7|4",
  "Item|Nuts|Pins; Count|4|9; Sold|true|false",
]

// These need a blank row.
const other_blocks: List<Text> = [
  "Count|4|9; Sold|true|false; Town|Oslo|Rome",
  "Item|Count;; Nuts|4; Pins|9",
  "Town||Q1|Q2; Oslo||5|3; Rome||8|1",
  "|5|12; 1|7|7; 2|8|3",
  "Amount; 5; 8; 3",
  "Founded; 1990; 1995; 2001",
]

type Plan { grid: List<List<Cell>> = [], pieces: List<Bounds> = [], years: List<Position> = [] }

fn Plan.draw(edit self, top: Int, left: Int, rows: [List<Cell>]) {
  for row, cells in rows {
    @grid.grow_to(top + row + 1, [])
    @grid[top + row].grow_to(left, :empty)
    @grid[top + row].extend(cells)
  }
}

fn new_plan(edit rng: Rng) -> Plan {
  drawing = rng.choice(plain_blocks + other_blocks) else panic("there are blocks")
  block = sheet(drawing)
  is_plain = plain_blocks.has(drawing)
  width = block[0].size
  year_width = if rng.below(3) == 0 { width } else { 1 }
  (above, below, blanks) = (rng.below(2), rng.below(2), rng.below(2))
  is_abreast = is_plain and rng.below(3) == 0
  gap = if is_plain and blanks == 0 { rng.below(3) } else { 1 + rng.below(2) }

  var plan = Plan {}, top = 0, left = 0
  for _ in 0..1 + rng.below(3) {
    year = if rng.below(4) == 0 { 1900 + 200 * rng.below(2) } else { 1900 + rng.below(201) }
    titles = List.filled(above, List.filled(1, Cell.text("Report")))
      + [List.filled(year_width, Cell.number(F64(year)))]
      + List.filled(below, List.filled(1, Cell.text("Draft")))
      + List.filled(blanks, List<Cell>())
    plan.draw(top, left, titles + block)
    for column in left..left + year_width { plan.years.push(Position { row: top + above, column }) }
    bottom = top + titles.size + block.size
    plan.pieces.push(Bounds { top: top + titles.size, left, bottom, right: left + width })
    if is_abreast { left += width + 1 } else { top = bottom + gap }
  }

  plan
}

fn leftover_places(reading: Reading) -> List<Position> { reading.leftovers.map(each => each.at) }

test "a year over a block is a title, whether it's a number or text" (seed: u64) {
  var rng = random.new(seed)
  for _ in 0..20 {
    plan = new_plan(edit rng)
    reading = find(plan.grid)
    expect reading.tables.map(table => table.bounds()) == [plan.pieces]

    var typed = copy plan.grid
    for at in plan.years {
      year = plan.grid[at.row][at.column]
      expect reading.leftovers.any(leftover => leftover.at == at and leftover.cell == year)
      typed[at.row][at.column] = :text("{year}")
    }

    as_text = find(typed)
    expect reading.tables == as_text.tables
    expect leftover_places(reading) == leftover_places(as_text)
    expect reading.alternatives == as_text.alternatives
  }
}
