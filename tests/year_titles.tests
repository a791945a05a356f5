// Plants blocks under years, in random shapes and layouts. Each year has to be left over, and each
// block found whole, whether the years are numbers or text.

import random { Rng }
import sheet_tables { Bounds, Cell, Position, Reading, find }
import ./helpers/sheets { sheet }

// These are told apart from a repeat of themselves even with no blank row between.
const plain_blocks: List<Text> = [
  "Item|Count; Nuts|4; Pins|9",
  "Item|Count|Price; Nuts|4|1",
  "Name|Town; Ann|Oslo; Bob|Rome",
  "Id|Count; 1|5; 2|7",
  "Year|Count; 2021; 2022|5; 2023|7",
  "Town|2023|2024; Oslo|5|3; Rome|8|1",
  "|Q1|Q2; Oslo|5|3; Rome|8|1",
  "Town|Sales|; |Q1|Q2; Oslo|5|3; Rome|8|1",
  "2023||2024|; Q1|Q2|Q1|Q2; 5|3|8|1; 2|2|7|4",
  "Item|Nuts|Pins; Count|4|9; Sold|true|false",
]

// These need a blank row.
const other_blocks: List<Text> = [
  "Count|4|9; Sold|true|false; Town|Oslo|Rome",
  "Item|Count;; Nuts|4; Pins|9",
  "Town||Q1|Q2; Oslo||5|3; Rome||8|1",
  "|5|12; 1|7|7; 2|8|3",
  "Amount; 5; 8; 3",
  "Founded; 1990; 1995; 2001",
]

type Plan { grid: List<List<Cell>> = [], pieces: List<Bounds> = [], years: List<Position> = [] }

fn Plan.draw(edit self, top: Int, left: Int, rows: [List<Cell>]) {
  for row, cells in rows {
    @grid.grow_to(top + row + 1, [])
    @grid[top + row].grow_to(left, :empty)
    @grid[top + row].extend(cells)
  }
}

fn new_plan(edit rng: Rng) -> Plan {
  drawing = rng.choice(plain_blocks + other_blocks) else panic("there are blocks")
  block = sheet(drawing)
  is_plain = plain_blocks.has(drawing)
  width = block[0].size
  year_width = if rng.below(3) == 0 { width } else { 1 }
  (above, below, blanks) = (rng.below(2), rng.below(2), rng.below(2))
  is_abreast = is_plain and rng.below(3) == 0
  gap = if is_plain and blanks == 0 { rng.below(3) } else { 1 + rng.below(2) }

  var plan = Plan {}, top = 0, left = 0
  for _ in 0..1 + rng.below(3) {
    year = if rng.below(4) == 0 { 1900 + 200 * rng.below(2) } else { 1900 + rng.below(201) }
    titles = List.filled(above, List.filled(1, Cell.text("Report")))
      + [List.filled(year_width, Cell.number(F64(year)))]
      + List.filled(below, List.filled(1, Cell.text("Draft")))
      + List.filled(blanks, List<Cell>())
    plan.draw(top, left, titles + block)
    for column in left..left + year_width { plan.years.push(Position { row: top + above, column }) }
    bottom = top + titles.size + block.size
    plan.pieces.push(Bounds { top: top + titles.size, left, bottom, right: left + width })
    if is_abreast { left += width + 1 } else { top = bottom + gap }
  }

  plan
}

fn leftover_places(reading: Reading) -> List<Position> { reading.leftovers.map(each => each.at) }

test "a year over a block is a title, whether it's a number or text" (seed: u64) {
  var rng = random.new(seed)
  for _ in 0..20 {
    plan = new_plan(edit rng)
    reading = find(plan.grid)
    expect reading.tables.map(table => table.bounds()) == [plan.pieces]

    var typed = copy plan.grid
    for at in plan.years {
      year = plan.grid[at.row][at.column]
      expect reading.leftovers.any(leftover => leftover.at == at and leftover.cell == year)
      typed[at.row][at.column] = :text("{year}")
    }

    as_text = find(typed)
    expect reading.tables == as_text.tables
    expect leftover_places(reading) == leftover_places(as_text)
    expect reading.alternatives == as_text.alternatives
  }
}
