// Reads sheets of up to a million cells, in the shapes that are likeliest to be slow.

import random
import sheet_tables { Bounds, Cell, Pin, classify, find_with_pins }
import ./timer { Timer }

fn main() {
  var timer = Timer(slowest_ratio)
  tall = grid_of(200_000, 5, (row, column) => table_cell(row, column, 0))
  check(edit timer, "one tall table", tall, tables: 1, records: 199_999)
  wide = grid_of(60, 16_384, (row, column) => table_cell(column, row, 0))
  check(edit timer, "one wide table", wide, tables: 1, records: 16_383)
  paged = grid_of(200_000, 5, (row, column) => table_cell(row % 20, column, 0))
  check(edit timer, "10,000 pages", paged, tables: 1, records: 190_000)
  spaced = grid_of(200_000, 5, (row, column) => if row % 2 == 1 {
    :empty
  } else {
    table_cell(row, column, 0)
  })

  check(edit timer, "double spacing", spaced, tables: 1, records: 99_999)
  yearly = grid_of(200_000, 5, (row, column) => yearly_cell(row % 20, column))
  check(edit timer, "10,000 blocks under years", yearly, tables: 1, records: 180_000)

  titled = grid_of(200_000, 5, (row, column) => match row % 20 {
    0 if column == 0 => :text("Stock")
    0 | 1 => :empty
    else => table_cell(row % 20 - 2, column, 0)
  })

  check(edit timer, "10,000 titles that touch the page before", titled, tables: 1, records: 170_000)

  prefaced = grid_of(200_000, 5, (row, column) => if row >= 100_000 {
    table_cell(row - 100_000, column, 0)
  } else if column == 0 {
    :text("Line {row}")
  } else {
    :empty
  })

  check(edit timer, "100,000 lines of title", prefaced, tables: 1, records: 99_999)

  // These years look like titles until the sheet has been read, so it's read twice.
  sections = grid_of(200_000, 5, (row, column) => if row % 20 == 10 {
    yearly_cell(0, column)
  } else if row % 20 == 9 or row % 20 == 11 {
    :empty
  } else {
    table_cell(row, column, 0)
  })

  check(edit timer, "10,000 years among records", sections, tables: 1, records: 179_999)
  named = grid_of(200_000, 5, (row, column) => named_cell(row, column))
  check(edit timer, "50,000 named sections", named, tables: 1, records: 149_999)
  for (name, step) in [("Name", 1), ("(Name)", 1), ("Name", 2), ("2025", 2)] {
    names = grid_of(200_000, 3, (row, column) => if 0 < row < 199_990 {
      if column == row % step { :text(name) } else { :empty }
    } else if row > 0 {
      :number(F64(row))
    } else {
      table_cell(0, column, 0)
    })

    check(edit timer, "200,000 rows of just {name}, in steps of {step}", names)
  }

  for step in [4, 199_990] {
    absent = grid_of(200_000, 3, (row, column) => if row % step > 0 and column > 0 {
      :text("absent")
    } else {
      table_cell(row, column, 0)
    })

    check(edit timer, "figures in one record of {step}", absent, tables: 1, records: 199_999)
  }

  ledger = grid_of(200_001, 5, ledger_cell)
  check(edit timer, "50,000 days, each dated once", ledger, tables: 1, records: 150_000)
  totaled = grid_of(200_000, 5, (row, column) => if row < 3 {
    if row > 0 and column > 0 { :number(1.0) } else { table_cell(row, column, 0) }
  } else if row % 2 == 1 or column < 3 {
    :empty
  } else if column == 3 {
    :text("Total")
  } else {
    :number(2.0)
  })

  check(edit timer, "100,000 totals, each after a gap", totaled, tables: 1, records: 100_000)
  missing = grid_of(200_000, 5, (row, column) => match row % 4 {
    3 => :empty
    0 if row > 0 and column % 3 > 0 => :empty
    else => table_cell(row, column, 0)
  })

  check(edit timer, "50,000 gaps before missing values", missing, tables: 1, records: 149_999)
  mixed = grid_of(200_000, 5, (row, column) => if column == 4 and row / 3 % 2 == 1 {
    :number(F64(row))
  } else {
    :text("Item {row}.{column}")
  })

  check(edit timer, "a field that changes type 66,666 times", mixed, tables: 1, records: 199_999)

  months = grid_of(
    200_000,
    9,
    (row, column) => spaced_cell(if row % 20 == 1 { 0 } else { row + 1 }, column),
  )
  check(edit timer, "10,000 sections with spacers", months, tables: 1, records: 199_999)
  accounts = grid_of(200_000, 9, (row, column) => spaced_cell(row % 20, column))
  check(edit timer, "10,000 pages with spacers", accounts, tables: 1, records: 180_000)
  check(edit timer, "8,191 spacers", grid_of(20, 16_383, spaced_cell), tables: 1, records: 18)
  check(
    edit timer,
    "50,000 tables",
    grid_of(1000, 1000, tiled_cell),
    tables: 50_000,
    records: 150_000,
  )

  // A list of mixed values isn't a table.
  for (kinds, tables, records) in [(1, 40_001, 320_009), (3, 40_000, 120_000)] {
    listed = grid_of(200_010, 5, (row, column) => if column == 0 {
      table_cell(row, row % kinds, 0)
    } else if column == 1 or row >= 200_000 {
      :empty
    } else {
      tiled_cell(row, column - 2)
    })

    check(edit timer, "a list of {kinds} kinds beside 40,000 tables", listed, tables, records)
  }

  check(
    edit timer,
    "4,096 tables abreast",
    grid_of(20, 16_384, tiled_cell),
    tables: 16_384,
    records: 49_152,
  )
  checkered =
    grid_of(1000, 1000, (row, column) => if (row + column) % 2 == 0 { :text("x") } else { :empty })
  check(edit timer, "a checkerboard", checkered, tables: 0, records: 0)

  // As a table, this would have 17 billion cells.
  edges = List.filled_by(
    1_048_576,
    row => List.filled(if row == 0 { 16_384 } else { 1 }, Cell.number(1.0)),
  )
  check(edit timer, "one full row and column", edges, tables: 0, records: 0)

  pins = List.filled_by(5000, page => Pin {
    bounds: Bounds { top: 40 * page + 5, left: 1, bottom: 40 * page + 7, right: 3 },
  })

  check(edit timer, "5,000 pins inside one table", tall, pins: pins)

  var rng = random.new(1)
  for percent in [10, 30, 60] {
    noise = grid_of(1000, 1000, (_, _) => if rng.below(100) < percent {
      table_cell(1, rng.below(3), 0)
    } else {
      :empty
    })

    check(edit timer, "noise, {percent}% full", noise)
  }
}

fn grid_of(height: Size, width: Size, cell: fn(Int, Int) -> Cell) -> List<List<Cell>> {
  List.filled_by(height, row => List.filled_by(width, column => cell(row, column)))
}

fn table_cell(line: Int, field: Int, table: Int) -> Cell {
  if line == 0 { return :text("Field {table}.{field}") }
  match field % 3 {
    0 => :text("Item {line}")
    1 => :number(F64(line))
    else => :boolean(line % 3 == 0)
  }
}

fn yearly_cell(line: Int, field: Int) -> Cell {
  if line > 0 {
    table_cell(line - 1, field, 0)
  } else if field == 0 {
    :number(2025.0)
  } else {
    :empty
  }
}

// Each section has a name, a blank row and two records.
fn named_cell(row: Int, field: Int) -> Cell {
  match row % 4 {
    1 if field == 0 => :text("Section {row}")
    1 | 2 => :empty
    else => table_cell(row, field, 0)
  }
}

// Each day has two payments, a total and a blank row.
fn ledger_cell(row: Int, field: Int) -> Cell {
  if row == 0 { return table_cell(0, field, 0) }
  match (row % 4, field) {
    (0, _) | (2, 0) => :empty
    (1, 0) => :moment(Moment.from_seconds(row))
    (3, 0) => :text("Total")
    else => :number(if row % 4 == 3 { 2.0 } else { 1.0 })
  }
}

fn spaced_cell(line: Int, column: Int) -> Cell {
  if column % 2 == 0 { yearly_cell(line, column / 2) } else { :empty }
}

fn tiled_cell(row: Int, column: Int) -> Cell {
  if row % 5 == 4 or column % 4 == 3 { return :empty }
  table_cell(row % 5, column % 4, row / 5 * 10_000 + column / 4)
}

// Work that grows faster than the sheet takes hundreds of times as long as the first sheet does.
const slowest_ratio = 40

fn check(
  edit timer: Timer,
  name: Str,
  grid: [List<Cell>],
  tables: Int? = none,
  records: Int? = none,
  pins: [Pin] = [],
) {
  start = Clock.monotonic()
  reading = find_with_pins(grid, pins)
  rows = classify(reading).sum(each => each.rows.size)
  found = reading.tables
  time = Clock.monotonic() - start
  total = found.sum(table => table.body.size)
  timer.report("{name}: {found.size} tables, {total} records and {rows} rows", time)
  if tables is not none and (tables != found.size or records != total) {
    panic("the counts are wrong")
  }
}
