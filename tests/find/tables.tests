// The edges, orientation and heading of plain tables.

import random { Rng }
import sheet_tables { Bounds, Cell, Orientation, find }
import ../helpers/outlines { leftovers, outline, tables }
import ../helpers/sheets { drawn, sheet }

test "a title, two tables side by side and footnotes" {
  reading = find(sheet("""
    Quarterly report

    Region|Sales||Product|Launched
    North|120||Anvil|2026-03-01
    South|95||Rocket|2026-05-17
    West|143

    * Sales are in thousands.
    Source: the ledger
    """))
  expect outline(reading) == ["A3:B6 down [Region|Sales] 3", "D3:E5 down [Product|Launched] 2"]
  expect drawn(reading.tables[1].body) == "Anvil|2026-03-01; Rocket|2026-05-17"
  expect leftovers(reading)
    == ["Quarterly report", "* Sales are in thousands.", "Source: the ledger"]
}

test "records run across when each row has one type" {
  reading = find(sheet("""
    Name|Ann|Bob|Cy
    Town|Oslo|Rome|Lima
    Age|31|25|40
    Member|true|false|true
    """))
  expect outline(reading) == ["A1:D4 across [Name|Town|Age|Member] 3"]
  expect drawn(reading.tables[0].body) == "Ann|Oslo|31|true; Bob|Rome|25|false; Cy|Lima|40|true"
}

test "a form is one record that runs across" {
  expect tables("Name|Ann; Age|31; Joined|2026-01-05") == ["A1:B3 across [Name|Age|Joined] 1"]
  expect tables("From:|Ann; To:|Bob; About:|Lunch") == ["A1:B3 across [From:|To:|About:] 1"]
}

test "a table that reads well both ways runs down" {
  expect tables("|Q1|Q2; North|5|3; South|8|1") == ["A1:C3 down [|Q1|Q2] 2"]
  expect tables("Town|2025|2026; Oslo|5|3; Rome|8|1") == ["A1:C3 down [Town|2025|2026] 2"]
  expect tables("Name|Town; Ann|Oslo; Bob|Rome") == ["A1:B3 down [Name|Town] 2"]
  expect tables("Name|Age; Ann|31") == ["A1:B2 down [Name|Age] 1"]
  expect tables("Name|Q1|Q2; Ann|5|3") == ["A1:C2 down [Name|Q1|Q2] 1"]
  expect tables("Name|Town; Ann|Oslo") == ["A1:B2 down [Name|Town] 1"]
}

test "a table may have no heading" {
  expect tables("Ann|31|Oslo; Bob|25|Rome; Cy|40|Lima") == ["A1:C3 down [] 3"]
  expect tables("1|5; 9|2; 4|4") == ["A1:B3 down [] 3"]
}

test "a long list of names isn't a heading" {
  expect tables(List.filled_by(200, n => "item{n}|{n}|7").join(";")) == ["A1:C200 down [] 200"]
}

test "a heading may take two lines" {
  expect tables("Town|2025||2026|; |Q1|Q2|Q1|Q2; Oslo|5|3|8|1; Rome|2|2|7|4")
    == ["A1:E4 down [Town|2025||2026|; |Q1|Q2|Q1|Q2] 2"]
  expect tables("Name|Height|Weight; |cm|kg; Ann|170|60; Bob|182|85")
    == ["A1:C4 down [Name|Height|Weight; |cm|kg] 2"]
}

test "one field is a table if it has a clear heading or is long" {
  expect tables("Amount; 5; 8") == ["A1:A3 down [Amount] 2"]
  expect tables("Amount|5|8|2") == ["A1:D1 across [Amount] 3"]
  expect tables("Guest; Ann; Bob; Cy; Di") == ["A1:A5 down [Guest] 4"]
}

test "scraps and prose aren't tables" {
  drawing = each(
    "",
    "Title",
    "Total|500",
    "Name|Age|Town|Phone|Email|Role",
    "Acme Ltd; High Street; Oslo",
    "Notes; * one; * two; * three; * four",
    "1|Returns are left out; 2|Figures for May are estimates",
    "Note:|Returns are left out; Source:|The ledger of the firm",
  )
  expect tables(drawing).is_empty()
}

test "each field has a name, which includes its group's" {
  (drawing, names) = each(
    (
      "Town|2025||2026||Total; |Q1|Q2|Q1|Q2; Oslo|5|3|8|1|17",
      "Town,2025 / Q1,2025 / Q2,2026 / Q1,2026 / Q2,Total",
    ),
    ("Town|Sales|Sales; Town|Q1|Q2; Oslo|5|3", "Town,Sales / Q1,Sales / Q2"),
    ("Name||Age; Ann|true|31; Bob|false|25", "Name,,Age"),
    ("1|5; 9|2", ","),
  )
  expect find(sheet(drawing)).tables[0].names().join(",") == names
}

test "sentences beside names aren't footnotes" {
  expect tables("Name|How was your stay?; Ann|It was very good")
    == ["A1:B2 down [Name|How was your stay?] 1"]
}

// Plants tables of random shapes in a sheet, and expects to get just those back. The rules alone
// would be met by leaving every cell over.

data Planted { bounds: Bounds, orientation: Orientation, lines: List<List<Cell>> }

// The first field has names, and the next two differ in kind, so the orientation can be told.
fn value(edit rng: Rng, field: Int, shift: Int) -> Cell {
  number = rng.below(1000)
  match if field == 0 { 0 } else { (field + shift) % 4 } {
    0 => :text("word{number}")
    1 => :number(F64(number))
    2 => :boolean(number < 500)
    else => :moment(Moment.from_seconds(number))
  }
}

fn new_table(edit rng: Rng, top: Int, left: Int) -> Planted {
  (fields, records, shift) = (3 + rng.below(4), 3 + rng.below(6), rng.below(4))
  var lines: List<List<Cell>> = [
    List.filled_by(fields, field => Cell.text("H{top}.{left}.{field}")),
  ]
  for _ in 0..records {
    lines.push(List.filled_by(fields, field => value(edit rng, field, shift)))
  }

  lines[1 + rng.below(records)][1 + rng.below(fields - 1)] = if rng.below(2) == 0 {
    :empty
  } else {
    :text("n/a")
  }

  orientation: Orientation = if rng.below(3) == 0 { :across } else { :down }
  (height, width) = if orientation is :down { (lines.size, fields) } else { (fields, lines.size) }
  Planted {
    bounds: Bounds { top, left, bottom: top + height, right: left + width },
    orientation,
    lines,
  }
}

fn Planted.draw(self, edit grid: List<List<Cell>>) {
  for line, cells in @lines {
    for field, cell in cells {
      (row, column) = if @orientation is :down { (line, field) } else { (field, line) }
      grid[@bounds.top + row][@bounds.left + column] = cell
    }
  }
}

test "planted tables are found, with titles and footnotes touching them" (seed: u64) {
  var rng = random.new(seed), grid = List.filled(30, List.filled(36, Cell.empty))
  var planted = List<Planted>(), top = 1
  for _ in 0..2 {
    var left = 0, bottom = top
    for _ in 0..1 + rng.below(3) {
      table_top = top + rng.below(2)
      table = new_table(edit rng, table_top, left)
      table.draw(edit grid)
      if rng.below(2) == 0 { grid[table_top - 1][left] = :text("Title") }
      if rng.below(2) == 0 { grid[table.bounds.bottom][left] = :text("Source: a guess") }
      left = table.bounds.right + 1 + rng.below(2)
      bottom = max(bottom, table.bounds.bottom)
      planted.push(table)
    }

    top = bottom + 3
  }

  found = find(grid).tables.map(table => Planted {
    bounds: table.pieces[0].bounds,
    orientation: table.orientation,
    lines: table.heading.first_items(1) + table.body,
  })

  expect found == planted.sorted_by(table => (table.bounds.top, table.bounds.left))
  expect find(grid).tables.all(table => table.heading.size == 1)
}
