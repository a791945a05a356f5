// Years that name the sections of a table.

import random { Rng }
import sheet_tables { Bounds, Cell, Pin, find, find_with_pins }
import ../helpers/draws { filled_in, pick }
import ../helpers/messy { messy_sheet, noise }
import ../helpers/outlines { outline, summary, tables }
import ../helpers/sheets { drawn, filled_cells, range, sheet }

test "years name sections that blank rows set apart, and are still numbers" {
  (under_heading, bounds) = each(("", "A1:C8"), (";", "A1:C9"))
  drawing = "Month|In|Out;{under_heading} 2025; Jan|4|3; Feb|9|4;; 2026; Jan|5|3; Feb|7|2"
  expect summary(drawing) == "{bounds} down [Month|In|Out] 6"

  body = find(sheet(drawing)).tables[0].body
  expect body[0] == [Cell.number(2025.0), :empty, :empty]
  expect body[3] == [Cell.number(2026.0), :empty, :empty]
}

test "years name the sections of a table of text" {
  expect summary("Name|Town; 2025; Ann|Oslo; Bob|Rome; 2026; Cy|Oslo; Di|Bern")
    == "A1:B7 down [Name|Town] 6"
}

test "a year that touches the table above, with a blank row under it, is its last record" {
  expect summary("Item|In|Out; Nuts|4|3; Pins|9|2; 2026;; Task|Hours; Oil|4")
    == "A1:C4 down [Item|In|Out] 3, A6:B7 down [Task|Hours] 1"
}

test "a section's year doesn't hide the heading over it" {
  (drawing, table) = each(
    ("Date:|2026-06-30; Item|In|Out; 2025; Nuts|4|1; Pins|9|2", "A2:C5 down [Item|In|Out] 3"),
    (
      "1999;; Name|Height|Weight; |cm|kg;; 2025; Ann|170|60; Bob|182|85; 2026; Cy|165|58; Di|158|51; Ed|190|88",
      "A3:C12 down [Name|Height|Weight; |cm|kg] 7",
    ),
    ("|2023|2024; 1999; Nuts|4|1; |2023|2024; 2000; Pins|9|2", "A1:C3+A4:C6 down [|2023|2024] 4"),
  )
  expect tables(drawing) == [table]
}

test "a section may be empty, or be part of a single column" {
  expect tables("Name|Town; 2024; 2025; Ann|Oslo; Bob|Rome; 2026") == ["A1:B6 down [Name|Town] 5"]
  expect tables("Guest; 2025; Ann; Bob; 2026; Cy") == ["A1:A6 down [Guest] 5"]
}

test "a year over a new heading is a title, even after sections" {
  expect summary("Month|In; 2025; Jan|4; Feb|9;; 2026; Task|Hours; Oil|5; Saw|7")
    == "A1:B4 down [Month|In] 3, A7:B9 down [Task|Hours] 2, 2026"
}

test "years name the sections of a pinned table too" {
  grid = sheet("Month|In|Out; 2025; Jan|4|3; Feb|9|4; 2026; Jan|5|3; Feb|7|2")
  expect outline(find_with_pins(grid, [Pin { bounds: range("A1:C7") }]))
    == ["A1:C7 down [Month|In|Out] 6"]
}

test "a year in a field of numbers is a plain value" {
  expect summary("Founded; 1990; 1995; 2001; Unaudited") == "A1:A4 down [Founded] 3, Unaudited"
  expect summary("Sum; 5; 8; 2000; Unaudited") == "A1:A4 down [Sum] 3, Unaudited"
}

test "a year names a section under a heading of one cell" {
  expect summary("|Sales; 2025; Oslo|5; Rome|8") == "A1:B4 down [|Sales] 3"
}

test "a section's year goes with its records, and not with a date in a title" {
  expect summary("Stock; 2026-06-30; |Q1|Q2; 2025;; 2026-10-07|593|626; 2026-04-05|417|262")
    == "A3:C7 down [|Q1|Q2] 3, Stock, 2026-06-30"
}

test "a section's year doesn't part a column of numbers from a heading with a blank corner" {
  expect summary("||Q1||Q2; 2025; 1||567||978; 2||12||40") == "A1:E4 down [|Q1|Q2] 3"
}

// Plants tables whose sections are named by years. Each has to come back whole, with its years
// among its records, whether they're numbers, text or some of each.

// Each has a heading, and a record in which `N` stands for any number.
const shapes: List<(Text, Text)> = [
  ("Item|Count", "nut N|N"),
  ("Month|In|Out", "month N|N|N"),
  ("|Q1|Q2", "town N|N|N"),
  ("Item|2023|2024", "nut N|N|N"),
  ("Name|Height|Weight; |cm|kg", "child N|N|N"),
  ("Year|Month|In", "|month N|N"),
  ("Task|Done|Due", "task N|true|2026-01-05"),
  ("Day|In|Out", "2026-01-05|N|N"),
  ("Id|Name|Count", "N|name N|N"),
  ("Item||In|Out", "nut N||N|N"),
  ("Item||In||Out", "nut N||N||N"),
  ("Name|Town", "name N|town N"),
  ("Name|Town||Role", "name N|town N||role N"),
]

// Each section starts with a row that says `year`.
fn new_body(edit rng: Rng, record: Str) -> List<List<Cell>> {
  // A blank row among records that are all text starts another table.
  blank = if record.starts_with("name") { "" } else { ";" }
  (above, below) = (pick(edit rng, ["", blank]), pick(edit rng, ["", "", blank]))
  var sections = List<Text>()
  for _ in 0..1 + rng.below(4) {
    records = List.filled_by(2 + rng.below(3), _ => filled_in(edit rng, record))
    sections.push("year;{below}{records.join(";")};")
  }

  sheet(pick(edit rng, ["", blank]) + sections.join(above))
}

fn new_year(edit rng: Rng, percent_in_text: Int) -> Cell {
  year = 1900 + rng.below(201)
  if rng.below(100) < percent_in_text { :text("{year}") } else { :number(F64(year)) }
}

fn filled_rows(rows: [List<Cell>]) -> List<List<Cell>> {
  rows.map(filled_cells).filter(row => not row.is_empty())
}

test "a year that names a section is a record, whether it's a number or text" (seed: u64) {
  var rng = random.new(seed)
  for (heading, record) in shapes {
    titles = sheet(pick(edit rng, ["", "", "Report;", "1999;", "1999;;"]))
    notes = sheet(pick(edit rng, ["", "Source: the count", "; Unaudited"]))
    percent_in_text = 50 * rng.below(3)
    var body = new_body(edit rng, record)
    for edit row in body {
      if row == [Cell.text("year")] { row[0] = new_year(edit rng, percent_in_text) }
    }

    grid = titles + sheet(heading) + body + notes
    top = titles.size
    bounds = Bounds {
      top,
      left: 0,
      bottom: top + sheet(heading).size + body.size,
      right: record.count("|") + 1,
    }

    found = find_with_pins(grid, List.filled(rng.below(4) / 3, Pin { bounds })).tables
    is_whole = found is [table]
      and table.bounds() == [bounds]
      and table.orientation is :down
      and filled_rows(table.body) == filled_rows(body)
    if not is_whole { panic("this isn't read as one table: {drawn(grid)}") }
  }
}

// Puts years in rows of their own, and expects the same reading whether they're numbers or text.
// That has to hold even where the tables aren't the ones that a person would see.

fn is_filled(row: [Cell], column: Int) -> Bool { row.get(column)?.is_empty() == false }

fn is_year(cell: Cell) -> Bool { "{cell}".to_int() is some(number) and 1900 <= number <= 2100 }

fn expect_same_reading(numbers: [List<Cell>], texts: [List<Cell>]) {
  (one, other) = (find(numbers), find(texts))
  is_same = one.tables.map(table => (table.orientation, table.pieces))
      == other.tables.map(table => (table.orientation, table.pieces))
    and one.leftovers.map(each => each.at) == other.leftovers.map(each => each.at)
    and one.alternatives == other.alternatives
  if not is_same {
    panic("this reads differently with its years as text: {drawn(numbers)}")
  }
}

// Each year goes over a row that has a second field, with up to two blank rows between them.
fn try_years_in(edit rng: Rng, grid: [List<Cell>]) {
  var numbers = List<List<Cell>>(), texts = List<List<Cell>>()
  for at, row in grid {
    // Under another year, it could be the end of a list of them.
    is_in_list = at > 0 and grid[at - 1].first() is some(above) and is_year(above)
    if is_filled(row, 1) and not is_in_list and rng.below(3) == 0 {
      blanks = List.filled(rng.below(5) / 2, List<Cell>())
      numbers.push([:number(F64(1950 + at))])
      texts.push([:text("{1950 + at}")])
      numbers.extend(blanks)
      texts.extend(blanks)
    }

    numbers.push(row)
    texts.push(row)
  }

  expect_same_reading(numbers, texts)
}

test "a year over a wider row reads the same as a number and as text, in any sheet" (seed: u64) {
  var rng = random.new(seed)
  for _ in 0..5 {
    (messy, noisy) = (messy_sheet(edit rng), noise(edit rng))
    try_years_in(edit rng, messy)
    try_years_in(edit rng, noisy)
  }
}

test "years don't part a table whose heading has one too" {
  numbers = sheet("Item|2020; 2010; Nuts|342; Pins|56; Tacks|482;; 2011; Nuts|484; Pins|665")
  var texts = copy numbers
  texts[1][0] = :text("2010")
  texts[6][0] = :text("2011")
  expect find(numbers).tables.map(table => table.bounds()) == [[range("A1:B9")]]
  expect_same_reading(numbers, texts)
}

test "a year in text still heads a column" {
  (drawing, column, table) = each(
    ("Report;; x; 5; 8; 3", 0, "A3:A6 down [2025] 3"),
    ("Report;; Item|x; Nuts|4; Pins|9", 1, "A3:B5 down [Item|2025] 2"),
    ("Report;; |x; Nuts|4; Pins|9", 1, "A3:B5 down [|2025] 2"),
  )
  var grid = sheet(drawing)
  grid[2][column] = :text("2025")
  expect outline(find(grid)) == [table]
}
