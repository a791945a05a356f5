// Blank columns between a table and a single column of its own.

import random { Rng }
import sheet_tables {
  Bounds, Cell, Leftover, Piece, Pin, Position, Reading, Table, find, find_with_pins,
}
import ../helpers/draws { filled_in, pick }
import ../helpers/outlines { outline, summary, tables }
import ../helpers/sheets { drawn, range, sheet }

const stock = "Item||Count|Price; Nuts||4|1; Pins||9|2; Tacks||3|4"

test "titles and footnotes don't part a column from its table" {
  years = "Item||2024||2025; Nuts||4||1; Pins||9||2; Tacks||3||4"
  expect summary("Acme Ltd; Stock report; {years}; Source: the count")
    == "A3:E6 down [Item|2024|2025] 3, Acme Ltd, Stock report, Source: the count"
  expect summary("{stock}; Source: the count")
    == "A1:D4 down [Item|Count|Price] 3, Source: the count"
}

test "a repeated heading doesn't part a column from its table" {
  expect summary("North; {stock};; South; Item||Count|Price; Nuts||5|1; Pins||7|2; Tacks||6|4")
    == "A2:D5+A8:D11 down [Item|Count|Price] 6, North, South"
  expect summary("{stock}; Item||Count|Price; Bolts||5|1; Nails||7|2; Hooks||6|4")
    == "A1:D4+A5:D8 down [Item|Count|Price] 6"
}

test "a blank corner and sections don't part a column from its table" {
  income = "Income; Sales||40||50; Fees||9||2; Total income||49||52"
  costs = "Costs; Rent||3||4; Wages||20||22; Total costs||23||26"
  expect summary("Profit and loss;; ||2024||2025; {income};; {costs}")
    == "A3:E12 down [|2024|2025] 8, Profit and loss"
}

test "a list that runs on is a table of its own, and so are two columns" {
  expect summary("Guest||Item|Count; Ann||Nuts|4; Bob||Pins|9; Cy; Di; Ed")
    == "A1:A6 down [Guest] 5, C1:D3 down [Item|Count] 2"
  expect summary("Report; Name|Age||Item|Count; Ann|31||Nuts|4; Bob|25||Pins|9")
    == "A2:B4 down [Name|Age] 2, D2:E4 down [Item|Count] 2, Report"
}

test "a list runs on past a table even beside its footnote, or after a blank row" {
  (drawing, list) = each(
    (
      "Guest||Item|Count; Ann||Nuts|4; Bob||Pins|9; Cy||* Rounded; Di||Page 1",
      "A1:A5 down [Guest] 4",
    ),
    ("Sum||Item|Count; 5||Nuts|4; 8||Pins|9;; 3; 4", "A1:A6 down [Sum] 4"),
    ("Born||Item|Count; 1990||Nuts|4; 1995||Pins|9; 2001; Source: x", "A1:A4 down [Born] 3"),
  )
  expect tables(drawing) == [list, "C1:D3 down [Item|Count] 2"]
  expect tables("Item|Count||Guest; Nuts|4||Ann; Pins|9||Bob; Source: x|||Cy; |||Di")
    == ["A1:B3 down [Item|Count] 2", "D1:D5 down [Guest] 4"]
}

test "a list that only ends where a table does isn't one of its fields" {
  expect tables("Stock|||Sum; Item|Count||5; Nuts|4||8; Pins|9||3")
    == ["D1:D4 down [Sum] 3", "A2:B4 down [Item|Count] 2"]
  expect tables("Name|Town; Ann|Oslo; Bob|Rome||Sum; Cy|Lima||5; Di|Bern||8")
    == ["A1:B5 down [Name|Town] 4", "D3:D5 down [Sum] 2"]
}

test "holes, totals and long labels don't part a column from its table" {
  (drawing, table) = each(
    ("Item||In|Out; Nuts||4|1; Pins;; Tacks||3|4; Caps||2|2", "A1:D6 down [Item|In|Out] 4"),
    ("Id||In|Out; 7||4|1; 8||9|2; 3||1|1; Total||14|4", "A1:D5 down [Id|In|Out] 4"),
    (
      "Item|Unit||Cost; Figs|kg||4; Nuts|kg||9; All of the goods|||13",
      "A1:D4 down [Item|Unit|Cost] 3",
    ),
    ("Item||Sum; Cash at the bank||4; Less: tax||9; All sums in euros", "A1:C4 down [Item|Sum] 3"),
  )
  expect tables(drawing) == [table]
}

test "a single record keeps its label" {
  expect tables("||Q1|Q2; Oslo||5|3") == ["A1:D2 down [|Q1|Q2] 1"]
  expect tables("||Sales; Income; Oslo||5") == ["A1:C3 down [|Sales] 2"]
  expect tables("All||All; Name||Town;; Ann||Oslo") == ["A2:C4 down [Name|Town] 1"]
}

test "a title in two cells doesn't part a column from a table of text" {
  records = "Name|Town||Role; Ann|Oslo||Cook; Bob|Rome||Clerk; Cy|Lima||Nurse"
  expect summary("Staff|Draft;; {records}") == "A3:D6 down [Name|Town|Role] 3, Staff, Draft"

  // With no blank row under it, the title can't be told from the table, with a spacer or without.
  spaced = tables("Staff|Draft; {records}")
  expect spaced.size == 1 and spaced[0].starts_with("A1:D5")
  expect tables("Staff|Draft; {records.replace("||", "|")}") == [spaced[0].replace("D5", "C5")]
}

test "a blank cell under a heading's year doesn't make that year a title" {
  expect tables("|2024||2025; Cash|||558; Stock|905||44") == ["A1:D3 down [|2024|2025] 2"]
}

test "a title in two cells doesn't part the last column from a heading of years" {
  expect tables("Date:|2026-06-30; |2024||2025; Cash|346||71") == ["A2:D3 down [|2024|2025] 1"]
}

test "a pin mends each of the layouts in which a spacer is known to matter" {
  (drawing, bounds, table) = each(
    ("Name||Town; Ann||Oslo; Bob||Rome; Cy", "A1:C4", "[Name|Town] 3"),
    (
      "Name||Town||Role; Ann||Oslo||Cook; Bo||Rome; Cy||||Nurse; Di||Bern||Clerk",
      "A1:E5",
      "[Name|Town|Role] 4",
    ),
    (
      "Id||Born; ||year; 456||1990; Asia; Iran; 43||1990; 434||1990; Asia; Oman; 112||1990",
      "A1:C10",
      "[Id|Born; |year] 8",
    ),
    ("Name||Town||Role|Team; Ann||Oslo||Cook|Red", "A1:F2", "[Name|Town|Role|Team] 1"),
  )
  expect tables(drawing) != ["{bounds} down {table}"]
  expect outline(find_with_pins(sheet(drawing), [Pin { bounds: range(bounds) }]))
    == ["{bounds} down {table}"]
}

test "notes beside a table aren't a field" {
  expect tables("Item|Count||* Rounded; Nuts|4||* In June; Pins|9||Source: x")
    == ["A1:B3 down [Item|Count] 2"]
}

test "a column between two tables goes with the left one, unless the other is bare figures" {
  expect tables("Name|Age||Town||Item|Count; Ann|31||Oslo||Nuts|4; Bob|25||Rome||Pins|9")
    == ["A1:D3 down [Name|Age|Town] 2", "F1:G3 down [Item|Count] 2"]
  expect tables("Item||In|Out||Item||In|Out; Nuts||4|1||Caps||5|2; Pins||9|2||Tacks||7|3")
    == ["A1:D3+F1:I3 down [Item|In|Out] 4"]
  expect tables("Item||Note||In|Out; Nuts||7||4|1; Pins||3||9|2")
    == ["A1:F3 down [Item|Note|In|Out] 2"]
}

test "a pin on the figures or on the spacer keeps the labels out" {
  grid = sheet("{stock}; Caps||2|2")
  expect outline(find_with_pins(grid, [Pin { bounds: range("C1:D5") }]))
    == ["A1:A5 down [Item] 4", "C1:D5 down [Count|Price] 4"]
  expect outline(find_with_pins(grid, [Pin { bounds: range("B3") }]))
    == ["A1:A5 down [Item] 4", "C1:D5 down [Count|Price] 4", "B3:B3 down [] 0"]
}

// A long run of the drawn tables in sections.tests found this.
test "a heading's year over a section's year isn't a field of years" {
  (above, bounds) = each(("Note:|Rounded;", "A2:D5"), ("Staff|Draft;;", "A3:D6"))
  expect tables("{above} |2023||2024; 2025; 157|566||535; 400|196||397")
    == ["{bounds} down [|2023|2024] 3"]
}

test "a footer that ends with a sentence doesn't part a column from its table" {
  expect summary("{stock}; Note: rounded|||As of the last day")
    == "A1:D4 down [Item|Count|Price] 3, Note: rounded, As of the last day"
}

test "a single column past a spacer is a field" {
  expect tables("Town||Q1|Q2||Open; Oslo||5|3||true; Rome||8|1||false")
    == ["A1:F3 down [Town|Q1|Q2|Open] 2"]
  expect tables("||Q1|Q2; Oslo||5|3; Rome||8|1") == ["A1:D3 down [|Q1|Q2] 2"]
}

test "tables of the same height stay apart" {
  expect tables("Town|Sales||Year|Total; Oslo|5||2025|9; Rome|8||2026|13")
    == ["A1:B3 down [Town|Sales] 2", "D1:E3 down [Year|Total] 2"]
}

// Draws tables with all that people put in and around them, and then adds spacers. The sheet has to
// read the same as it did without them.

// Each has a heading, and a record in which `N` stands for any number.
const shapes: List<(Text, Text)> = [
  ("Item|Count", "nut N|N"),
  ("Item|2020", "nut N|N"),
  ("Item|Count|Price", "nut N|N|N"),
  ("Item|2024|2025", "nut N|N|N"),
  ("|2024|2025", "cash at bank N|N|N"),
  ("|Sales", "town N|N"),
  ("|Q1|Q2|Total", "town N|N|N|N"),
  ("Name|Town", "name N|town N"),
  ("Name|Town|Role", "name N|town N|role N"),
  ("Id|Name|Paid", "N|name N|true"),
  ("Id|Count", "N|N"),
  ("Task|Done|Due", "task N|true|2026-01-05"),
  ("Day|In|Out", "2026-01-05|N|N"),
  ("Town|Sales|; |Q1|Q2", "town N|N|N"),
  ("Name|Height|Weight; |cm|kg", "name N|N|N"),
]

const titles: List<Text> = [
  "",
  "North;",
  "Acme Ltd; Stock at the year's end;",
  "Report;;",
  "2025;",
  "Report; 2026;;",
  "Stock; 2026-06-30;",
  "|Draft;",
  "All|All;",
  "Staff|Draft;",
  "Staff|Draft;;",
]

const footnotes: List<Text> = [
  "", "", "Source: the count;", "* Rounded; Page 1;", "; Unaudited;", "Note:|Rounded;",
]

fn new_drawing(edit rng: Rng, heading: Str, record: Str) -> Text {
  (title, footnote) = (pick(edit rng, titles), pick(edit rng, footnotes))

  // A blank row among records that are all text starts another table, with spacers or without.
  blank = if record.starts_with("name N|town") { "" } else { ";" }
  section = pick(edit rng, ["", "", "Income;", "Income;{blank}"])
  (under_heading, between_sections) = (pick(edit rng, ["", "", ";"]), pick(edit rng, ["", blank]))
  var pages = List<Text>()
  for _ in 0..1 + rng.below(2) {
    var sections = List<Text>()
    for _ in 0..1 + rng.below(2) {
      records = List.filled_by(1 + rng.below(4), _ => filled_in(edit rng, record))
      sections.push("{section}{records.join(";")};")
    }

    pages.push("{title}{heading};{under_heading}{sections.join(between_sections)}{footnote}")
  }

  pages.join(pick(edit rng, ["", ";", ";;"]))
}

// Returns where each column goes. Those in one run stay together, and the rest are set apart.
fn spaced_columns(edit rng: Rng, width: Size) -> List<Int> {
  first = rng.below(width)
  last = first + rng.below(width - first)
  List.filled_by(width, column => column + min(column, first) + max(column - last, 0))
}

fn spread(grid: [List<Cell>], columns: [Int]) -> List<List<Cell>> {
  grid.map(cells => {
    var row = List<Cell>()
    for column, cell in cells {
      row.grow_to(columns[column], :empty)
      row.push(cell)
    }

    row
  })
}

// Moves each column to where `place` says, and leaves out the scores and the alternatives.
fn compared(reading: Reading, place: fn(Int) -> Int) -> Reading {
  tables = reading.tables.map(table => Table {
    ..table,
    pieces: table.pieces.map(piece => Piece {
      bounds: Bounds {
        ..piece.bounds,
        left: place(piece.bounds.left),
        right: place(piece.bounds.right - 1) + 1,
      },
      heading_lines: [],
      record_lines: [],
      fields: [],
      score: 0,
    }),
  })

  leftovers = reading.leftovers.map(each => Leftover {
    ..each,
    at: Position { ..each.at, column: place(each.at.column) },
  })

  Reading { tables, leftovers, alternatives: [] }
}

fn expect_spacers_not_to_matter(edit rng: Rng, grid: [List<Cell>], width: Size) {
  columns = spaced_columns(edit rng, width)
  spaced = spread(grid, columns)
  is_same = compared(find(spaced), at => at) == compared(find(grid), at => columns[at])
  if not is_same {
    panic("this reads differently without its spacers: {drawn(spaced)}")
  }
}

test "spacers between a table and single columns change only the coordinates" (seed: u64) {
  var rng = random.new(seed)
  for (heading, record) in shapes {
    grid = sheet(new_drawing(edit rng, heading, record))
    expect_spacers_not_to_matter(edit rng, grid, record.count("|") + 1)
  }
}

// A blank in the last record makes its column stop short, which README.md gives as a limit.
test "spacers don't matter to a table with a blank cell before its last record" (seed: u64) {
  var rng = random.new(seed)
  for (heading, record) in shapes {
    width = record.count("|") + 1
    var records =
      sheet(List.filled_by(2 + rng.below(4), _ => filled_in(edit rng, record)).join(";"))
    records[rng.below(records.size - 1)][1 + rng.below(width - 1)] = :empty
    grid = sheet(pick(edit rng, titles) + heading) + records + sheet(pick(edit rng, footnotes))
    expect_spacers_not_to_matter(edit rng, grid, width)
  }
}
