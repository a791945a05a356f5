// Draws tables with all that people put in and around them, and then adds spacers. The sheet has to
// read the same as it did without them.

import random { Rng }
import sheet_tables { Bounds, Cell, Leftover, Piece, Position, Reading, Table, find }
import ./helpers/draws { filled_in, pick }
import ./helpers/sheets { drawn, sheet }

// Each has a heading, and a record in which `N` stands for any number.
const shapes: List<(Text, Text)> = [
  ("Item|Count", "nut N|N"),
  ("Item|2020", "nut N|N"),
  ("Item|Count|Price", "nut N|N|N"),
  ("Item|2024|2025", "nut N|N|N"),
  ("|2024|2025", "cash at bank N|N|N"),
  ("|Sales", "town N|N"),
  ("|Q1|Q2|Total", "town N|N|N|N"),
  ("Name|Town", "name N|town N"),
  ("Name|Town|Role", "name N|town N|role N"),
  ("Id|Name|Paid", "N|name N|true"),
  ("Id|Count", "N|N"),
  ("Task|Done|Due", "task N|true|2026-01-05"),
  ("Day|In|Out", "2026-01-05|N|N"),
  ("Town|Sales|; |Q1|Q2", "town N|N|N"),
  ("Name|Height|Weight; |cm|kg", "name N|N|N"),
]

const titles: List<Text> = [
  "",
  "North;",
  "Acme Ltd; Stock at the year's end;",
  "Report;;",
  "2025;",
  "Report; 2026;;",
  "Stock; 2026-06-30;",
  "|Draft;",
  "All|All;",
  "Staff|Draft;",
  "Staff|Draft;;",
]

const footnotes: List<Text> = [
  "", "", "Source: the count;", "* Rounded; Page 1;", "; Unaudited;", "Note:|Rounded;",
]

fn new_drawing(edit rng: Rng, heading: Str, record: Str) -> Text {
  (title, footnote) = (pick(edit rng, titles), pick(edit rng, footnotes))

  // A blank row among records that are all text starts another table, with spacers or without.
  blank = if record.starts_with("name N|town") { "" } else { ";" }
  section = pick(edit rng, ["", "", "Income;", "Income;{blank}"])
  (under_heading, between_sections) = (pick(edit rng, ["", "", ";"]), pick(edit rng, ["", blank]))
  var pages = List<Text>()
  for _ in 0..1 + rng.below(2) {
    var sections = List<Text>()
    for _ in 0..1 + rng.below(2) {
      records = List.filled_by(1 + rng.below(4), _ => filled_in(edit rng, record))
      sections.push("{section}{records.join(";")};")
    }

    pages.push("{title}{heading};{under_heading}{sections.join(between_sections)}{footnote}")
  }

  pages.join(pick(edit rng, ["", ";", ";;"]))
}

// Returns where each column goes. Those in one run stay together, and the rest are set apart.
fn spaced_columns(edit rng: Rng, width: Size) -> List<Int> {
  first = rng.below(width)
  last = first + rng.below(width - first)
  List.filled_by(width, column => column + min(column, first) + max(column - last, 0))
}

fn spread(grid: [List<Cell>], columns: [Int]) -> List<List<Cell>> {
  grid.map(cells => {
    var row = List<Cell>()
    for column, cell in cells {
      row.grow_to(columns[column], :empty)
      row.push(cell)
    }

    row
  })
}

// Moves each column to where `place` says, and leaves out the scores and the alternatives.
fn compared(reading: Reading, place: fn(Int) -> Int) -> Reading {
  tables = reading.tables.map(table => Table {
    ..table,
    pieces: table.pieces.map(piece => Piece {
      bounds: Bounds {
        ..piece.bounds,
        left: place(piece.bounds.left),
        right: place(piece.bounds.right - 1) + 1,
      },
      heading_lines: [],
      record_lines: [],
      fields: [],
      score: 0,
    }),
  })

  leftovers = reading.leftovers.map(each => Leftover {
    ..each,
    at: Position { ..each.at, column: place(each.at.column) },
  })

  Reading { tables, leftovers, alternatives: [] }
}

fn expect_spacers_not_to_matter(edit rng: Rng, grid: [List<Cell>], width: Size) {
  columns = spaced_columns(edit rng, width)
  spaced = spread(grid, columns)
  is_same = compared(find(spaced), at => at) == compared(find(grid), at => columns[at])
  if not is_same {
    panic("this reads differently without its spacers: {drawn(spaced)}")
  }
}

test "spacers between a table and single columns change only the coordinates" (seed: u64) {
  var rng = random.new(seed)
  for (heading, record) in shapes {
    grid = sheet(new_drawing(edit rng, heading, record))
    expect_spacers_not_to_matter(edit rng, grid, record.count("|") + 1)
  }
}

// A blank in the last record makes its column stop short, which README.md gives as a limit.
test "spacers don't matter to a table with a blank cell before its last record" (seed: u64) {
  var rng = random.new(seed)
  for (heading, record) in shapes {
    width = record.count("|") + 1
    var records =
      sheet(List.filled_by(2 + rng.below(4), _ => filled_in(edit rng, record)).join(";"))
    records[rng.below(records.size - 1)][1 + rng.below(width - 1)] = :empty
    grid = sheet(pick(edit rng, titles) + heading) + records + sheet(pick(edit rng, footnotes))
    expect_spacers_not_to_matter(edit rng, grid, width)
  }
}
