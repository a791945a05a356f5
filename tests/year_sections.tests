// Plants tables whose sections are named by years. Each has to come back whole, with its years
// among its records, whether they're numbers, text or some of each.

import random { Rng }
import sheet_tables { Bounds, Cell, Pin, find_with_pins }
import ./helpers/draws { filled_in, pick }
import ./helpers/sheets { drawn, filled_cells, sheet }

// Each has a heading, and a record in which `N` stands for any number.
const shapes: List<(Text, Text)> = [
  ("Item|Count", "nut N|N"),
  ("Month|In|Out", "month N|N|N"),
  ("|Q1|Q2", "town N|N|N"),
  ("Item|2023|2024", "nut N|N|N"),
  ("Name|Height|Weight; |cm|kg", "child N|N|N"),
  ("Year|Month|In", "|month N|N"),
  ("Task|Done|Due", "task N|true|2026-01-05"),
  ("Day|In|Out", "2026-01-05|N|N"),
  ("Id|Name|Count", "N|name N|N"),
  ("Item||In|Out", "nut N||N|N"),
  ("Item||In||Out", "nut N||N||N"),
  ("Name|Town", "name N|town N"),
  ("Name|Town||Role", "name N|town N||role N"),
]

// Each section starts with a row that says `year`.
fn new_body(edit rng: Rng, record: Str) -> List<List<Cell>> {
  // A blank row among records that are all text starts another table.
  blank = if record.starts_with("name") { "" } else { ";" }
  (above, below) = (pick(edit rng, ["", blank]), pick(edit rng, ["", "", blank]))
  var sections = List<Text>()
  for _ in 0..1 + rng.below(4) {
    records = List.filled_by(2 + rng.below(3), _ => filled_in(edit rng, record))
    sections.push("year;{below}{records.join(";")};")
  }

  sheet(pick(edit rng, ["", blank]) + sections.join(above))
}

fn new_year(edit rng: Rng, percent_in_text: Int) -> Cell {
  year = 1900 + rng.below(201)
  if rng.below(100) < percent_in_text { :text("{year}") } else { :number(F64(year)) }
}

fn filled_rows(rows: [List<Cell>]) -> List<List<Cell>> {
  rows.map(filled_cells).filter(row => not row.is_empty())
}

test "a year that names a section is a record, whether it's a number or text" (seed: u64) {
  var rng = random.new(seed)
  for (heading, record) in shapes {
    titles = sheet(pick(edit rng, ["", "", "Report;", "1999;", "1999;;"]))
    notes = sheet(pick(edit rng, ["", "Source: the count", "; Unaudited"]))
    percent_in_text = 50 * rng.below(3)
    var body = new_body(edit rng, record)
    for edit row in body {
      if row == [Cell.text("year")] { row[0] = new_year(edit rng, percent_in_text) }
    }

    grid = titles + sheet(heading) + body + notes
    top = titles.size
    bounds = Bounds {
      top,
      left: 0,
      bottom: top + sheet(heading).size + body.size,
      right: record.count("|") + 1,
    }

    found = find_with_pins(grid, List.filled(rng.below(4) / 3, Pin { bounds })).tables
    is_whole = found is [table]
      and table.bounds() == [bounds]
      and table.orientation is :down
      and filled_rows(table.body) == filled_rows(body)
    if not is_whole { panic("this isn't read as one table: {drawn(grid)}") }
  }
}
