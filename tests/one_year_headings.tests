// Draws reports whose headings have one year. Each has to be read as well as it is with a word in
// the year's place.

import random
import sheet_tables { Cell, find }
import ./helpers/draws { pick, records_of }
import ./helpers/reports { ReportRow, is_read_well, new_table }
import ./helpers/sheets { drawn, sheet }

// Each has a heading, and the rest of a record after its first field. `N` stands for any number.
const shapes: List<(Text, Text)> = [
  ("Item|Sum", "N"),
  ("|Sum", "N"),
  ("Item|Code|Sum", "code N|N"),
  ("Item|Sum|Rank", "N|N"),
  ("Item|Sum|Paid|Owner", "N|true|name N"),
]

// A title in two cells, or over the last column, looks like the heading of a record with a year.
const titles: List<Text> = ["", "", "North;", "Acme Ltd; Stock;;", "2025;"]

fn with_year(take rows: List<ReportRow>, year: Int) -> List<ReportRow> {
  for edit row in rows {
    for edit cell in row.cells {
      if cell == Cell.text("Sum") { cell = Cell.number(F64(year)) }
    }
  }

  rows
}

test "a year is as good a label as a word" (seed: u64) {
  var rng = random.new(seed), tried = 0
  for (heading, figures) in shapes {
    var rows = new_table(edit rng, heading, figures, titles)
    if rng.below(2) == 0 { rows.retain(row => row.purpose is not :name) }
    is_pinned = rng.below(5) == 0
    if not is_read_well(rows, is_pinned) { continue }
    tried += 1
    rows = with_year(rows, 1900 + rng.below(100))
    if not is_read_well(rows, is_pinned) {
      panic("this is only read well with a word for its year: {drawn(rows.map(row => row.cells))}")
    }
  }

  expect tried > 0
}

test "after a gap, such a row is a heading just if a footnote lies over it" (seed: u64) {
  var rng = random.new(seed)
  for (heading, figures) in shapes.filter(shape => shape.0.ends_with("Sum") and shape.0[0] != '|') {
    footnote = pick(edit rng, [
      "",
      "",
      "Source: the count;",
      "; Source: the count;",
      "* Rounded; Page 1;",
      "Note:|Rounded;",
      "Acme|Page 1;",
      "Counted by hand in June;",
    ])
    name = if footnote.is_empty() {
      pick(edit rng, ["", "Costs;", "Kind: costs;", "2025;"])
    } else {
      ""
    }

    row = heading.replace("Item", "Rent").replace("Sum", "2000")
    (above, below) = (2 + rng.below(4), 2 + rng.below(4))
    upper = records_of(edit rng, above, ["name N"], figures).join(";")
    lower = records_of(edit rng, below, ["name N"], figures).join(";")
    drawing = "{heading}; {upper}; {footnote}; {name}{row}; {lower}"
    found = find(sheet(drawing)).tables.map(table => drawn(table.heading))
    if found.join(" ") != if footnote.is_empty() { heading } else { "{heading} {row}" } {
      panic("this has the wrong headings: {drawing}")
    }
  }
}
