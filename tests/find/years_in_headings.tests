// Headings that are text but for one year, as "Country" and 2020 is.

import random
import sheet_tables { Cell, find, find_with_pins }
import ../helpers/draws { pick, records_of }
import ../helpers/outlines { outline, summary }
import ../helpers/reports { ReportRow, is_read_well, new_table }
import ../helpers/sheets { drawn, sheet }

const countries = "Country|2020; Norway|54; Italy|595; Peru|330"

test "a first row of text and one year is a heading" {
  expect summary(countries) == "A1:B4 down [Country|2020] 3"
  expect summary("Country|Code|2020; Norway|NO|54; Italy|IT|1950; Peru|PE|330")
    == "A1:C4 down [Country|Code|2020] 3"
}

test "a heading with one year could be a record" {
  grid = sheet(countries)
  other = try find(grid).alternatives.first_where(each => each.difference is :heading)
  expect outline(find_with_pins(grid, other.pins)) == ["A1:B4 down [] 4"]
}

test "a year over other years is a record's" {
  expect summary("Alien|1979; Heat|1995; Up|2009") == "A1:B3 down [|] 3"
}

test "a heading with one year starts a table after a footnote" {
  expect summary("Item|Count; Nuts|40; Bolts|25; Source: the count;; {countries}")
    == "A1:B3 down [Item|Count] 2, A6:B9 down [Country|2020] 3, Source: the count"
}

test "a figure like a year is still a record's after a gap" {
  expect summary("Item|Amount; Pay|3500; Bonus|400;; Rent|2000; Food|450; Car|300")
    == "A1:B7 down [Item|Amount] 5"
}

test "a year is a label if no more than half of the figures under it are years" {
  expect summary("Country|2020; Italy|1950; Norway|54") == "A1:B3 down [Country|2020] 2"
  expect summary("Country|2020; Italy|1950; Norway|1954; Peru|3") == "A1:B4 down [|] 4"
}

test "a year in the first cell isn't a label" {
  expect summary("2020|Country; 54|Norway; 595|Italy") == "A1:B3 down [|] 3"
}

test "a heading with one year could be a record, even if it repeats or is far from the best" {
  (drawing, pieces) =
    each(("{countries};; {countries}", 2), ("Land|2020|Rank; Peru|3|1; Chad|5|2", 1))
  others = find(sheet(drawing)).alternatives.filter(other => other.difference is :heading)
  expect others.map(other => other.pins.count(pin => pin.heading_depth == 0)) == [pieces]
}

test "a title with a year is still a title, and so is a prompt over a heading with one" {
  expect summary("Report|2020;{each("", ";")} Item|In|Out; Nuts|4|1; Pins|9|2")
    .ends_with("down [Item|In|Out] 2, Report, 2020")
  expect summary("Date:|2026-06-30;{each("", ";")} {countries}")
    .ends_with("down [Country|2020] 3, Date:, 2026-06-30")
}

test "a heading stays one over a first record with a figure like a year" {
  (heading, table) =
    each(("Item|Amount;", "A1:B4 down [Item|Amount] 2"), ("|Amount", "A1:B3 down [|Amount] 2"))
  expect summary("{heading}; Rent|2000; Food|450") == table
}

test "the name of a section isn't a footnote over a figure like a year" {
  name = each("Kind: fixed", "Fixed:", "Paid in every month")
  expect summary("Item|Amount; {name};; Pay|3500; {name};; Rent|2000; Food|450")
    == "A1:B8 down [Item|Amount] 5"
}

// A long run of the drawn reports found this, under a pinned page.
test "a title may lie between a prompt and a heading with one year" {
  expect summary("Note:|Rounded; 2025; |1957; Peru|238; Chad|873")
    == "A3:B5 down [|1957] 2, Note:, Rounded, 2025"
  expect summary("Note:|Rounded; North; Item|1914|Rank;; Nuts|579|2; Pins|345|1")
    == "A3:C6 down [Item|1914|Rank] 2, Note:, Rounded, North"
}

test "a prompt over a row with a year is a record only if its answer is a number in that field" {
  expect summary("Note:|Rounded; Item|Code|1960; Nuts|N1|79; Pins|P2|37")
    == "A2:C4 down [Item|Code|1960] 2, Note:, Rounded"
  expect summary("Pay:|3500; Rent|2000; Food|450").starts_with("A1:B3 ")
}

// Draws reports whose headings have one year. Each has to be read as well as it is with a word in
// the year's place.

// Each has a heading, and the rest of a record after its first field. `N` stands for any number.
const shapes: List<(Text, Text)> = [
  ("Item|Sum", "N"),
  ("|Sum", "N"),
  ("Item|Code|Sum", "code N|N"),
  ("Item|Sum|Rank", "N|N"),
  ("Item|Sum|Paid|Owner", "N|true|name N"),
]

// A title in two cells, or over the last column, looks like the heading of a record with a year.
const titles: List<Text> = ["", "", "North;", "Acme Ltd; Stock;;", "2025;"]

fn with_year(take rows: List<ReportRow>, year: Int) -> List<ReportRow> {
  for edit row in rows {
    for edit cell in row.cells {
      if cell == Cell.text("Sum") { cell = Cell.number(F64(year)) }
    }
  }

  rows
}

test "a year is as good a label as a word" (seed: u64) {
  var rng = random.new(seed), tried = 0
  for (heading, figures) in shapes {
    var rows = new_table(edit rng, heading, figures, titles)
    if rng.below(2) == 0 { rows.retain(row => row.purpose is not :name) }
    is_pinned = rng.below(5) == 0
    if not is_read_well(rows, is_pinned) { continue }
    tried += 1
    rows = with_year(rows, 1900 + rng.below(100))
    if not is_read_well(rows, is_pinned) {
      panic("this is only read well with a word for its year: {drawn(rows.map(row => row.cells))}")
    }
  }

  expect tried > 0
}

test "after a gap, such a row is a heading just if a footnote lies over it" (seed: u64) {
  var rng = random.new(seed)
  for (heading, figures) in shapes.filter(shape => shape.0.ends_with("Sum") and shape.0[0] != '|') {
    footnote = pick(edit rng, [
      "",
      "",
      "Source: the count;",
      "; Source: the count;",
      "* Rounded; Page 1;",
      "Note:|Rounded;",
      "Acme|Page 1;",
      "Counted by hand in June;",
    ])
    name = if footnote.is_empty() {
      pick(edit rng, ["", "Costs;", "Kind: costs;", "2025;"])
    } else {
      ""
    }

    row = heading.replace("Item", "Rent").replace("Sum", "2000")
    (above, below) = (2 + rng.below(4), 2 + rng.below(4))
    upper = records_of(edit rng, above, ["name N"], figures).join(";")
    lower = records_of(edit rng, below, ["name N"], figures).join(";")
    drawing = "{heading}; {upper}; {footnote}; {name}{row}; {lower}"
    found = find(sheet(drawing)).tables.map(table => drawn(table.heading))
    if found.join(" ") != if footnote.is_empty() { heading } else { "{heading} {row}" } {
      panic("this has the wrong headings: {drawing}")
    }
  }
}
