// Footnotes, footers and side notes are left over, and records that read like them aren't.

import random { Rng }
import sheet_tables { Pin, find, find_with_pins }
import ../helpers/draws { filled_in, pick, records_of }
import ../helpers/outlines { expect_one_table, leftovers, outline, summary, tables }
import ../helpers/sheets { drawn, range, sheet }

test "a footnote gives itself away by its wording or its place" {
  note = each(
    "Source: ledger",
    "Counted by hand in June",
    "Page 1",
    "Note:|Rounded",
    "|Rounded",
    "Draft|Draft",
  )
  expect tables("Item|Count; Nuts|40; Bolts|25; {note}") == ["A1:B3 down [Item|Count] 2"]
}

test "a last record with only a name stays in its table" {
  expect tables("Item|Count; Nuts|40; Bolts; * Rounded") == ["A1:B3 down [Item|Count] 2"]
  expect tables("Task|Hours; Paint the front door|4; Mend the back gate")
    == ["A1:B3 down [Task|Hours] 2"]
}

test "a sparse column with a heading isn't a side note" {
  expect tables("Item|Count|Remark; Nuts|40; Bolts|25; Pins|9; Tacks|3|low")
    == ["A1:C5 down [Item|Count|Remark] 4"]
}

test "records whose first cell opens as a note does stay in their table" {
  expect tables("Phone|Name; (555) 123|Ann; (555) 456|Bob; (555) 789|Cy")
    == ["A1:B4 down [Phone|Name] 3"]
  expect tables("Code|Meaning; (a)|apple; (b)|banana; (c)|cherry")
    == ["A1:B4 down [Code|Meaning] 3"]
  last = each("Mission: Impossible|De Palma", "(unknown)|Lee", "Page Eight|Hare")
  expect tables("Film|Director; Alien|Scott; Heat|Mann; {last}") == ["A1:B4 down [Film|Director] 3"]
}

test "a footer in two cells is left over under a table of text" {
  staff = "Name|Town|Role; Ann|Oslo|Cook; Bob|Rome|Clerk; Cy|Lima|Nurse"
  expect summary("{staff}; Printed: 2 May||Page 1 of 2")
    == "A1:C4 down [Name|Town|Role] 3, Printed: 2 May, Page 1 of 2"
  expect summary("Name|Town; Ann|Oslo; Bob|Rome; Cy|Lima; Source: the staff list|Draft")
    == "A1:B4 down [Name|Town] 3, Source: the staff list, Draft"
  expect summary("Film|Director; Alien|Scott; Heat|Mann; Mission: Impossible|De Palma")
    == "A1:B4 down [Film|Director] 3"
}

test "a footer doesn't take a list of pages with it, or head what follows it" {
  expect summary("Part|Where; Cover|Front; Intro|Page 1; Plan|Page 4; Acme|Page 1 of 2")
    == "A1:B4 down [Part|Where] 3, Acme, Page 1 of 2"
  expect summary("Name|Town; Ann|Oslo; Bob|Rome;; Acme|Page 1;; Name|Town; Cy|Lima")
    == "A1:B3+A7:B8 down [Name|Town] 3, Acme, Page 1"
}

test "a footer is left over under a single record, but isn't one itself" {
  expect summary("Name|Town;; Ann|Oslo; Acme|Page 1") == "A1:B3 down [Name|Town] 1, Acme, Page 1"
  expect summary("Part|Where; Intro|Page 1") == "A1:B2 down [Part|Where] 1"
}

// The cell past the spacer looks like one more entry of a list beside the table.
test "a pin mends a table of text that a footer parts at its spacer" {
  grid = sheet("Name|Town||Role; Ann|Oslo||Cook; Bob|Rome||Clerk; Source: the list|||Draft")
  expect outline(find(grid)) == ["A1:B3 down [Name|Town] 2"]
  expect outline(find_with_pins(grid, [Pin { bounds: range("A1:D3") }]))
    == ["A1:D3 down [Name|Town|Role] 2"]
}

// Draws tables with a footer of two texts under each page. It's left over, unless the first record
// is like it.

// Each has a heading, a record in which `N` stands for any number, and the ways that two cells can
// be placed under it.
const footer_shapes: List<(Text, Text, List<Text>)> = [
  ("Name|Town", "name N|town N", ["A|B"]),
  ("Name|Town|Role", "name N|town N|role N", ["A|B", "A||B", "|A|B"]),
  ("Name||Town", "name N||town N", ["A||B"]),
  ("Item||In|Out", "nut N||N|N", ["A||B", "A|||B"]),
  ("Item|Count", "nut N|N", ["A|B"]),
  ("Name|Age|Town", "name N|N|town N", ["A|B", "A||B"]),
  ("Day|In|Out", "2026-01-05|N|N", ["A|B", "A||B"]),
]

const footers: List<(Text, Text)> = [
  ("Source: list N", "draft"),
  ("SOURCE:list N", "draft"),
  ("Note: room N is shut", "as of the last day"),
  ("Printed: day N", "Page N of 999"),
  ("firm N", "Page N"),
  ("firm N", "page N/999"),
]

// Puts the cells of a footer in their places, each with its own numbers.
fn footer_row(edit rng: Rng, places: Str, footer: (Text, Text)) -> Text {
  number = " {rng.below(1000)}"
  places.replace("B", footer.1).replace("A", footer.0).replace(" N", number)
}

test "a footer in two cells is left over, under any page of any table" (seed: u64) {
  var rng = random.new(seed)
  for (heading, record, placings) in footer_shapes {
    footer = rng.choice(footers) else panic("there are footers")
    (places, under_heading) = (pick(edit rng, placings), pick(edit rng, ["", "", ";"]))
    after = pick(edit rng, ["", "", ";", "* Rounded;"])
    var drawing = "", records = List<Text>()
    for _ in 0..1 + rng.below(3) {
      page = List.filled_by(2 + rng.below(4), _ => filled_in(edit rng, record))
      last = footer_row(edit rng, places, footer)
      drawing += "{heading};{under_heading}{page.join(";")};{last};{after}"
      records += page
    }

    expect_one_table(drawing, heading, records)
  }
}

test "rows like a footer are records, if the first record is like them" (seed: u64) {
  var rng = random.new(seed)
  for footer in footers {
    records = List.filled_by(2 + rng.below(4), _ => footer_row(edit rng, "A|B", footer))
    over_first = pick(edit rng, ["", "; "])

    // No record that opens as a note does is joined to a heading over a gap.
    if footer.0.has(':') and not over_first.is_empty() { continue }
    expect_one_table("Item|Where;{over_first}{records.join(";")}", "Item|Where", records)
  }
}

// Draws tables whose records have the words and signs that notes have. A record is a record however
// it's worded, and a footnote under it is still left over.

// Each has a heading, and the rest of a record after its first field. `N` stands for any number.
const worded_shapes: List<(Text, Text)> = [
  ("Name|Owner", "owner N"),
  ("Name|Count", "N"),
  ("Name|Owner|Town", "owner N|town N"),
  ("Name|Owner|Remark", "owner N"),
]

const phrases: List<Text> = [
  "name N",
  "(555) N",
  "(unknown N)",
  "[draft] plan N",
  "Re: plan N",
  "*Nsync tour",
  "Page views N",
  "Note pad N",
  "Continued fraction N",
  "The way to number N",
]

// One of these could be a footnote's mark, but not if every record has one.
const marks: List<Text> = ["(N)", "[N]", "Key N:", "Note N", "Page N"]

fn expect_records(heading: Str, records: [Text], footnote: Str) {
  drawing = "{heading}; {records.join(";")}; {footnote}"
  reading = find(sheet(drawing))
  is_whole = reading.tables.size == 1
    and leftovers(reading).join("|") == footnote
    and reading.tables[0].bounds().map(bounds => bounds.height()) == [records.size + 1]
  if not is_whole {
    panic("this isn't one table and its footnote: {drawn(sheet(drawing))}")
  }
}

test "a record stays in its table, whatever phrase it starts with" (seed: u64) {
  var rng = random.new(seed)
  for (heading, rest) in worded_shapes {
    footnote =
      pick(edit rng, ["", "Source: the count", "Note:|Rounded", "*|Rounded", "Page 1|Acme"])
    count = 2 + rng.below(5)
    expect_records(heading, records_of(edit rng, count, phrases, rest), footnote)
  }
}

test "rows that all start with a mark are records" (seed: u64) {
  var rng = random.new(seed)
  for (heading, rest) in worded_shapes {
    (mark, count) = (pick(edit rng, marks), 2 + rng.below(5))
    records = records_of(edit rng, count, [mark], rest)
    expect_records(heading, records, pick(edit rng, ["", "Source: the count"]))
  }
}

test "a column of five texts or more is a table or is offered as one, however it's worded" (
  seed: u64,
) {
  var rng = random.new(seed)
  wordings = List.filled_by(1 + rng.below(3), _ => pick(edit rng, phrases + marks))
  records = List.filled_by(4 + rng.below(20), _ => filled_in(edit rng, pick(edit rng, wordings)))
  above = pick(edit rng, ["", "||Item|Count; ||Nuts|4; ||Pins|9;;"])
  grid = sheet("{above}Entry; {records.join(";")}")
  reading = find(grid)
  extras = reading.alternatives.filter(other => other.difference is :extra_table)
  tables = find_with_pins(grid, extras.flat_map(other => other.pins)).tables
  if not tables.any(table => table.names() == ["Entry"] and table.body.size == records.size) {
    panic("this column isn't found or offered: {drawn(grid)}")
  }
}
