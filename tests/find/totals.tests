// Totals stay in their table, and don't turn it. classify/sums.tests has what they add up to.

import random
import sheet_tables { Cell, Orientation, Pin, Records, classify, find, find_with_pins }
import ../helpers/draws { filled_in, first_fields, pick }
import ../helpers/outlines { expect_one_table, outline, summary, tables }
import ../helpers/sheets { drawn, range, sheet }
import ../helpers/statements { Statement, statement }

test "a total under dates or years doesn't turn its table" {
  expect tables("Date|In|Out; 2026-01-01|7|1; 2026-01-02|8|2; 2026-01-03|5|1; Total|20|4")
    == ["A1:C5 down [Date|In|Out] 4"]
  expect tables("Year|In|Out; 2021|7|1; 2022|8|2; 2023|5|1; Total|20|4")
    == ["A1:C5 down [Year|In|Out] 4"]
}

test "a total under dates or numbers is a record after a blank row too" {
  expect tables("Date|Sum; 2026-01-01|7; 2026-01-02|8;; Total|15") == ["A1:B5 down [Date|Sum] 3"]
  expect tables("Id|Name|Sum; 1|Ann|7; 2|Bob|8;; Total||15") == ["A1:C5 down [Id|Name|Sum] 3"]
}

test "a text over a first field of numbers still suggests a heading" {
  expect tables("Size|10|25; 1|5|3; 2|9|4") == ["A1:C3 down [Size|10|25] 2"]
}

test "the next table's heading or title isn't taken for a total" {
  expect tables("Day|Sum; 2026-01-01|7; 2026-01-02|8;; Day|2025; 2026-01-15|37; 2026-01-16|24")
    == ["A1:B3 down [Day|Sum] 2", "A5:B7 down [Day|2025] 2"]
  expect tables(
    "Id|Due; 1|2026-01-02; 2|2026-01-10;; Date:|2026-01-01; Town|In|Out; Oslo|7|6; Rome|1|3"
  ) == ["A1:B3 down [Id|Due] 2", "A6:C8 down [Town|In|Out] 2"]
}

test "a total with a colon stays a record over a footnote" {
  note = each("*|Rounded", "Source: x", "Counted by hand in June")
  expect tables("Item|Count; Nuts|40; Bolts|25;; Total:|65; {note}")
    == ["A1:B5 down [Item|Count] 3"]
}

const order = "Item|Qty|Amount; Nuts|4|8; Pins|3|15"
const invoice = "Item|Qty|Price|Amount; Nuts|4|2|8; Pins|3|5|15; Tacks|1|7|7"

test "a wrong total is reported, though a blank row is over it" {
  expect summary("{order};; |Total|99") == "A1:C5 down [Item|Qty|Amount] 3"
  expect statement("{order};; |Total|99").totals() == ["5 covers 2 3, 99 against 23 in field 2"]
}

test "an invoice keeps its subtotal, tax and total" {
  drawing = "{invoice};; ||Subtotal|30; ||VAT|6; ||Total|36"
  expect summary(drawing) == "A1:D8 down [Item|Qty|Price|Amount] 6"
  found = statement(drawing)
  expect found.records.rows.map(row => row.cells)
    == sheet("Nuts|4|2|8; Pins|3|5|15; Tacks|1|7|7; ||VAT|6")
  expect found.totals() == ["6 covers 2 3 4", "8 covers 2 3 4 7"]
}

test "so it does if their labels are in a first field of numbers, or a total looks like a year" {
  expect summary("Qty|Item|Amount; 4|Nuts|8; 3|Pins|15;; Subtotal||23; VAT||4; Total||27")
    == "A1:C7 down [Qty|Item|Amount] 5"
  expect summary("Date|Payee|Out; 2026-01-02|Shop|1500; 2026-01-03|Rent|500;; Total||2000")
    == "A1:C5 down [Date|Payee|Out] 3"
  expect summary("{order};; |Total|2000; Rods|4|5") == "A1:C6 down [Item|Qty|Amount] 4"
}

test "a footnote under their labels stays out" {
  totals = "Subtotal:||23; VAT:||4; Total:||27"
  expect summary("Qty|Item|Amount; 4|Nuts|8; 3|Pins|15;; {totals}; Source: x")
    == "A1:C7 down [Qty|Item|Amount] 5, Source: x"
}

test "they may follow a record that stands apart, or a gap of their own" {
  totals = "||Subtotal|40; ||VAT|8;; ||Total|48"
  expect summary("{invoice};; Fitting|{each("1|10", "|")}|10;; {totals}")
    == "A1:D11 down [Item|Qty|Price|Amount] 7"
}

test "a wide gap, or a label with no figure under the table's, still ends a table" {
  rest = each(";;; |Total|99", " |Total|due", " |Total||99", " |Sum|99")
  expect summary("{order};;{rest}").starts_with("A1:C3 down [Item|Qty|Amount] 2")
}

test "a new heading may have a total's label" {
  heading = each("Region|Total|Share", "Region|Total|2025")
  expect summary("{order};; {heading}; North|9|4; South|7|3")
    == "A1:C3 down [Item|Qty|Amount] 2, A5:C7 down [{heading}] 2"
}

test "a total after a gap stays with its table, though a longer one is beside it" {
  drawing = "Name|Town||Item|Qty|Amount; Ann|Oslo||Nuts|4|8; Bob|Rome||Pins|3|15; Cy|Bonn;"
    + "Di|Bari|||Total|24"
  expect summary(drawing) == "A1:B5 down [Name|Town] 4, D1:F5 down [Item|Qty|Amount] 3"
  reading = find(sheet(drawing))
  records = classify(reading)
  expect records.map(each => each.rows.size) == [4, 2]
  expect Statement { table: reading.tables[1], records: records[1] }.totals()
    == ["5 covers 2 3, 24 against 23 in field 2"]
}

test "each page keeps its own total after a gap" {
  drawing = "{order};; |Total|23;; Item|Qty|Amount; Rods|1|5; Bars|2|6;; |Total|11"
  expect summary(drawing) == "A1:C5+A7:C11 down [Item|Qty|Amount] 6"
  expect statement(drawing).rows() == [2, 3, 8, 9]
  expect statement(drawing).totals() == ["5 covers 2 3", "11 covers 8 9"]
}

test "a pinned total isn't taken into the table above" {
  reading = find_with_pins(sheet("{order};; |Total|23"), [Pin { bounds: range("B5:C5") }])
  expect outline(reading) == ["A1:C3 down [Item|Qty|Amount] 2", "B5:C5 down [] 1"]
  expect reading.leftovers.is_empty()
  records = classify(reading)[0]
  expect records.rows.size == 2 and records.totals.is_empty()
}

// Draws tables of figures with labeled rows, such as totals, among their records. Whatever the
// first field holds, the table has to run down and have each of those rows in its body.

// Each has a heading, and the rest of a record and of a total. `N` stands for any number.
const labeled_shapes: List<(Text, Text, Text)> = [
  ("Key|Sum", "N", "N"),
  ("Key|In|Out", "N|N", "N|N"),
  ("Key|Q1|Q2|Q3", "N|N|N", "N|N|N"),
  ("Key|Payee|Sum", "firm N|N", "|N"),
  ("Key|2024|2025", "N|N", "N|N"),
  ("Key|Sales|; |Q1|Q2", "N|N", "N|N"),
]

test "totals and opening balances are records, whatever the first field holds" (seed: u64) {
  var rng = random.new(seed)
  for (heading, figures, sums) in labeled_shapes {
    record = "{pick(edit rng, first_fields)}|{figures}"
    total = "{pick(edit rng, ["Total", "Sum:", "Mean for the month"])}|{sums}"
    (over_total, between_groups) = (pick(edit rng, ["", "", ";"]), pick(edit rng, ["", ";"]))
    var drawing = "{heading};", records = List<Text>()
    if rng.below(4) == 0 {
      records.push(filled_in(edit rng, "Opening|{sums}"))
      drawing += "{records[0]};"
    }

    for _ in 0..1 + rng.below(3) {
      group = List.filled_by(2 + rng.below(4), _ => filled_in(edit rng, record))
      last = filled_in(edit rng, total)
      drawing += "{group.join(";")};{over_total}{last};{between_groups}"
      records += group + [last]
    }

    expect_one_table(drawing, heading, records)
  }
}

test "a table under another keeps its own title and heading" (seed: u64) {
  var rng = random.new(seed)
  for second_field in ["N", "2026-02-01"] {
    record = "{pick(edit rng, first_fields[1..])}|{second_field}"
    upper = "Key|Value; {filled_in(edit rng, record)}; {filled_in(edit rng, record)}"
    (title, heading, lower) = each(
      ("", "Day|2025", "2026-01-15|N"),
      ("", "Day|Sum", "2026-01-15|N"),
      ("Date:|2026-01-01;", "Town|In|Out", "town N|N|N"),
      ("Year:|2025;", "Town|In|Out", "town N|N|N"),
    )
    records = List.filled_by(2 + rng.below(3), _ => filled_in(edit rng, lower))
    found = find(sheet("{upper};; {title}{heading}; {records.join(";")}")).tables
    expect found.map(table => drawn(table.heading)) == ["Key|Value", heading]
    expect found.map(table => table.body.size) == [2, records.size]
  }
}

// Draws tables with totals whose labels are in a later field. Blank rows over those totals may
// change nothing but the coordinates.

// Each has a heading, a record, and a row with the label `L`. `N` stands for any number.
const invoice_shapes: List<(Text, Text, Text)> = [
  ("Item|Qty|Amount", "nut N|N|N", "|L|N"),
  ("Item|Qty|Price|Amount", "nut N|N|N|N", "||L|N"),
  ("Item|Qty|Price|Amount", "nut N|N|N|N", "|L||N"),
  ("Item|Qty|Net|Gross", "nut N|N|N|N", "|L|N|N"),
  ("Qty|Item|Price|Amount", "N|nut N|N|N", "||L|N"),
  ("Date|Payee|Out", "2026-01-05|firm N|N", "|L|N"),
  ("Year|Units|Sales|Note", "2010|N|N|note N", "2010|L|N"),
]

const labels: List<Text> = ["Total", "Subtotal", "TOTAL:", "Grand total", "Total due in euros"]
const later_labels: List<Text> = ["VAT", "Shipping:", "Total", "Total:"]
const titles: List<Text> = ["", "", "Invoice;", "Acme Ltd;;", "Date:|2026-06-30;"]

const endings: List<Text> = [
  "",
  "",
  "Source: the till",
  "Thank you",
  "Paid by|Card",
  "|Paid|true",
  "Note:|Rounded",
  "Task|Done; Oil|true; Paint|false",
]

data Contents {
  tables: List<(Orientation, List<List<Cell>>, List<List<Cell>>)>,
  leftovers: List<Cell>,
  records: List<Records>,
}

fn contents(drawing: Str) -> Contents {
  reading = find(sheet(drawing))
  Contents {
    tables: reading.tables.map(table => (table.orientation, table.heading, table.body)),
    leftovers: reading.leftovers.map(leftover => leftover.cell),
    records: classify(reading),
  }
}

test "totals and the rows under them read the same after a gap as with none" (seed: u64) {
  var rng = random.new(seed)
  for (heading, record, total) in invoice_shapes {
    var above = "{pick(edit rng, titles)}{heading};"
    for _ in 0..1 + rng.below(3) * rng.below(7) { above += "{filled_in(edit rng, record)};" }

    var totals = "{filled_in(edit rng, total).replace("L", pick(edit rng, labels))};"
    for _ in 0..rng.below(4) {
      totals += "{filled_in(edit rng, total).replace("L", pick(edit rng, later_labels))};"
    }

    // The last may have a remark that lies outside the table.
    if rng.below(4) == 0 { totals = "{totals.trim_suffix(";")}|EUR;" }
    totals += pick(edit rng, endings)
    expect contents(above + ";".repeat(1 + rng.below(3)) + totals) == contents(above + totals)
  }
}
