// Totals that blank rows set apart from their table.

import sheet_tables { Pin, classify, find, find_with_pins }
import ./helpers/outlines { outline, summary }
import ./helpers/sheets { range, sheet }
import ./helpers/statements { Statement, statement }

const order = "Item|Qty|Amount; Nuts|4|8; Pins|3|15"
const invoice = "Item|Qty|Price|Amount; Nuts|4|2|8; Pins|3|5|15; Tacks|1|7|7"

test "a wrong total is reported, though a blank row is over it" {
  expect summary("{order};; |Total|99") == "A1:C5 down [Item|Qty|Amount] 3"
  expect statement("{order};; |Total|99").totals() == ["5 covers 2 3, 99 against 23 in field 2"]
}

test "an invoice keeps its subtotal, tax and total" {
  drawing = "{invoice};; ||Subtotal|30; ||VAT|6; ||Total|36"
  expect summary(drawing) == "A1:D8 down [Item|Qty|Price|Amount] 6"
  found = statement(drawing)
  expect found.records.rows.map(row => row.cells)
    == sheet("Nuts|4|2|8; Pins|3|5|15; Tacks|1|7|7; ||VAT|6")
  expect found.totals() == ["6 covers 2 3 4", "8 covers 2 3 4 7"]
}

test "so it does if their labels are in a first field of numbers, or a total looks like a year" {
  expect summary("Qty|Item|Amount; 4|Nuts|8; 3|Pins|15;; Subtotal||23; VAT||4; Total||27")
    == "A1:C7 down [Qty|Item|Amount] 5"
  expect summary("Date|Payee|Out; 2026-01-02|Shop|1500; 2026-01-03|Rent|500;; Total||2000")
    == "A1:C5 down [Date|Payee|Out] 3"
  expect summary("{order};; |Total|2000; Rods|4|5") == "A1:C6 down [Item|Qty|Amount] 4"
}

test "a footnote under their labels stays out" {
  totals = "Subtotal:||23; VAT:||4; Total:||27"
  expect summary("Qty|Item|Amount; 4|Nuts|8; 3|Pins|15;; {totals}; Source: x")
    == "A1:C7 down [Qty|Item|Amount] 5, Source: x"
}

test "they may follow a record that stands apart, or a gap of their own" {
  totals = "||Subtotal|40; ||VAT|8;; ||Total|48"
  expect summary("{invoice};; Fitting|{each("1|10", "|")}|10;; {totals}")
    == "A1:D11 down [Item|Qty|Price|Amount] 7"
}

test "a wide gap, or a label with no figure under the table's, still ends a table" {
  rest = each(";;; |Total|99", " |Total|due", " |Total||99", " |Sum|99")
  expect summary("{order};;{rest}").starts_with("A1:C3 down [Item|Qty|Amount] 2")
}

test "a new heading may have a total's label" {
  heading = each("Region|Total|Share", "Region|Total|2025")
  expect summary("{order};; {heading}; North|9|4; South|7|3")
    == "A1:C3 down [Item|Qty|Amount] 2, A5:C7 down [{heading}] 2"
}

test "a total after a gap stays with its table, though a longer one is beside it" {
  drawing = "Name|Town||Item|Qty|Amount; Ann|Oslo||Nuts|4|8; Bob|Rome||Pins|3|15; Cy|Bonn;"
    + "Di|Bari|||Total|24"
  expect summary(drawing) == "A1:B5 down [Name|Town] 4, D1:F5 down [Item|Qty|Amount] 3"
  reading = find(sheet(drawing))
  records = classify(reading)
  expect records.map(each => each.rows.size) == [4, 2]
  expect Statement { table: reading.tables[1], records: records[1] }.totals()
    == ["5 covers 2 3, 24 against 23 in field 2"]
}

test "each page keeps its own total after a gap" {
  drawing = "{order};; |Total|23;; Item|Qty|Amount; Rods|1|5; Bars|2|6;; |Total|11"
  expect summary(drawing) == "A1:C5+A7:C11 down [Item|Qty|Amount] 6"
  expect statement(drawing).rows() == [2, 3, 8, 9]
  expect statement(drawing).totals() == ["5 covers 2 3", "11 covers 8 9"]
}

test "a pinned total isn't taken into the table above" {
  reading = find_with_pins(sheet("{order};; |Total|23"), [Pin { bounds: range("B5:C5") }])
  expect outline(reading) == ["A1:C3 down [Item|Qty|Amount] 2", "B5:C5 down [] 1"]
  expect reading.leftovers.is_empty()
  records = classify(reading)[0]
  expect records.rows.size == 2 and records.totals.is_empty()
}
