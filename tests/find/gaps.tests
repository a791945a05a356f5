// What carries a table over blank rows or columns, and what ends it there.

import sheet_tables { Pin, find, find_with_pins }
import ../helpers/outlines { outline, summary, tables }
import ../helpers/sheets { drawn, position, range, sheet }
import ../helpers/statements { statement }

test "records go on after a blank row" {
  reading = find(sheet("Item|Count; Nuts|40; Bolts|25;; Pins|9; Tacks|3"))
  expect outline(reading) == ["A1:B6 down [Item|Count] 4"]
  expect reading.tables[0].position(2, 1) == position("B5")
}

test "records go on after a blank column in a table that runs across" {
  expect tables("Name|Ann|Bob||Cy|Di; Age|31|25||40|28; Town|Oslo|Rome||Lima|Bern")
    == ["A1:F3 across [Name|Age|Town] 4"]
}

test "such a table goes on over three blank columns, but not four" {
  drawing = "Name|Ann|Bob||||Cy|Di; Age|31|25||||40|28; Town|Oslo|Rome||||Lima|Bern"
  expect summary(drawing) == "A1:H3 across [Name|Age|Town] 4"
  expect statement(drawing).rows() == [2, 3, 7, 8]

  wider = drawing.replace("||||", "|||||")
  expect tables(wider) == ["A1:C3 across [Name|Age|Town] 2", "H1:I3 across [] 2"]
  expect find(sheet(wider)).leftovers.is_empty()
}

test "a blank row may follow the heading, or every row" {
  expect tables("Item|Count;; Nuts|40; Bolts|25") == ["A1:B4 down [Item|Count] 2"]
  expect tables("|Q1|Q2;; Oslo|5|3; Rome|8|1") == ["A1:C4 down [|Q1|Q2] 2"]
  expect tables("Item|2024|2025;; Nuts|4|1; Pins|9|2") == ["A1:C4 down [Item|2024|2025] 2"]
  expect tables("Item|Count;; Nuts|40;; Bolts|25") == ["A1:B5 down [Item|Count] 2"]
  expect tables("Name|Town;; Ann|Oslo;; Bob|Rome") == ["A1:B5 down [Name|Town] 2"]
  expect tables("Town|Sales|; |Q1|Q2;; Oslo|5|3; Rome|8|1")
    == ["A1:C5 down [Town|Sales|; |Q1|Q2] 2"]
}

test "a row of years doesn't head a note or a table of text" {
  rest = each("Source: x", "Name|Town|Role; Ann|Oslo|Chef", "1999; Item|Count; Nuts|4")
  expect tables("Won|2024|2025;; {rest}")[0] == "A1:C1 across [Won] 2"
}

test "sections and totals are rows of their table" {
  reading = find(sheet("Item|Unit|Cost; Fruit; Figs|kg|4;; Nuts; Pecans|kg|9;; Total||13"))
  expect outline(reading) == ["A1:C8 down [Item|Unit|Cost] 5"]
  expect drawn(reading.tables[0].body) == "Fruit||; Figs|kg|4; Nuts||; Pecans|kg|9; Total||13"
}

test "a new heading, other types or a wide gap end a table" {
  rest = each("; Town|Sales; Oslo|5", "; true|2026-01-01; false|2026-01-02", ";;;; Pins|9; Tacks|3")
  found = tables("Item|Count; Nuts|40; Bolts|25;{rest}")
  expect found.size == 2 and found[0] == "A1:B3 down [Item|Count] 2"
}

test "a table doesn't reach over a pin" {
  grid = sheet("Item|Count; Nuts|40; Bolts|25;; Pins|9; Tacks|3; Caps|7")
  expect outline(find_with_pins(grid, [Pin { bounds: range("A4") }]))
    == ["A1:B3 down [Item|Count] 2", "A4:A4 down [] 0", "A5:B7 down [] 3"]
}

test "a signature under a table of text isn't a record" {
  expect tables("Name|Town; Ann|Oslo; Bob|Rome;; Prepared by|Cy") == ["A1:B3 down [Name|Town] 2"]
}

test "a form under a table isn't more of its records" {
  found = tables("Item|Count; Nuts|40; Bolts|25;; Version|3; Author|Cy; Place|Oslo")
  expect found.size == 2 and found[0] == "A1:B3 down [Item|Count] 2"
}

test "records that are all prompts go on up to a repeated heading" {
  expect tables("Item|Cost; Rent:|50; Tax:|9;; Food:|4; Gas:|3; Item|Cost; Bus:|2; Tea:|1")
    == ["A1:B6+A7:B9 down [Item|Cost] 6"]
}

test "a prompt and its answer don't head a row of text after a gap" {
  expect tables("Date:|2026-06-30;; Item|Count;; Nuts|40; Bolts|25")
    == ["A3:B6 down [Item|Count] 2"]
  expect tables("Date:|2026-06-30;; Name|Town; Ann|Oslo; Bob|Rome") == ["A3:B5 down [Name|Town] 2"]
}
