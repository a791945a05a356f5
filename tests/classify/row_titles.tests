// Which titles each row has.

import sheet_tables { Cell, Pin, classify, find, find_with_pins }
import ../helpers/sheets { drawn, range, sheet }
import ../helpers/statements { profit, regions, statement }

fn titles(drawing: Str) -> List<List<Cell>> {
  statement(drawing).records.rows.map(row => row.titles.value)
}

// Draws the titles of the last table, when each of `ranges` is pinned and nothing else is a table.
fn pinned_titles(drawing: Str, ranges: [Text]) -> Text {
  reading = find_with_pins(sheet(drawing), ranges.map(name => Pin { bounds: range(name) }))
  expect reading.tables.size == ranges.size
  drawn([classify(reading)[ranges.size - 1].rows[0].titles.value])
}

test "each row has its table's titles, if there are any" {
  expect titles(profit) == List.filled(5, sheet("Profit and loss")[0])
  expect titles(regions) == List.filled(4, List<Cell>())
}

test "each piece has its own titles, or else those of the piece before" {
  counts = "Acme Ltd; 2025; Item|Count; Nuts|4; Pins|9; Source: the count; 2026;; Item|Count;"
    + "Nuts|5; Pins|7;; Page 1;; Item|Count; Tacks|2; Hooks|6"
  expect statement(counts).rows() == [4, 5, 10, 11, 16, 17]
  expect titles(counts) == sheet("Acme Ltd|2025; Acme Ltd|2025; 2026; 2026; 2026; 2026")
  expect find(sheet(counts)).leftovers.size == 5
}

test "pieces side by side have just the titles in their own columns" {
  expect titles("North|||South; Item|Count||Item|Count; Nuts|4||Nuts|5; Pins|9||Pins|7")
    == sheet("North; North; South; South")
}

test "the titles of a table that runs across are above it too" {
  expect titles("Stock; Item|Nuts|Pins|Total; Count|4|9|13; Sold|true|false|")
    == sheet("Stock; Stock")
}

test "titles are the nearest stack, at most two blank rows up" {
  expect pinned_titles("Far;; Near; * Draft; Nearer;;; Item|In; Nuts|4", ["A8:B9"]) == "Near|Nearer"
  expect pinned_titles("Far;;;; Item|In; Nuts|4", ["A5:B6"]) == ""
  expect pinned_titles("Far;; Page 2; Item|In; Nuts|4", ["A4:B5"]) == ""
}

test "a table ends the search, but only if it's in the same columns" {
  expect pinned_titles("Far; Town; Item|In; Nuts|4", ["A2", "A3:B4"]) == ""
  expect pinned_titles("Far; Town|aside; Near; Item|In; Nuts|4", ["A2", "A4:B5"]) == "Near"
  expect pinned_titles("Far; ||Town; Item|In; Nuts|4", ["C2", "A3:B4"]) == "Far"
  expect pinned_titles("|Far; Town; |Item|In; |Nuts|4", ["A2", "B3:C4"]) == "Far"
}
