// The other readings that are offered, and what taking one gives.

import sheet_tables { Pin, find, find_with_pins }
import ../helpers/outlines { outline }
import ../helpers/sheets { range, sheet }

// Describes each alternative by the tables that taking it leads to.
fn alternatives(drawing: Str) -> List<Text> {
  grid = sheet(drawing)
  var found = List<Text>()
  for other in find(grid).alternatives {
    tables = outline(find_with_pins(grid, other.pins)).join(", ")
    found.push("{other.difference.name} {other.replaces}: {tables}")
  }

  found
}

test "a plain table has no alternatives" {
  expect alternatives("Staff;; Name|Age|Town; Ann|31|Oslo; Bob|25|Rome;; * In June") == []
}

test "a cross table could run the other way" {
  expect alternatives("|Q1|Q2; Oslo|5|3; Rome|8|1")
    == ["orientation [0]: A1:C3 across [|Oslo|Rome] 2"]
}

test "a table of text might have no heading" {
  expect alternatives("Ann|Oslo; Bob|Rome; Cy|Lima").has("heading [0]: A1:B3 down [] 3")
}

test "joined pieces could be separate tables" {
  expect alternatives("Name|Age; Ann|31;; Name|Age; Bob|25")
    == ["split [0]: A1:B2 down [Name|Age] 1, A4:B5 down [Name|Age] 1"]
}

test "a short list or a lone heading could be a table" {
  expect alternatives("Guest; Ann; Bob") == ["extra_table []: A1:A3 down [Guest] 2"]
  expect alternatives("Name|Age|Town") == ["extra_table []: A1:C1 down [Name|Age|Town] 0"]
}

test "a pinned table isn't questioned" {
  grid = sheet("|Q1|Q2; Oslo|5|3; Rome|8|1")
  expect find_with_pins(grid, [Pin { bounds: range("A1:C3") }]).alternatives.is_empty()
}

test "a centered title could be part of the heading, and a last name could be a footer" {
  expect alternatives("|Sales; Town|Q1|Q2; Oslo|5|3; Rome|8|1")
    .has("edges [0]: A1:C4 down [|Sales|; Town|Q1|Q2] 2")
  expect alternatives("Item|Count; Nuts|40; Bolts|25; Draft")
    == ["edges [0]: A1:B3 down [Item|Count] 2"]
}

test "a gap or a row of text could start another table" {
  expect alternatives("Item|Count; Nuts|40; Bolts|25;; Pins|9; Tacks|3")
    == ["split [0]: A1:B3 down [Item|Count] 2, A5:B6 across [Pins|Tacks] 1"]
  expect alternatives("Item|In|Out; Nuts|4|1; Bolts|2|2; Town|Low|High; Oslo|1|9; Rome|8|20")
    .has("split [0]: A1:C3 down [Item|In|Out] 2, A4:C6 down [Town|Low|High] 2")
}

test "tables that line up could be one" {
  expect alternatives("Town|Q1||Q2|Q3; Oslo|5||3|4; Rome|8||1|6")
    == ["merged [0, 1]: A1:E3 down [Town|Q1|Q2|Q3] 2"]
  expect alternatives("Name|Town; Ann|Oslo;; Bob|Rome; Cy|Lima")
    .has("merged [0, 1]: A1:B5 down [Name|Town] 3")
}

test "a line beyond a gap could be left out" {
  expect alternatives("Item|Count; Nuts|40; Bolts|25;; Total|65")
    == ["edges [0]: A1:B3 down [Item|Count] 2"]
}

test "a form isn't offered as part of the table below it" {
  expect alternatives("Date|2026-01-01; Author|Cy; Version|3;; Name|Age; Ann|31; Bob|25") == []
}

test "turning one table doesn't turn another that has the same labels" {
  grid = sheet("|n/a|Page 2|Q2|||Q2|n/a|n/a; n/a|n/a|n/a|Q2||n/a|Q2")
  reading = find(grid)
  table = each(0, 1)
  turn = try reading.alternatives.first_where(
    other => other.difference is :orientation and other.replaces == [table]
  )
  turned = find_with_pins(grid, turn.pins).tables
  expect turned[table].orientation != reading.tables[table].orientation
  expect turned[1 - table] == reading.tables[1 - table]
}

test "a short column that reads like notes could be a table" {
  grid = sheet("Phone; (555) 123; (555) 456; (555) 789; (555) 012")
  reading = find(grid)
  expect reading.tables.is_empty() and reading.leftovers.size == 5
  taken = find_with_pins(grid, (try reading.alternatives.first()).pins)
  expect outline(taken) == ["A1:A5 down [Phone] 4"] and taken.leftovers.is_empty()
}

test "four notes, or notes in two columns, aren't offered as a table" {
  notes = each("Notes; * one; * two; * three", "*|* one; *|* two; *|* three; *|* four; *|* five")
  expect alternatives(notes).is_empty()
}
