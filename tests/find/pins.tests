// Bounds that the caller pins.

import sheet_tables { Bounds, Pin, find_with_pins }
import ../helpers/outlines { leftovers, outline }
import ../helpers/sheets { drawn, position, range, sheet }

const stock = """
  |Stock
  |Item|Count
  |Nuts|40
  |Bolts|25
  """

test "a pin's cells become a table, and the rest are left over" {
  reading = find_with_pins(sheet(stock), [Pin { bounds: range("B2:C3") }])
  expect outline(reading) == ["B2:C3 down [Item|Count] 1"]
  expect drawn(reading.tables[0].body) == "Nuts|40"
  expect leftovers(reading) == ["Stock", "Bolts", "25"]
  expect reading.leftovers[2].at == position("C4")
}

test "a pin can set the orientation" {
  reading = find_with_pins(sheet(stock), [Pin { bounds: range("B2:C4"), orientation: :across }])
  table = reading.tables[0]
  expect drawn(table.heading) == "Item|Nuts|Bolts" and drawn(table.body) == "Count|40|25"
  expect table.position(0, 2) == position("C4")
  expect table.position(1, 0) is none and table.position(0, 3) is none
}

test "a pin can set the heading's depth" {
  (depth, expected) = each(
    (0, "B2:C4 down [] 3"),
    (2, "B2:C4 down [Item|Count; Nuts|40] 1"),
    (9, "B2:C4 down [Item|Count; Nuts|40; Bolts|25] 0"),
  )
  pin = Pin { bounds: range("B2:C4"), orientation: :down, heading_depth: depth }
  expect outline(find_with_pins(sheet(stock), [pin])) == [expected]
}

test "a pin may reach far past the grid, and its blank lines are skipped" {
  bounds = Bounds { top: 1, left: 0, bottom: Int.max_value(), right: Int.max_value() }
  table = find_with_pins(sheet(stock), [Pin { bounds }]).tables[0]
  expect table.bounds() == [bounds]
  expect drawn(table.body) == "Nuts|40; Bolts|25"
}

test "a pin on empty cells is an empty table" {
  reading =
    find_with_pins(sheet(each("", "Title", "\n\n\n\n\n||||||x")), [Pin { bounds: range("C3:D4") }])
  expect outline(reading) == ["C3:D4 down [] 0"]
}

test "pins that overlap are refused" {
  pins = [Pin { bounds: range("B2:C3") }, Pin { bounds: range("C3:D4") }]
  expect find_with_pins(sheet(stock), pins) fails :overlapping(0, 1)
}

test "a local pin drops the pieces that it overlaps, and the rest aren't read again" {
  grid = sheet("Item|Count; Nuts|40; Bolts|25; Pins|9; Tacks|3;; Item|Count; Caps|7")
  pin = Pin { bounds: range("A1:B2") }
  expect find_with_pins(grid, [pin]).leftovers.is_empty()

  reading = find_with_pins(grid, [Pin { ..pin, is_local: true }])
  expect outline(reading) == ["A1:B2 down [Item|Count] 1", "A7:B8 down [Item|Count] 1"]
  expect leftovers(reading) == ["Bolts", "25", "Pins", "9", "Tacks", "3"]
}
