import sheet_tables { Cell, find }
import ./helpers { sheet, summary }

test "years name sections that blank rows set apart, and are still numbers" {
  (under_heading, bounds) = each(("", "A1:C8"), (";", "A1:C9"))
  drawing = "Month|In|Out;{under_heading} 2025; Jan|4|3; Feb|9|4;; 2026; Jan|5|3; Feb|7|2"
  expect summary(drawing) == "{bounds} down [Month|In|Out] 6"

  body = find(sheet(drawing)).tables[0].body
  expect body[0] == [Cell.number(2025.0), :empty, :empty]
  expect body[3] == [Cell.number(2026.0), :empty, :empty]
}

test "years name the sections of a table of text" {
  expect summary("Name|Town; 2025; Ann|Oslo; Bob|Rome; 2026; Cy|Oslo; Di|Bern")
    == "A1:B7 down [Name|Town] 6"
}

test "a year that touches the table above, with a blank row under it, is its last record" {
  expect summary("Item|In|Out; Nuts|4|3; Pins|9|2; 2026;; Task|Hours; Oil|4")
    == "A1:C4 down [Item|In|Out] 3, A6:B7 down [Task|Hours] 1"
}
