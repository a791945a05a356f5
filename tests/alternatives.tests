import sheet_tables { Pin, find, find_with_pins }
import ./helpers { outline, range, sheet }

// Describes each alternative by the tables that taking it leads to.
fn alternatives(drawing: Str) -> List<Text> {
  grid = sheet(drawing)
  var found = List<Text>()
  for other in find(grid).alternatives {
    tables = outline(find_with_pins(grid, other.pins)).join(", ")
    found.push("{other.difference.name} {other.replaces}: {tables}")
  }

  found
}

test "a plain table has no alternatives" {
  expect alternatives("Staff;; Name|Age|Town; Ann|31|Oslo; Bob|25|Rome;; * In June") == []
}

test "a cross table could run the other way" {
  expect alternatives("|Q1|Q2; Oslo|5|3; Rome|8|1")
    == ["orientation [0]: A1:C3 across [|Oslo|Rome] 2"]
}

test "a table of text might have no heading" {
  expect alternatives("Ann|Oslo; Bob|Rome; Cy|Lima").has("heading [0]: A1:B3 down [] 3")
}

test "joined pieces could be separate tables" {
  expect alternatives("Name|Age; Ann|31;; Name|Age; Bob|25")
    == ["split [0]: A1:B2 down [Name|Age] 1, A4:B5 down [Name|Age] 1"]
}

test "a short list or a lone heading could be a table" {
  expect alternatives("Guest; Ann; Bob") == ["extra_table []: A1:A3 down [Guest] 2"]
  expect alternatives("Name|Age|Town") == ["extra_table []: A1:C1 down [Name|Age|Town] 0"]
}

test "a pinned table isn't questioned" {
  grid = sheet("|Q1|Q2; Oslo|5|3; Rome|8|1")
  expect find_with_pins(grid, [Pin { bounds: range("A1:C3") }]).alternatives.is_empty()
}
