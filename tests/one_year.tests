import sheet_tables { find, find_with_pins }
import ./helpers { outline, sheet, summary }

const countries = "Country|2020; Norway|54; Italy|595; Peru|330"

test "a first row of text and one year is a heading" {
  expect summary(countries) == "A1:B4 down [Country|2020] 3"
  expect summary("Country|Code|2020; Norway|NO|54; Italy|IT|1950; Peru|PE|330")
    == "A1:C4 down [Country|Code|2020] 3"
}

test "a heading with one year could be a record" {
  grid = sheet(countries)
  other = try find(grid).alternatives.first_where(each => each.difference is :heading)
  expect outline(find_with_pins(grid, other.pins)) == ["A1:B4 down [] 4"]
}

test "a year over other years is a record's" {
  expect summary("Alien|1979; Heat|1995; Up|2009") == "A1:B3 down [|] 3"
}

test "a heading with one year starts a table after a footnote" {
  expect summary("Item|Count; Nuts|40; Bolts|25; Source: the count;; {countries}")
    == "A1:B3 down [Item|Count] 2, A6:B9 down [Country|2020] 3, Source: the count"
}

test "a figure like a year is still a record's after a gap" {
  expect summary("Item|Amount; Pay|3500; Bonus|400;; Rent|2000; Food|450; Car|300")
    == "A1:B7 down [Item|Amount] 5"
}
