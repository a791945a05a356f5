// Which records are data (d), sections' names (s) and totals (t).

import sheet_tables { Pin, classify, find_with_pins }
import ../helpers/sheets { drawn, range, sheet }
import ../helpers/statements { months, profit, regions, statement }

fn roles(drawing: Str) -> Text { statement(drawing).roles() }

test "the rows leave out the totals, and the body keeps them" {
  found = statement(regions)
  expect found.roles() == "ddtddtt"
  expect drawn(found.records.rows.map(row => row.cells))
    == "North|Oslo|4; North|Bergen|5; South|Rome|3; South|Bari|7"
  expect found.records.rows.map(row => row.record) == [0, 1, 3, 4]
  expect found.table.body.size == 7
}

test "a text or a year by itself names a section" {
  expect roles(profit) == "sddtsddtd"
  expect statement(profit).rows() == [5, 6, 10, 11, 14]
  expect roles(months) == "sdddsdt"
}

test "a name is data unless something sets it apart" {
  expect roles("Name|Age|Height; Al|7|120; Bo; Cy|9|130; Di|8|125") == "dddd"
  expect roles("Name|Age|Height; Al|7|120;; Bo; Cy|9|130; Di|8|125") == "dsdd"
  expect roles("Name|Age|Height; Al|7|120; Total|7|120; Bo; Cy|9|130; Di; Ed|8|125") == "dtsddd"
}

test "a new page doesn't set a name apart, or part it from a total" {
  expect roles("Item|In; Nuts|4; Pins|9;; Item|In; Tools; Saws|1; Axes|2") == "ddddd"
  expect roles("Item|In; Nuts|4; Total|4;; Item|In; Tools; Saws|1; Axes|2") == "dtsdd"
}

test "the last record names no section, and nor does a number that isn't a year" {
  expect roles("Name|Age; Boys; Al|7; Bo|9; Girls") == "sddd"
  expect roles("Code|Age; 1899; 17|7; 18|9") == "ddd"
}

test "a single field has no sections, and nor has a table that runs across" {
  (drawing, pin) = each(
    ("Name; Boys; Al; Bo", Pin { bounds: range("A1:A4"), orientation: :down }),
    ("Name|Boys|Al|Bo; Age||7|9", Pin { bounds: range("A1:D2"), orientation: :across }),
  )
  reading = find_with_pins(sheet(drawing), [Pin { ..pin, heading_depth: 1 }])
  expect classify(reading)[0].roles == [:data, :data, :data]
}

test "totals are data if there's no other" {
  expect roles("Measure|Value; Total sales|90; Total staff|12") == "dd"
  expect roles("Measure|Value; Shop; Total sales|90; Total staff|12") == "sdd"
}

test "a pin on empty cells has no rows" {
  expect classify(find_with_pins([], [Pin { bounds: range("B2:C3") }]))[0].rows.is_empty()
}
