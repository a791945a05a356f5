import ../tests/helpers/sheets

fn sheet_of(drawing: Str) -> Sheet { Sheet.new(sheets.sheet(drawing)) }

fn depth_of(drawing: Str) -> Int {
  sheet = sheet_of(drawing)
  natural_depth(sheet.lines(sheet.bounds(), :down))
}

fn first_line_quality(drawing: Str) -> Int {
  sheet = sheet_of(drawing)
  lines = sheet.lines(sheet.bounds(), :down)
  heading_quality(lines, 1, Fields.new(lines[1..]), Fields.new(lines).filled())
}

test "labels stand out from values of another kind" {
  drawing = each(
    "Name|Age; Ann|31",
    "Town|2025|2026; Oslo|1950|7",
    "Town|2026-01-01|2026-02-01; Oslo|5|7",
    "Week|1|2|3|4; Ann|8|3|9|2",
    "|5|12; 1|7|7; 2|8|3",
    "Name:|Town:; Ann|Oslo",
  )
  expect first_line_quality(drawing) == standing_out
}

test "a record is a worse heading than none" {
  drawing =
    each("Ann|31; Bob|25", "Ann|1990|2020; Bob|1985|", "1|2|3|4; 5|6|7|8", "yes|yes|yes; no|yes|no")
  expect first_line_quality(drawing) < no_heading
}

expect first_line_quality(each("Name|Town; Ann|Oslo", "Ann|n/a; Bob|25")) == text_over_text

test "groups and units add a line to the heading" {
  drawing = each(
    "Town|2025||2026|; |Q1|Q2|Q1|Q2; Oslo|5|3|8|1",
    "Town|Sales|Sales; Town|Q1|Q2; Oslo|5|3",
    "|Sales||Costs|; Town|2025|2026|2025|2026; Oslo|5|3|8|1",
    "Name|Height|Weight; |cm|kg; Ann|170|60",
    "Time|Speed; (s)|(m/s); 1|9.8",
  )
  expect depth_of(drawing) == 2
}

expect depth_of("2025||||2026; H1||H2||H1; Q1|Q2|Q3|Q4|Q1|Q2; 5|3|8|1|4|4") == 3
expect depth_of(each("Name|Age; Ann|absent; Bob|25", "Name||Town; a|b|c; d|e|f", "Name|Age")) == 1
