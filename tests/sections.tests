import sheet_tables { Cell, Pin, find, find_with_pins }
import ./helpers/outlines { outline, summary, tables }
import ./helpers/sheets { drawn, range, sheet }

test "years name sections that blank rows set apart, and are still numbers" {
  (under_heading, bounds) = each(("", "A1:C8"), (";", "A1:C9"))
  drawing = "Month|In|Out;{under_heading} 2025; Jan|4|3; Feb|9|4;; 2026; Jan|5|3; Feb|7|2"
  expect summary(drawing) == "{bounds} down [Month|In|Out] 6"

  body = find(sheet(drawing)).tables[0].body
  expect body[0] == [Cell.number(2025.0), :empty, :empty]
  expect body[3] == [Cell.number(2026.0), :empty, :empty]
}

test "years name the sections of a table of text" {
  expect summary("Name|Town; 2025; Ann|Oslo; Bob|Rome; 2026; Cy|Oslo; Di|Bern")
    == "A1:B7 down [Name|Town] 6"
}

test "a year that touches the table above, with a blank row under it, is its last record" {
  expect summary("Item|In|Out; Nuts|4|3; Pins|9|2; 2026;; Task|Hours; Oil|4")
    == "A1:C4 down [Item|In|Out] 3, A6:B7 down [Task|Hours] 1"
}

test "a section's year doesn't hide the heading over it" {
  (drawing, table) = each(
    ("Date:|2026-06-30; Item|In|Out; 2025; Nuts|4|1; Pins|9|2", "A2:C5 down [Item|In|Out] 3"),
    (
      "1999;; Name|Height|Weight; |cm|kg;; 2025; Ann|170|60; Bob|182|85; 2026; Cy|165|58; Di|158|51; Ed|190|88",
      "A3:C12 down [Name|Height|Weight; |cm|kg] 7",
    ),
    ("|2023|2024; 1999; Nuts|4|1; |2023|2024; 2000; Pins|9|2", "A1:C3+A4:C6 down [|2023|2024] 4"),
  )
  expect tables(drawing) == [table]
}

test "a section may be empty, or be part of a single column" {
  expect tables("Name|Town; 2024; 2025; Ann|Oslo; Bob|Rome; 2026") == ["A1:B6 down [Name|Town] 5"]
  expect tables("Guest; 2025; Ann; Bob; 2026; Cy") == ["A1:A6 down [Guest] 5"]
}

test "a year over a new heading is a title, even after sections" {
  expect summary("Month|In; 2025; Jan|4; Feb|9;; 2026; Task|Hours; Oil|5; Saw|7")
    == "A1:B4 down [Month|In] 3, A7:B9 down [Task|Hours] 2, 2026"
}

test "years name the sections of a pinned table too" {
  grid = sheet("Month|In|Out; 2025; Jan|4|3; Feb|9|4; 2026; Jan|5|3; Feb|7|2")
  expect outline(find_with_pins(grid, [Pin { bounds: range("A1:C7") }]))
    == ["A1:C7 down [Month|In|Out] 6"]
}

test "a year in a field of numbers is a plain value" {
  expect summary("Founded; 1990; 1995; 2001; Unaudited") == "A1:A4 down [Founded] 3, Unaudited"
  expect summary("Sum; 5; 8; 2000; Unaudited") == "A1:A4 down [Sum] 3, Unaudited"
}

test "the names of sections leave a line of units in the heading" {
  heading = "Name|Height|Weight; |cm|kg"
  names = "[Name|Height / cm|Weight / kg]"
  short = "{heading}; Boys; Al|120|30; Bo|130|33; Girls; Cy|121|29; Di|119|28"
  expect summary(short) == "A1:C8 down {names} 6"
  expect drawn(find(sheet(short)).tables[0].body)
    == "Boys||; Al|120|30; Bo|130|33; Girls||; Cy|121|29; Di|119|28"

  boys = "Boys; Al|120|30; Bo|130|33; Ed|125|31; Jo|118|27"
  girls = "Girls; Cy|121|29; Di|119|28; Flo|124|30; Ida|126|32"
  expect summary("{heading}; {boys}; {girls}") == "A1:C12 down {names} 10"
}

test "a year names a section under a heading of one cell" {
  expect summary("|Sales; 2025; Oslo|5; Rome|8") == "A1:B4 down [|Sales] 3"
}

test "a line of units stays in the heading over blank rows and a spacer" {
  boys = "Boys; Al||120|30; Bo||130|33; Ed||125|31"
  girls = "Girls; Cy||121|29; Di||119|28; Flo||124|30"
  expect summary("Growth study; Name||Height|Weight; ||cm|kg;; {boys};; {girls}")
    == "A2:D13 down [Name|Height / cm|Weight / kg] 8, Growth study"
}

test "the names of sections don't turn records of a date and figures on their side" {
  current = "Current account; 2026-01-02|139|440; 2026-01-06|405|855"
  savings = "Savings; 2026-01-05|429|318; 2026-01-08|857|142"
  expect summary("Date|In|Out; {current};; {savings}") == "A1:C8 down [Date|In|Out] 6"

  accounts = "{current}; 2026-01-07|12|30; {savings}; 2026-01-09|60|75"
  expect summary("Acme Ltd; Date|In|Out; {accounts}; Source: the bank")
    == "A2:C10 down [Date|In|Out] 8, Acme Ltd, Source: the bank"
}

test "records of a date and figures may have both sections and units" {
  towns = "Oslo; 2026-01-02|4|12; 2026-01-03|9|20; Rome; 2026-01-02|1|5; 2026-01-03|0|8"
  expect summary("Day|Rain|Wind; |mm|knots; {towns}") == "A1:C8 down [Day|Rain / mm|Wind / knots] 6"
}

test "a lone text under the heading is only a unit if it's in brackets" {
  (line, table) = each(("(s)", "[Time / (s)|Speed] 3"), ("Run: first", "[Time|Speed] 4"))
  expect summary("Time|Speed; {line}; 1|9.8; 2|19.6; 4|39.2") == "A1:B5 down {table}"
}

test "a name over a repeated heading is a title" {
  current = "Current account; Date|In|Out; 2026-01-02|139|440; 2026-01-06|405|855"
  savings = "Savings; Date|In|Out; 2026-01-05|429|318; 2026-01-08|857|142"
  expect summary("{current};; {savings}")
    == "A2:C4+A7:C9 down [Date|In|Out] 4, Current account, Savings"
}

test "a table that runs across may have a field with no values" {
  rest = "Member|true|false|true; Joined|2026-01-02|2026-01-05|2026-01-08"
  expect summary("Name|Ann|Bob|Cy; Age|31|25|40; Notes; {rest}")
    == "A1:D5 across [Name|Age|Notes|Member|Joined] 3"
}

test "a blank row may follow the name of a section" {
  (drawing, table) = each(
    ("Date|In|Out; 2026-01-02|139|440; Savings;; 2026-01-05|429|318", "A1:C5 down [Date|In|Out] 3"),
    (
      "Town|2026-01-01|2026-02-01; North;; Oslo|437|775; Bern|12|30",
      "A1:C5 down [Town|2026-01-01|2026-02-01] 3",
    ),
    (
      "Town|Sales|; |Q1|Q2; |EUR|EUR; North; Oslo|5|3; South;; Rome|8|1",
      "A1:C8 down [Town|Sales / Q1 / EUR|Sales / Q2 / EUR] 4",
    ),
  )
  expect summary(drawing) == table
}

test "the names of sections don't widen a gap" {
  gap = each(";; South;", "; Europe; South;")
  expect tables("Town|In|Out; Oslo|4|1; Bern|9|2;{gap}; Rome|8|1; Pisa|3|3").size == 1
  expect tables("Town|In|Out; Oslo|4|1; Bern|9|2;;;{gap}; Rome|8|1; Pisa|3|3").size == 2
}

test "a section's year goes with its records, and not with a date in a title" {
  expect summary("Stock; 2026-06-30; |Q1|Q2; 2025;; 2026-10-07|593|626; 2026-04-05|417|262")
    == "A3:C7 down [|Q1|Q2] 3, Stock, 2026-06-30"
}

test "the names of sections don't part a column of years from its table" {
  expect summary("Year||In|Out; North; 2024||7|3; South; 2024||6|1; 2025||8|4")
    == "A1:D6 down [Year|In|Out] 5"

  boys = "Boys;; Al||1990; Bo||1992"
  expect summary("Name||Born; ||year;; {boys}; Girls;; Cy||1991; Di||1990; Source: the roll")
    == "A1:C11 down [Name|Born / year] 6, Source: the roll"
  expect summary("Id||Born; ||year; {"2025; 1990||1990; ".repeat(4)}* Rounded")
    == "A1:C10 down [Id|Born / year] 8, * Rounded"

  page = "North; Name||Born; ||year; Boys:; Al||1990"
  expect tables("{page}; Source: x; {page}; Girls:; Cy||1990; Source: x")
    == ["A2:C5+A8:C13 down [Name|Born; |year] 6"]
}

test "a section's year doesn't part a column of numbers from a heading with a blank corner" {
  expect summary("||Q1||Q2; 2025; 1||567||978; 2||12||40") == "A1:E4 down [|Q1|Q2] 3"
}

test "names don't part a single record's label from a heading with a blank corner" {
  expect summary("||Q1|Q2;; Europe; Norway;; Oslo||230|861") == "A1:D6 down [|Q1|Q2] 3"
  expect tables("||2024||2025;; Income;; Cash||||850; Stock||94||589")
    == ["A1:E6 down [|2024|2025] 3"]
}

test "a section's name doesn't keep a year from being the title of a repeated heading" {
  page = "2025; |2023|2024; North; 822|683|23; 543|756|438"
  expect summary("{page}; {page}") == "A2:C5+A7:C10 down [|2023|2024] 6, 2025, 2025"
}

test "the names of sections don't make side notes of a field with no label" {
  expect summary("Item|Count; North; Nuts|4|low; South; Pins|9|high; Caps|3|low")
    == "A1:C6 down [Item|Count|] 5"
}

test "the rows of names count toward how empty a region is" {
  wide = List.filled_by(300, field => "Field {field}").join("|")
  expect tables("{wide}; {"Name;".repeat(1000)} {"7|".repeat(300)}").is_empty()
}

test "a name in brackets under a line of units isn't another" {
  expect summary("Day|Rain|Wind; |mm|knots; (Oslo); 2026-01-02|4|12; 2026-01-03|9|20")
    == "A1:C5 down [Day|Rain / mm|Wind / knots] 3"
}

test "an empty field doesn't make a heading of the field of text before it" {
  expect summary("Name|Ann; Phone; Age|31; Town|Oslo; Notes; Member|true")
    == "A1:B6 across [Name|Phone|Age|Town|Notes|Member] 1"
}

test "a section's name doesn't count as a record before a new heading" {
  page = "|Q1|Q2; 1990|603|825;;; 2025; 1990|166|651; 1990|583|91; Note:|Rounded"
  expect tables("{page}; 2025; |Q1|Q2; 1990|788|786; 1990|679|818")
    == ["A1:C7+A10:C12 down [|Q1|Q2] 6"]
}

test "a title over a new heading doesn't narrow a gap, as a section's name does" {
  expect tables("Item|Count; Nuts|4; Pins|9;; Stock; |Sales;; Oslo|5; Rome|8")[0]
    == "A1:B3 down [Item|Count] 2"
  expect summary("Item|In|Out; Nuts|4|1; Source: x;; Stock;; Item|2024|2025;; Pins|9|2; Caps|3|4")
    == "A1:C2 down [Item|In|Out] 1, A7:C10 down [Item|2024|2025] 2, Source: x, Stock"
}

test "a blank row may set the first section apart from a heading of several lines" {
  (heading, table) = each(
    ("Name|Height|Weight; |(cm)|(kg)", "A1:C9 down [Name|Height / (cm)|Weight / (kg)] 5"),
    ("Name|Height|Weight; |cm|kg", "A1:C9 down [Name|Height / cm|Weight / kg] 5"),
    ("Name|Size|; |Up|Round; |cm|cm", "A1:C10 down [Name|Size / Up / cm|Size / Round / cm] 5"),
  )
  expect summary("{heading};; Boys; Al|120|30;; Girls; Cy|121|29; Di|119|28") == table
}
