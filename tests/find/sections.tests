// Rows that name the sections of a table. years_as_sections.tests has those that are years.

import random
import sheet_tables { find }
import ../helpers/draws { filled_in, pick }
import ../helpers/outlines { summary, tables }
import ../helpers/reports { is_read_well, new_table, report_shapes, rows_of, with_spacer }
import ../helpers/sheets { drawn, sheet }

test "the names of sections leave a line of units in the heading" {
  heading = "Name|Height|Weight; |cm|kg"
  names = "[Name|Height / cm|Weight / kg]"
  short = "{heading}; Boys; Al|120|30; Bo|130|33; Girls; Cy|121|29; Di|119|28"
  expect summary(short) == "A1:C8 down {names} 6"
  expect drawn(find(sheet(short)).tables[0].body)
    == "Boys||; Al|120|30; Bo|130|33; Girls||; Cy|121|29; Di|119|28"

  boys = "Boys; Al|120|30; Bo|130|33; Ed|125|31; Jo|118|27"
  girls = "Girls; Cy|121|29; Di|119|28; Flo|124|30; Ida|126|32"
  expect summary("{heading}; {boys}; {girls}") == "A1:C12 down {names} 10"
}

test "a line of units stays in the heading over blank rows and a spacer" {
  boys = "Boys; Al||120|30; Bo||130|33; Ed||125|31"
  girls = "Girls; Cy||121|29; Di||119|28; Flo||124|30"
  expect summary("Growth study; Name||Height|Weight; ||cm|kg;; {boys};; {girls}")
    == "A2:D13 down [Name|Height / cm|Weight / kg] 8, Growth study"
}

test "the names of sections don't turn records of a date and figures on their side" {
  current = "Current account; 2026-01-02|139|440; 2026-01-06|405|855"
  savings = "Savings; 2026-01-05|429|318; 2026-01-08|857|142"
  expect summary("Date|In|Out; {current};; {savings}") == "A1:C8 down [Date|In|Out] 6"

  accounts = "{current}; 2026-01-07|12|30; {savings}; 2026-01-09|60|75"
  expect summary("Acme Ltd; Date|In|Out; {accounts}; Source: the bank")
    == "A2:C10 down [Date|In|Out] 8, Acme Ltd, Source: the bank"
}

test "records of a date and figures may have both sections and units" {
  towns = "Oslo; 2026-01-02|4|12; 2026-01-03|9|20; Rome; 2026-01-02|1|5; 2026-01-03|0|8"
  expect summary("Day|Rain|Wind; |mm|knots; {towns}") == "A1:C8 down [Day|Rain / mm|Wind / knots] 6"
}

test "a lone text under the heading is only a unit if it's in brackets" {
  (line, table) = each(("(s)", "[Time / (s)|Speed] 3"), ("Run: first", "[Time|Speed] 4"))
  expect summary("Time|Speed; {line}; 1|9.8; 2|19.6; 4|39.2") == "A1:B5 down {table}"
}

test "a name over a repeated heading is a title" {
  current = "Current account; Date|In|Out; 2026-01-02|139|440; 2026-01-06|405|855"
  savings = "Savings; Date|In|Out; 2026-01-05|429|318; 2026-01-08|857|142"
  expect summary("{current};; {savings}")
    == "A2:C4+A7:C9 down [Date|In|Out] 4, Current account, Savings"
}

test "a table that runs across may have a field with no values" {
  rest = "Member|true|false|true; Joined|2026-01-02|2026-01-05|2026-01-08"
  expect summary("Name|Ann|Bob|Cy; Age|31|25|40; Notes; {rest}")
    == "A1:D5 across [Name|Age|Notes|Member|Joined] 3"
}

test "a blank row may follow the name of a section" {
  (drawing, table) = each(
    ("Date|In|Out; 2026-01-02|139|440; Savings;; 2026-01-05|429|318", "A1:C5 down [Date|In|Out] 3"),
    (
      "Town|2026-01-01|2026-02-01; North;; Oslo|437|775; Bern|12|30",
      "A1:C5 down [Town|2026-01-01|2026-02-01] 3",
    ),
    (
      "Town|Sales|; |Q1|Q2; |EUR|EUR; North; Oslo|5|3; South;; Rome|8|1",
      "A1:C8 down [Town|Sales / Q1 / EUR|Sales / Q2 / EUR] 4",
    ),
  )
  expect summary(drawing) == table
}

test "the names of sections don't widen a gap" {
  gap = each(";; South;", "; Europe; South;")
  expect tables("Town|In|Out; Oslo|4|1; Bern|9|2;{gap}; Rome|8|1; Pisa|3|3").size == 1
  expect tables("Town|In|Out; Oslo|4|1; Bern|9|2;;;{gap}; Rome|8|1; Pisa|3|3").size == 2
}

test "the names of sections don't part a column of years from its table" {
  expect summary("Year||In|Out; North; 2024||7|3; South; 2024||6|1; 2025||8|4")
    == "A1:D6 down [Year|In|Out] 5"

  boys = "Boys;; Al||1990; Bo||1992"
  expect summary("Name||Born; ||year;; {boys}; Girls;; Cy||1991; Di||1990; Source: the roll")
    == "A1:C11 down [Name|Born / year] 6, Source: the roll"
  expect summary("Id||Born; ||year; {"2025; 1990||1990; ".repeat(4)}* Rounded")
    == "A1:C10 down [Id|Born / year] 8, * Rounded"

  page = "North; Name||Born; ||year; Boys:; Al||1990"
  expect tables("{page}; Source: x; {page}; Girls:; Cy||1990; Source: x")
    == ["A2:C5+A8:C13 down [Name|Born; |year] 6"]
}

test "names don't part a single record's label from a heading with a blank corner" {
  expect summary("||Q1|Q2;; Europe; Norway;; Oslo||230|861") == "A1:D6 down [|Q1|Q2] 3"
  expect tables("||2024||2025;; Income;; Cash||||850; Stock||94||589")
    == ["A1:E6 down [|2024|2025] 3"]
}

test "a section's name doesn't keep a year from being the title of a repeated heading" {
  page = "2025; |2023|2024; North; 822|683|23; 543|756|438"
  expect summary("{page}; {page}") == "A2:C5+A7:C10 down [|2023|2024] 6, 2025, 2025"
}

test "the names of sections don't make side notes of a field with no label" {
  expect summary("Item|Count; North; Nuts|4|low; South; Pins|9|high; Caps|3|low")
    == "A1:C6 down [Item|Count|] 5"
}

test "the rows of names count toward how empty a region is" {
  wide = List.filled_by(300, field => "Field {field}").join("|")
  expect tables("{wide}; {"Name;".repeat(1000)} {"7|".repeat(300)}").is_empty()
}

test "a name in brackets under a line of units isn't another" {
  expect summary("Day|Rain|Wind; |mm|knots; (Oslo); 2026-01-02|4|12; 2026-01-03|9|20")
    == "A1:C5 down [Day|Rain / mm|Wind / knots] 3"
}

test "an empty field doesn't make a heading of the field of text before it" {
  expect summary("Name|Ann; Phone; Age|31; Town|Oslo; Notes; Member|true")
    == "A1:B6 across [Name|Phone|Age|Town|Notes|Member] 1"
}

test "a section's name doesn't count as a record before a new heading" {
  page = "|Q1|Q2; 1990|603|825;;; 2025; 1990|166|651; 1990|583|91; Note:|Rounded"
  expect tables("{page}; 2025; |Q1|Q2; 1990|788|786; 1990|679|818")
    == ["A1:C7+A10:C12 down [|Q1|Q2] 6"]
}

test "a title over a new heading doesn't narrow a gap, as a section's name does" {
  expect tables("Item|Count; Nuts|4; Pins|9;; Stock; |Sales;; Oslo|5; Rome|8")[0]
    == "A1:B3 down [Item|Count] 2"
  expect summary("Item|In|Out; Nuts|4|1; Source: x;; Stock;; Item|2024|2025;; Pins|9|2; Caps|3|4")
    == "A1:C2 down [Item|In|Out] 1, A7:C10 down [Item|2024|2025] 2, Source: x, Stock"
}

test "a blank row may set the first section apart from a heading of several lines" {
  (heading, table) = each(
    ("Name|Height|Weight; |(cm)|(kg)", "A1:C9 down [Name|Height / (cm)|Weight / (kg)] 5"),
    ("Name|Height|Weight; |cm|kg", "A1:C9 down [Name|Height / cm|Weight / kg] 5"),
    ("Name|Size|; |Up|Round; |cm|cm", "A1:C10 down [Name|Size / Up / cm|Size / Round / cm] 5"),
  )
  expect summary("{heading};; Boys; Al|120|30;; Girls; Cy|121|29; Di|119|28") == table
}

// Draws tables of figures, and then names their sections. One that was read well without the names
// has to read the same with them, and have them among its records.

test "naming its sections doesn't change how a table of figures is read" (seed: u64) {
  var rng = random.new(seed), tried = 0
  for (heading, figures) in report_shapes {
    var rows = new_table(edit rng, heading, figures)

    // Names can part a column of years from its table, which README.md gives as a limit.
    if rng.below(3) == 0 and figures != "1990" {
      rows = with_spacer(edit rng, rows, figures.count("|") + 2)
    }

    is_pinned = rng.below(5) == 0
    if not is_read_well(rows.filter(row => row.purpose is not :name), is_pinned) { continue }
    tried += 1
    if not is_read_well(rows, is_pinned) {
      panic("this is only read well without its names: {drawn(rows.map(row => row.cells))}")
    }
  }

  expect tried > 0
}

test "a blank row may stand over each section, under a heading of any depth" (seed: u64) {
  var rng = random.new(seed)
  for (heading, figures) in report_shapes.filter(shape => shape.0.has(';')) {
    record = "{pick(edit rng, ["name N", "2026-01-05", "N"])}|{figures}"
    var rows = rows_of(heading, :heading)
    for section in 0..2 + rng.below(3) {
      rows += rows_of(";", :outside) + rows_of("Group {section}", :name)
      for _ in 0..1 + rng.below(4) { rows += rows_of(filled_in(edit rng, record), :record) }
    }

    // Units over a field of text don't stand out from it, even with no names or blank rows.
    if record.starts_with("name") and heading.contains("; (") { continue }
    if not is_read_well(rows, false) {
      panic("this isn't read as one table: {drawn(rows.map(row => row.cells))}")
    }
  }
}

const fields_across: List<Text> = [
  "Age|N|N|N",
  "Town|town N|town N|town N",
  "Member|true|false|true",
  "Joined|2026-01-02|2026-01-05|2026-01-08",
]

test "a table still runs across with a field that has a label and no values" (seed: u64) {
  var rng = random.new(seed), rows = copy fields_across
  rng.shuffle(edit rows)
  rows.truncate(3 + rng.below(2))
  rows = rows.map(row => filled_in(edit rng, row))
  rows.insert(0, "Name|Ann|Bob|Cy")

  // Over a row of text, the label is like a title over a new heading.
  var at = 1 + rng.below(rows.size)
  if rows.get(at)?.starts_with("Town") == true { at += 1 }
  rows.insert(at, "Notes")
  labels = rows.map(row => row.cut('|').0).join("|")
  expect summary(rows.join(";")) == "A1:D{rows.size} across [{labels}] 3"
}
