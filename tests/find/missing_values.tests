// Records in which some values are blank, placeholders or errors. absent_records.tests has those
// that say one word for all of them.

import random { Rng }
import sheet_tables { find, find_with_pins }
import ../helpers/draws { filled_in, pick }
import ../helpers/outlines { expect_one_table, leftovers, outline, summary, tables }
import ../helpers/sheets { sheet }
import ../helpers/statements { statement }

test "holes, errors and odd values don't spoil a table" {
  odd = each("", "n/a", "#REF!", "absent")
  expect tables("Name|Age; Ann|31; Bob|{odd}; Cy|40; Di|28") == ["A1:B5 down [Name|Age] 4"]
  expect tables("Name|Age; Ann|{odd}; Bob|25; Cy|40; Di|28") == ["A1:B5 down [Name|Age] 4"]
}

test "a hole in the first record doesn't hide a line of units" {
  first = each("Ann||60", "Ann|170|", "Ann|n/a|60", "Ann|n/a|n/a")
  expect tables("Name|Height|Weight; |cm|kg; {first}; Bob|182|85; Cy|165|58")
    == ["A1:C5 down [Name|Height|Weight; |cm|kg] 3"]
}

test "a field with no values at all doesn't hide a line of units" {
  expect tables("Name|Height|Weight; |cm|kg; Ann|170; Bob|182; Cy|165")
    == ["A1:C5 down [Name|Height|Weight; |cm|kg] 3"]
}

test "a word in place of a figure, just after a gap, doesn't end a table" {
  expect tables("Name|Mark; Ann|7; Bob|9;; Cy|5; Di|absent; Ed|3") == ["A1:B7 down [Name|Mark] 5"]
  expect tables("Name|Mark|Rank; Ann|7|1; Bob|9|2;; Cy|absent|3; Di|4|5; Ed|3|6")
    == ["A1:C7 down [Name|Mark|Rank] 5"]
}

const staff = "Name|City|Pay; Ann|Oslo|10; Bob|Rome|20;;"

test "a table goes on after a blank row if the next record's figure is missing" {
  drawing = "{staff} Cy|Bonn|{each("", "n/a", "#N/A")}; Di|Bari|40; Ed|Cork|50; Total||120"
  expect summary(drawing) == "A1:C8 down [Name|City|Pay] 6"
  expect statement(drawing).totals() == ["8 covers 2 3 5 6 7"]
}

test "that record may be the first, with the blank row under the heading" {
  heading = each("Name|City|Pay|Tax", "Name|City|2024|2025")
  expect summary("{heading};; Ann|Oslo; Bob|Rome|20|2; Cy|Bonn|30|3") == "A1:D5 down [{heading}] 3"
}

test "it may have just a name under it" {
  expect summary("Name|In|Out; Ann|10|1; Bob|20|2;; Cy|n/a|-; Di") == "A1:C6 down [Name|In|Out] 4"
}

test "that record may be the last" {
  drawing = "{staff} Cy|Bonn|{each("", "n/a")}"
  expect summary(drawing) == "A1:C5 down [Name|City|Pay] 3"
  expect summary("{drawing};; Source: x") == "A1:C5 down [Name|City|Pay] 3, Source: x"
  expect summary("Name|Pay|City; Ann|10|Oslo; Bob|20|Rome;; Cy||Bonn; Source: x")
    == "A1:C5 down [Name|Pay|City] 3, Source: x"
}

test "it doesn't hide the heading from a later repeat" {
  expect summary("{staff} Cy|Bonn|; Di|Bari|40;; Ed|Cork|50; Name|City|Pay; Flo|Lyon|60")
    == "A1:C8+A9:C10 down [Name|City|Pay] 6"
}

test "a table that runs across goes on in the same way" {
  expect summary("Name|Ann|Bob||Cy|Di; City|Oslo|Rome||Bonn|Bari; Pay|10|20|||40")
    == "A1:F3 across [Name|City|Pay] 4"
}

test "another table, its title or a footer isn't such a record" {
  first = "A1:C3 down [Name|City|Pay] 2"
  expect summary("{staff} Item|Unit|Qty; Nuts|kg|40; Pins|box|50")
    == "{first}, A5:C7 down [Item|Unit|Qty] 2"
  expect summary("{staff} Team|Coach; Reds|Al; Blues|Bo") == "{first}, A5:B7 down [Team|Coach] 2"
  expect summary("{staff} Stock|Draft;; Item|Unit|Qty; Nuts|kg|40")
    == "{first}, A7:C8 down [Item|Unit|Qty] 1, Stock, Draft"
  page = "Stock|Draft;; Land|Kind|2020; Peru|Dry|33; Chile|Wet|19;;"
  expect summary(page + page) == "A3:C5+A9:C11 down [Land|Kind|2020] 4, Stock, Draft, Stock, Draft"
  footer = each("Prepared by|Cy", "Signed:|Cy", "Acme|Page 1", "Unaudited")
  expect summary("{staff} {footer}").starts_with(first)
}

test "a placeholder doesn't join one table of text to another" {
  expect summary("Name|Town; Ann|Oslo; Bob|Rome;; Team|Coach; Reds|n/a; Blues|Bo")
    == "A1:B3 down [Name|Town] 2, A5:B7 down [Team|Coach] 2"
}

test "such a record goes on in a table that has a spacer" {
  drawing = "Name||City|Pay; Ann||Oslo|10; Bob||Rome|20;; Cy||Bonn|n/a; Di||Bari|40; Ed||Cork|50"
  expect summary(drawing) == "A1:D7 down [Name|City|Pay] 5"
  expect statement(drawing).rows() == [2, 3, 5, 6, 7]
}

test "a footer of two plain texts is taken for such a record, and leaving it out is offered" {
  drawing = "Name|City|Pay; Ann|Oslo|10; Bob|Rome|20; Cy|Bonn|30;; Acme|Confidential"
  expect summary(drawing) == "A1:C6 down [Name|City|Pay] 4"
  expect statement(drawing).rows() == [2, 3, 4, 6]

  grid = sheet(drawing)
  shorter = try find(grid).alternatives.first_where(other => other.difference is :edges)
  taken = find_with_pins(grid, shorter.pins)
  expect outline(taken) == ["A1:C4 down [Name|City|Pay] 3"]
  expect leftovers(taken) == ["Acme", "Confidential"]
}

// Draws tables of figures, and takes values out of them. A value that's missing says nothing about
// its table, which has to keep its orientation, its heading and its records.

// Each has a heading, and a record in which `N` stands for any number.
const shapes: List<(Text, Text)> = [
  ("Item|In|Out", "nut N|N|N"),
  ("Task|Done|Due", "task N|true|2026-01-05"),
  ("|Q1|Q2", "town N|N|N"),
  ("Item|2024|2025", "nut N|N|N"),
  ("Town|2026-01-01|2026-02-01", "town N|N|N"),
  ("Name|Height; |cm", "name N|N"),
  ("Name|Height|Weight; |cm|kg", "name N|N|N"),
  ("Name|Height|Weight|Age; |(cm)|(kg)|(years)", "name N|N|N|N"),
  ("Time|Speed; (s)|(m/s)", "N|N"),
  ("Town|Sales|; |Q1|Q2", "town N|N|N"),
  ("Town|Sales|; |2026-01-01|2026-02-01", "town N|N|N"),
  ("Town|Sales|; |Q1|Q2; |EUR|EUR", "town N|N|N"),
]

// Takes out any of the values after the first field.
fn with_holes(edit rng: Rng, record: Str) -> Text {
  var cells = record.split('|').map(cell => "{cell}")
  for edit cell in cells[1..] {
    if rng.below(2) == 0 { cell = pick(edit rng, ["", "n/a", "-", "#N/A"]) }
  }

  cells.join("|")
}

test "blanks, placeholders and errors in any two records leave a table as it was" (seed: u64) {
  var rng = random.new(seed)
  for (heading, record) in shapes {
    var records = List.filled_by(4 + rng.below(3), _ => filled_in(edit rng, record))
    for at in [0, rng.below(records.size - 1)] { records[at] = with_holes(edit rng, records[at]) }
    expect_one_table(
      "{heading};{pick(edit rng, ["", "", ";"])}{records.join(";")}",
      heading,
      records,
    )
  }
}

// Each has a heading, and a record in which `V` marks the values that may be missing.
const lists: List<(Text, Text)> = [
  ("Name|Pay", "name N|VN"),
  ("Name|City|Pay", "name N|town N|VN"),
  ("Name|Pay|City", "name N|VN|town N"),
  ("Pay|Name|City", "VN|name N|town N"),
  ("Name|In|Out", "name N|VN|VN"),
  ("Name|City|2024|2025", "name N|town N|VN|VN"),
  ("Task|Owner|Done|Due", "task N|name N|Vtrue|V2026-01-05"),
]

test "no blank row parts a table from a record whose values are missing" (seed: u64) {
  var rng = random.new(seed)
  for (heading, record) in lists {
    var drawing = "{heading};{pick(edit rng, ["", ";"])}", records = List<Text>()
    for _ in 0..2 + rng.below(4) {
      (holed, whole) = (rng.below(3), 2 + rng.below(2))
      for at in 0..holed + whole {
        cells = filled_in(edit rng, record).split('|').map(cell => {
          value = cell.strip_prefix("V") else return "{cell}"
          if at < holed { pick(edit rng, ["", "", "n/a", "-", "#REF!"]) } else { "{value}" }
        })

        records.push(cells.join("|"))
        drawing += "{cells.join("|")};"
      }

      drawing += ";".repeat(1 + rng.below(3))
    }

    expect_one_table(drawing, heading, records)
  }
}

// A first record that's all text looks like a new heading, so each keeps a figure.
test "a word in place of one figure doesn't part a later group from its table" (seed: u64) {
  var rng = random.new(seed)
  for (heading, record) in shapes.filter(shape => shape.1.count("|") > 1) {
    first = List.filled_by(3 + rng.below(3), _ => filled_in(edit rng, record))
    var later = List.filled_by(3 + rng.below(3), _ => filled_in(edit rng, record))
    edit odd = later[rng.below(later.size)]
    var cells = odd.split('|').map(cell => "{cell}")
    cells[1 + rng.below(cells.size - 1)] = "absent"
    odd = cells.join("|")
    expect_one_table("{heading};{first.join(";")};;{later.join(";")}", heading, first + later)
  }
}
