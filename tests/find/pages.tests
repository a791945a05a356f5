// Pieces that repeat a heading are joined into one table.

import random
import sheet_tables { Pin, Reading, find, find_with_pins }
import ../helpers/draws { filled_in, pick }
import ../helpers/outlines { expect_one_table, leftovers, outline, tables }
import ../helpers/sheets { drawn, position, range, sheet }

const paged = "Name|Age; Ann|31; Bob|25; Page 1;; Staff (continued); NAME|Age; Cy|40"

test "a table resumes under its heading after a break" {
  reading = find(sheet(paged))
  expect outline(reading) == ["A1:B3+A7:B8 down [Name|Age] 3"]
  expect drawn(reading.tables[0].body) == "Ann|31; Bob|25; Cy|40"
  expect reading.tables[0].position(2, 1) == position("B8")
  expect leftovers(reading) == ["Page 1", "Staff (continued)"]
}

test "two tables side by side each resume" {
  expect tables("Name|Age||Item|Count; Ann|31||Nuts|4;; Name|Age||Item|Count; Bob|25||Pins|9")
    == ["A1:B2+A4:B5 down [Name|Age] 2", "D1:E2+D4:E5 down [Item|Count] 2"]
}

test "pieces side by side are read from the left, even if it starts lower" {
  expect tables("Staff|||Name|Age; Name|Age||Cy|40; Ann|31||Di|28; Bob|25")
    == ["A2:B4+D1:E3 down [Name|Age] 4"]
}

test "a repeated heading shows which way a short piece runs" {
  expect tables("Name|Di; Town|Bern; Age|n/a") == ["A1:B3 down [Name|Di] 2"]
  expect tables("Name|Ann|Bob; Town|Oslo|Rome; Age|31|25;; Name|Di; Town|Bern; Age|n/a")
    == ["A1:C3+A5:B7 across [Name|Town|Age] 3"]
}

test "a heading of two lines repeats as a whole" {
  page = "Town|Sales|; |Q1|Q2; Oslo|5|3; Rome|8|1"
  expect tables("{page}; {page}") == ["A1:C4+A5:C8 down [Town|Sales|; |Q1|Q2] 4"]
  expect tables("{page};; {page.replace("Q2", "Q3")}").size == 2
}

test "tables with different headings, or with none, stay apart" {
  heading = each("Name|Height", "Age|Name", "Name|Age|Town")
  expect tables("Name|Age; Ann|31; Bob|25;; {heading}; Ann|170; Bob|182").size == 2
  expect tables("1|5; 9|2;;;;;; 1|5; 9|2").size == 2
}

test "a pin is only joined if it says that it may be" {
  bounds = range("A1:B3")
  expect outline(find_with_pins(sheet(paged), [Pin { bounds }]))
    == ["A1:B3 down [Name|Age] 2", "A7:B8 down [NAME|Age] 1"]
  expect find_with_pins(sheet(paged), [Pin { bounds, may_join: true }])
    == Reading { ..find(sheet(paged)), alternatives: [] }
}

// The proofs about joining take for granted which cells say the same.
test "two labels are the same only if they have the same type and value" {
  labels = sheet("a|b|a b|ab|é|e|1|2|2025|true|false|2026-01-01|2026-01-02|#REF!|#N/A||n/a|-")[0]
    + [
      :text("1"),
      :text("2025"),
      :text("true"),
      :text("#REF!"),
      :moment(Moment.from_seconds(1)),
      :moment(Moment.from_seconds(2)),
      :duration(1s),
      :duration(2s),
    ]
  pins = ["A1:B2", "A4:B5"].map(name => Pin {
    bounds: range(name),
    orientation: :down,
    heading_depth: 1,
    may_join: true,
  })

  var grid = sheet("Item|x; Nuts|4;; Item|x; Pins|9")
  for one in labels {
    for other in labels {
      (grid[0][1], grid[3][1]) = (one, other)
      expect find_with_pins(grid, pins).tables.size == if one == other { 1 } else { 2 }
    }
  }
}

test "a last page that's too short to be a table by itself is still joined" {
  expect tables("Amount; 5; 8;; Amount; 3") == ["A1:A3+A5:A6 down [Amount] 3"]
  expect tables("Guest; Ann; Bob; Cy; Di;; Guest; Ed; Flo") == ["A1:A5+A7:A9 down [Guest] 6"]
}

test "a heading repeats with any kind of space between its words" {
  space = each("  ", "\t", "\u{a0}", "\u{2009}", "\u{202f}", "\u{3000}")
  expect tables("Item|Unit price; Nuts|4;; Item|Unit{space}price; Pins|9")
    == ["A1:B2+A4:B5 down [Item|Unit price] 2"]
}

test "a page's title is left over, even if it touches the page before" {
  title = "Acme Ltd; Stock report;"
  reading =
    find(sheet("{title}; Item|Count; Nuts|40; Bolts|25; {title}; Item|Count; Pins|9; Tacks|3"))
  expect outline(reading) == ["A4:B6+A10:B12 down [Item|Count] 4"]
  expect reading.leftovers.map(each => each.at) == ["A1", "A2", "A7", "A8"].map(position)
}

test "what's over a repeated record isn't a page's title" {
  (heading, first, second) =
    each(("Name|Town", "Ann|Oslo", "Bob|Rome"), ("Item|Amount", "Rent|2000", "Food|450"))
  page = "{heading};; {first}; {second}"
  expect tables("{page}; {page}") == ["A1:B4+A5:B8 down [{heading}] 4"]
}

test "a last record isn't a title, though the table over the first page has it too" {
  page = "Guest|City|Room; Cy|Lima|Red; Bob|Rome"
  expect tables("Name|Town; Ann|Oslo; Bob|Rome;; {page};; {page}")[1]
    == "A5:C7+A9:C11 down [Guest|City|Room] 4"
}

test "a page's title is left over when that page is pinned" {
  grid = sheet("Stock;; Item|Count; Nuts|40; Bolts|25; Stock;; Item|Count; Pins|9")
  expect outline(find_with_pins(grid, [Pin { bounds: range("A8:B9"), may_join: true }]))
    == ["A3:B5+A8:B9 down [Item|Count] 3"]
}

// Draws a report, and breaks it into pages that each repeat its heading. Wherever the breaks fall,
// it has to come back as one table, with each record once and nothing else in its body.

// Each has a heading, and a record in which `N` stands for any number.
const shapes: List<(Text, Text)> = [
  ("Item|Count", "nut N|N"),
  ("Item|In|Out", "nut N|N|N"),
  ("Name|Age|Town", "name N|N|town N"),
  ("Day|In|Out", "2026-01-05|N|N"),
  ("Task|Done|Due", "task N|true|2026-01-05"),
  ("|Q1|Q2", "town N|N|N"),
  ("Item|2024|2025", "nut N|N|N"),
  ("Town|Sales|; |Q1|Q2", "town N|N|N"),
  ("Name|Height|Weight; |cm|kg", "name N|N|N"),
]

test "pages are joined, wherever blank rows fall among their records" (seed: u64) {
  var rng = random.new(seed)
  for (heading, record) in shapes {
    under_heading = pick(edit rng, ["", "", ";"])
    footer = pick(edit rng, ["", "", ";", "Page 1;"])
    under_title = pick(edit rng, ["", ";"])
    title = pick(edit rng, ["", "", "Stock;", "Acme Ltd; Stock;{under_title}"])
    var drawing = "", records = List<Text>()
    for _ in 0..2 + rng.below(2) {
      var groups = List<Text>()
      for _ in 0..1 + rng.below(3) {
        group = List.filled_by(1 + rng.below(4), _ => filled_in(edit rng, record))
        groups.push(group.join(";"))
        records.extend(group)
      }

      drawing += "{title}{heading};{under_heading}{groups.join(";;")};{footer}"
    }

    expect_one_table(drawing, heading, records)
  }
}

// `N` stands for any number, so such a line differs from page to page.
const titles: List<Text> = [
  "Stock",
  "Acme Ltd; Stock",
  "Acme Ltd;; Stock",
  "Acme Ltd; Part N",
  "Stock; 2026-06-30",
  "2025",
  "Acme Ltd; 2025",
  "All|All",
  "Date:|2026-06-30",
  "Acme Ltd; Made by:|Ann",
]

test "a title that's on every page is left over, and a last record with just a name isn't" (
  seed: u64,
) {
  var rng = random.new(seed)
  for (heading, record) in shapes + [("Name|Town|Role", "name N|town N|role N")] {
    (title, under_title) = (pick(edit rng, titles), pick(edit rng, [";", ";;"]))
    under_heading = pick(edit rng, ["", "", ";"])
    var drawing = "", records = List<Text>()
    for _ in 0..2 + rng.below(3) {
      var page = List.filled_by(2 + rng.below(4), _ => filled_in(edit rng, record))
      if not record.starts_with("2026") and rng.below(3) == 0 { page.push("pending") }
      drawing += "{filled_in(edit rng, title)};{under_title}{heading};{under_heading}"
      drawing += "{page.join(";")};"
      records += page
    }

    expect_one_table(drawing, heading, records)
  }
}

test "a later page is joined, however few records it has" (seed: u64) {
  var rng = random.new(seed)
  lists: List<(Text, Text)> = [("Amount", "N"), ("Day", "2026-01-05"), ("Guest", "name N")]
  for (heading, record) in shapes + lists {
    first = List.filled_by(4 + rng.below(3), _ => filled_in(edit rng, record))
    later = List.filled_by(1 + rng.below(4), _ => filled_in(edit rng, record))
    page_break = pick(edit rng, [";", ";;;;;"])
    drawing = "{heading};{first.join(";")};{page_break}{heading};{later.join(";")}"
    expect_one_table(drawing, heading, first + later)
  }
}

test "a prompt and its answer over each page aren't part of a table of any width" (seed: u64) {
  var rng = random.new(seed)
  for (heading, record) in shapes + [("Id|Count", "N|N"), ("Day|Open", "2026-01-05|true")] {
    title = pick(edit rng, ["Date:|2026-06-30", "Made by:|Ann", "Acme Ltd; Version:|3"])
    pages = List.filled_by(
      1 + rng.below(2),
      _ => List.filled_by(2 + rng.below(3), _ => filled_in(edit rng, record)),
    )
    drawing = pages.map(records => "{title};{heading};{records.join(";")}").join(";;")
    expect_one_table(drawing, heading, pages.flat_map(records => records))
  }
}
