// Draws a report, and breaks it into pages that each repeat its heading. Wherever the breaks fall,
// it has to come back as one table, with each record once and nothing else in its body.

import random
import ./helpers/draws { filled_in, pick }
import ./helpers/outlines { expect_one_table }

// Each has a heading, and a record in which `N` stands for any number.
const shapes: List<(Text, Text)> = [
  ("Item|Count", "nut N|N"),
  ("Item|In|Out", "nut N|N|N"),
  ("Name|Age|Town", "name N|N|town N"),
  ("Day|In|Out", "2026-01-05|N|N"),
  ("Task|Done|Due", "task N|true|2026-01-05"),
  ("|Q1|Q2", "town N|N|N"),
  ("Item|2024|2025", "nut N|N|N"),
  ("Town|Sales|; |Q1|Q2", "town N|N|N"),
  ("Name|Height|Weight; |cm|kg", "name N|N|N"),
]

test "pages are joined, wherever blank rows fall among their records" (seed: u64) {
  var rng = random.new(seed)
  for (heading, record) in shapes {
    under_heading = pick(edit rng, ["", "", ";"])
    footer = pick(edit rng, ["", "", ";", "Page 1;"])
    under_title = pick(edit rng, ["", ";"])
    title = pick(edit rng, ["", "", "Stock;", "Acme Ltd; Stock;{under_title}"])
    var drawing = "", records = List<Text>()
    for _ in 0..2 + rng.below(2) {
      var groups = List<Text>()
      for _ in 0..1 + rng.below(3) {
        group = List.filled_by(1 + rng.below(4), _ => filled_in(edit rng, record))
        groups.push(group.join(";"))
        records.extend(group)
      }

      drawing += "{title}{heading};{under_heading}{groups.join(";;")};{footer}"
    }

    expect_one_table(drawing, heading, records)
  }
}

// `N` stands for any number, so such a line differs from page to page.
const titles: List<Text> = [
  "Stock",
  "Acme Ltd; Stock",
  "Acme Ltd;; Stock",
  "Acme Ltd; Part N",
  "Stock; 2026-06-30",
  "2025",
  "Acme Ltd; 2025",
  "All|All",
  "Date:|2026-06-30",
  "Acme Ltd; Made by:|Ann",
]

test "a title that's on every page is left over, and a last record with just a name isn't" (
  seed: u64,
) {
  var rng = random.new(seed)
  for (heading, record) in shapes + [("Name|Town|Role", "name N|town N|role N")] {
    (title, under_title) = (pick(edit rng, titles), pick(edit rng, [";", ";;"]))
    under_heading = pick(edit rng, ["", "", ";"])
    var drawing = "", records = List<Text>()
    for _ in 0..2 + rng.below(3) {
      var page = List.filled_by(2 + rng.below(4), _ => filled_in(edit rng, record))
      if not record.starts_with("2026") and rng.below(3) == 0 { page.push("pending") }
      drawing += "{filled_in(edit rng, title)};{under_title}{heading};{under_heading}"
      drawing += "{page.join(";")};"
      records += page
    }

    expect_one_table(drawing, heading, records)
  }
}

test "a later page is joined, however few records it has" (seed: u64) {
  var rng = random.new(seed)
  lists: List<(Text, Text)> = [("Amount", "N"), ("Day", "2026-01-05"), ("Guest", "name N")]
  for (heading, record) in shapes + lists {
    first = List.filled_by(4 + rng.below(3), _ => filled_in(edit rng, record))
    later = List.filled_by(1 + rng.below(4), _ => filled_in(edit rng, record))
    page_break = pick(edit rng, [";", ";;;;;"])
    drawing = "{heading};{first.join(";")};{page_break}{heading};{later.join(";")}"
    expect_one_table(drawing, heading, first + later)
  }
}

test "a prompt and its answer over each page aren't part of a table of any width" (seed: u64) {
  var rng = random.new(seed)
  for (heading, record) in shapes + [("Id|Count", "N|N"), ("Day|Open", "2026-01-05|true")] {
    title = pick(edit rng, ["Date:|2026-06-30", "Made by:|Ann", "Acme Ltd; Version:|3"])
    pages = List.filled_by(
      1 + rng.below(2),
      _ => List.filled_by(2 + rng.below(3), _ => filled_in(edit rng, record)),
    )
    drawing = pages.map(records => "{title};{heading};{records.join(";")}").join(";;")
    expect_one_table(drawing, heading, pages.flat_map(records => records))
  }
}
