// Draws tables of figures, and takes values out of them. A value that's missing says nothing about
// its table, which has to keep its orientation, its heading and its records.

import random { Rng }
import ./helpers/draws { filled_in, pick }
import ./helpers/outlines { expect_one_table }

// Each has a heading, and a record in which `N` stands for any number.
const shapes: List<(Text, Text)> = [
  ("Item|In|Out", "nut N|N|N"),
  ("Task|Done|Due", "task N|true|2026-01-05"),
  ("|Q1|Q2", "town N|N|N"),
  ("Item|2024|2025", "nut N|N|N"),
  ("Town|2026-01-01|2026-02-01", "town N|N|N"),
  ("Name|Height; |cm", "name N|N"),
  ("Name|Height|Weight; |cm|kg", "name N|N|N"),
  ("Name|Height|Weight|Age; |(cm)|(kg)|(years)", "name N|N|N|N"),
  ("Time|Speed; (s)|(m/s)", "N|N"),
  ("Town|Sales|; |Q1|Q2", "town N|N|N"),
  ("Town|Sales|; |2026-01-01|2026-02-01", "town N|N|N"),
  ("Town|Sales|; |Q1|Q2; |EUR|EUR", "town N|N|N"),
]

// Takes out any of the values after the first field.
fn with_holes(edit rng: Rng, record: Str) -> Text {
  var cells = record.split('|').map(cell => "{cell}")
  for edit cell in cells[1..] {
    if rng.below(2) == 0 { cell = pick(edit rng, ["", "n/a", "-", "#N/A"]) }
  }

  cells.join("|")
}

test "blanks, placeholders and errors in any two records leave a table as it was" (seed: u64) {
  var rng = random.new(seed)
  for (heading, record) in shapes {
    var records = List.filled_by(4 + rng.below(3), _ => filled_in(edit rng, record))
    for at in [0, rng.below(records.size - 1)] { records[at] = with_holes(edit rng, records[at]) }
    expect_one_table(
      "{heading};{pick(edit rng, ["", "", ";"])}{records.join(";")}",
      heading,
      records,
    )
  }
}

// Each has a heading, and a record in which `V` marks the values that may be missing.
const lists: List<(Text, Text)> = [
  ("Name|Pay", "name N|VN"),
  ("Name|City|Pay", "name N|town N|VN"),
  ("Name|Pay|City", "name N|VN|town N"),
  ("Pay|Name|City", "VN|name N|town N"),
  ("Name|In|Out", "name N|VN|VN"),
  ("Name|City|2024|2025", "name N|town N|VN|VN"),
  ("Task|Owner|Done|Due", "task N|name N|Vtrue|V2026-01-05"),
]

test "no blank row parts a table from a record whose values are missing" (seed: u64) {
  var rng = random.new(seed)
  for (heading, record) in lists {
    var drawing = "{heading};{pick(edit rng, ["", ";"])}", records = List<Text>()
    for _ in 0..2 + rng.below(4) {
      (holed, whole) = (rng.below(3), 2 + rng.below(2))
      for at in 0..holed + whole {
        cells = filled_in(edit rng, record).split('|').map(cell => {
          value = cell.strip_prefix("V") else return "{cell}"
          if at < holed { pick(edit rng, ["", "", "n/a", "-", "#REF!"]) } else { "{value}" }
        })

        records.push(cells.join("|"))
        drawing += "{cells.join("|")};"
      }

      drawing += ";".repeat(1 + rng.below(3))
    }

    expect_one_table(drawing, heading, records)
  }
}

// A first record that's all text looks like a new heading, so each keeps a figure.
test "a word in place of one figure doesn't part a later group from its table" (seed: u64) {
  var rng = random.new(seed)
  for (heading, record) in shapes.filter(shape => shape.1.count("|") > 1) {
    first = List.filled_by(3 + rng.below(3), _ => filled_in(edit rng, record))
    var later = List.filled_by(3 + rng.below(3), _ => filled_in(edit rng, record))
    edit odd = later[rng.below(later.size)]
    var cells = odd.split('|').map(cell => "{cell}")
    cells[1 + rng.below(cells.size - 1)] = "absent"
    odd = cells.join("|")
    expect_one_table("{heading};{first.join(";")};;{later.join(";")}", heading, first + later)
  }
}
