// Draws tables whose records are entered more than once. Each copy is a record like any other.

import random
import ./helpers/draws { filled_in, pick }
import ./helpers/outlines { expect_one_table }

// Each has a heading, and a record in which `N` stands for any number.
const shapes: List<(Text, Text)> = [
  ("Name|Town", "name N|town N"),
  ("Name|Town|Role", "name N|town N|role N"),
  ("Name||Town|Role", "name N||town N|role N"),
  ("Name|Age|Town", "name N|N|town N"),
  ("Item|Count", "nut N|N"),
]

test "a record that's entered again stays a record, on any page" (seed: u64) {
  var rng = random.new(seed)
  for (heading, record) in shapes {
    choices = List.filled_by(3, _ => filled_in(edit rng, record))
    title = pick(edit rng, ["", "", "Staff;"])
    under_heading = pick(edit rng, ["", ";", ";;"])
    var drawing = "", records = List<Text>()
    for _ in 0..1 + rng.below(3) {
      page = List.filled_by(2 + rng.below(6), _ => pick(edit rng, choices))

      // In a table of text, blank rows may only follow rows that stand alone.
      under_first = pick(edit rng, ["", under_heading])
      drawing += "{title}{heading};{under_heading}{page[0]};{under_first}{page[1..].join(";")};"
      drawing += pick(edit rng, ["", ";"])
      records += page
    }

    expect_one_table(drawing, heading, records)
  }
}
