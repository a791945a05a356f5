// Draws unbroken lists in which one field has two types. Each has to be read whole.

import random
import ./helpers/draws { filled_in, pick }
import ./helpers/outlines { expect_one_table }

// Each has a heading, and a record in which `X` is the field that changes.
const shapes: List<(Text, Text)> = [
  ("Code|Name", "X|name N"),
  ("Name|Code", "name N|X"),
  ("Name|City|Postcode", "name N|town N|X"),
  ("Name|Closed|Owner", "name N|X|owner N"),
  ("Name|Town|Role|Team|Code", "name N|town N|role N|team N|X"),
]

const values: List<Text> = ["N", "2026-01-05", "true"]

test "a list stays whole if it's sorted by the type of one field" (seed: u64) {
  var rng = random.new(seed)
  for (heading, record) in shapes {
    var types: List<Text> = ["code N", pick(edit rng, values)], records = List<Text>()
    rng.shuffle(edit types)
    for cell in types {
      for _ in 0..3 + rng.below(3) * rng.below(8) {
        records.push(filled_in(edit rng, record.replace("X", cell)))
      }
    }

    expect_one_table("{heading};{records.join(";")}", heading, records)
  }
}

test "so does a long one whose codes are mixed at random" (seed: u64) {
  var rng = random.new(seed)
  for (heading, record) in shapes {
    records = List.filled_by(
      30 + rng.below(30),
      _ => filled_in(edit rng, record.replace("X", pick(edit rng, ["code N", "N"]))),
    )
    expect_one_table("{heading};{records.join(";")}", heading, records)
  }
}
