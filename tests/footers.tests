// Draws tables with a footer of two texts under each page. It's left over, unless the first record
// is like it.

import random { Rng }
import ./helpers/draws { filled_in, pick }
import ./helpers/outlines { expect_one_table }

// Each has a heading, a record in which `N` stands for any number, and the ways that two cells can
// be placed under it.
const shapes: List<(Text, Text, List<Text>)> = [
  ("Name|Town", "name N|town N", ["A|B"]),
  ("Name|Town|Role", "name N|town N|role N", ["A|B", "A||B", "|A|B"]),
  ("Name||Town", "name N||town N", ["A||B"]),
  ("Item||In|Out", "nut N||N|N", ["A||B", "A|||B"]),
  ("Item|Count", "nut N|N", ["A|B"]),
  ("Name|Age|Town", "name N|N|town N", ["A|B", "A||B"]),
  ("Day|In|Out", "2026-01-05|N|N", ["A|B", "A||B"]),
]

const footers: List<(Text, Text)> = [
  ("Source: list N", "draft"),
  ("SOURCE:list N", "draft"),
  ("Note: room N is shut", "as of the last day"),
  ("Printed: day N", "Page N of 999"),
  ("firm N", "Page N"),
  ("firm N", "page N/999"),
]

// Puts the cells of a footer in their places, each with its own numbers.
fn footer_row(edit rng: Rng, places: Str, footer: (Text, Text)) -> Text {
  number = " {rng.below(1000)}"
  places.replace("B", footer.1).replace("A", footer.0).replace(" N", number)
}

test "a footer in two cells is left over, under any page of any table" (seed: u64) {
  var rng = random.new(seed)
  for (heading, record, placings) in shapes {
    footer = rng.choice(footers) else panic("there are footers")
    (places, under_heading) = (pick(edit rng, placings), pick(edit rng, ["", "", ";"]))
    after = pick(edit rng, ["", "", ";", "* Rounded;"])
    var drawing = "", records = List<Text>()
    for _ in 0..1 + rng.below(3) {
      page = List.filled_by(2 + rng.below(4), _ => filled_in(edit rng, record))
      last = footer_row(edit rng, places, footer)
      drawing += "{heading};{under_heading}{page.join(";")};{last};{after}"
      records += page
    }

    expect_one_table(drawing, heading, records)
  }
}

test "rows like a footer are records, if the first record is like them" (seed: u64) {
  var rng = random.new(seed)
  for footer in footers {
    records = List.filled_by(2 + rng.below(4), _ => footer_row(edit rng, "A|B", footer))
    over_first = pick(edit rng, ["", "; "])

    // No record that opens as a note does is joined to a heading over a gap.
    if footer.0.has(':') and not over_first.is_empty() { continue }
    expect_one_table("Item|Where;{over_first}{records.join(";")}", "Item|Where", records)
  }
}
