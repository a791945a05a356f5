// Draws tables of figures with labeled rows, such as totals, among their records. Whatever the
// first field holds, the table has to run down and have each of those rows in its body.

import random { Rng }
import ./helpers { expect_one_table, filled_in, pick }

// Each has a heading, and the rest of a record and of a total. `N` stands for any number.
const shapes: List<(Text, Text, Text)> = [
  ("Key|Sum", "N", "N"),
  ("Key|In|Out", "N|N", "N|N"),
  ("Key|Q1|Q2|Q3", "N|N|N", "N|N|N"),
  ("Key|Payee|Sum", "firm N|N", "|N"),
  ("Key|2024|2025", "N|N", "N|N"),
  ("Key|Sales|; |Q1|Q2", "N|N", "N|N"),
]

const first_fields: List<Text> = ["name N", "2026-01-05", "N", "2010"]

test "totals and opening balances are records, whatever the first field holds" (seed: u64) {
  var rng = random.new(seed)
  for (heading, figures, sums) in shapes {
    record = "{pick(edit rng, first_fields)}|{figures}"
    total = "{pick(edit rng, ["Total", "Sum:", "Mean for the month"])}|{sums}"
    (over_total, between_groups) = (pick(edit rng, ["", "", ";"]), pick(edit rng, ["", ";"]))
    var drawing = "{heading};", records = List<Text>()
    if rng.below(4) == 0 {
      records.push(filled_in(edit rng, "Opening|{sums}"))
      drawing += "{records[0]};"
    }

    for _ in 0..1 + rng.below(3) {
      group = List.filled_by(2 + rng.below(4), _ => filled_in(edit rng, record))
      last = filled_in(edit rng, total)
      drawing += "{group.join(";")};{over_total}{last};{between_groups}"
      records += group + [last]
    }

    expect_one_table(drawing, heading, records)
  }
}
