// Draws tables of figures with labeled rows, such as totals, among their records. Whatever the
// first field holds, the table has to run down and have each of those rows in its body.

import random
import sheet_tables { find }
import ./helpers/draws { filled_in, first_fields, pick }
import ./helpers/outlines { expect_one_table }
import ./helpers/sheets { drawn, sheet }

// Each has a heading, and the rest of a record and of a total. `N` stands for any number.
const shapes: List<(Text, Text, Text)> = [
  ("Key|Sum", "N", "N"),
  ("Key|In|Out", "N|N", "N|N"),
  ("Key|Q1|Q2|Q3", "N|N|N", "N|N|N"),
  ("Key|Payee|Sum", "firm N|N", "|N"),
  ("Key|2024|2025", "N|N", "N|N"),
  ("Key|Sales|; |Q1|Q2", "N|N", "N|N"),
]

test "totals and opening balances are records, whatever the first field holds" (seed: u64) {
  var rng = random.new(seed)
  for (heading, figures, sums) in shapes {
    record = "{pick(edit rng, first_fields)}|{figures}"
    total = "{pick(edit rng, ["Total", "Sum:", "Mean for the month"])}|{sums}"
    (over_total, between_groups) = (pick(edit rng, ["", "", ";"]), pick(edit rng, ["", ";"]))
    var drawing = "{heading};", records = List<Text>()
    if rng.below(4) == 0 {
      records.push(filled_in(edit rng, "Opening|{sums}"))
      drawing += "{records[0]};"
    }

    for _ in 0..1 + rng.below(3) {
      group = List.filled_by(2 + rng.below(4), _ => filled_in(edit rng, record))
      last = filled_in(edit rng, total)
      drawing += "{group.join(";")};{over_total}{last};{between_groups}"
      records += group + [last]
    }

    expect_one_table(drawing, heading, records)
  }
}

test "a table under another keeps its own title and heading" (seed: u64) {
  var rng = random.new(seed)
  for second_field in ["N", "2026-02-01"] {
    record = "{pick(edit rng, first_fields[1..])}|{second_field}"
    upper = "Key|Value; {filled_in(edit rng, record)}; {filled_in(edit rng, record)}"
    (title, heading, lower) = each(
      ("", "Day|2025", "2026-01-15|N"),
      ("", "Day|Sum", "2026-01-15|N"),
      ("Date:|2026-01-01;", "Town|In|Out", "town N|N|N"),
      ("Year:|2025;", "Town|In|Out", "town N|N|N"),
    )
    records = List.filled_by(2 + rng.below(3), _ => filled_in(edit rng, lower))
    found = find(sheet("{upper};; {title}{heading}; {records.join(";")}")).tables
    expect found.map(table => drawn(table.heading)) == ["Key|Value", heading]
    expect found.map(table => table.body.size) == [2, records.size]
  }
}
