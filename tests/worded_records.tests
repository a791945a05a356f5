// Draws tables whose records have the words and signs that notes have. A record is a record however
// it's worded, and a footnote under it is still left over.

import random
import sheet_tables { find, find_with_pins }
import ./helpers/draws { filled_in, pick, records_of }
import ./helpers/outlines { leftovers }
import ./helpers/sheets { drawn, sheet }

// Each has a heading, and the rest of a record after its first field. `N` stands for any number.
const shapes: List<(Text, Text)> = [
  ("Name|Owner", "owner N"),
  ("Name|Count", "N"),
  ("Name|Owner|Town", "owner N|town N"),
  ("Name|Owner|Remark", "owner N"),
]

const phrases: List<Text> = [
  "name N",
  "(555) N",
  "(unknown N)",
  "[draft] plan N",
  "Re: plan N",
  "*Nsync tour",
  "Page views N",
  "Note pad N",
  "Continued fraction N",
  "The way to number N",
]

// One of these could be a footnote's mark, but not if every record has one.
const marks: List<Text> = ["(N)", "[N]", "Key N:", "Note N", "Page N"]

fn expect_records(heading: Str, records: [Text], footnote: Str) {
  drawing = "{heading}; {records.join(";")}; {footnote}"
  reading = find(sheet(drawing))
  is_whole = reading.tables.size == 1
    and leftovers(reading).join("|") == footnote
    and reading.tables[0].bounds().map(bounds => bounds.height()) == [records.size + 1]
  if not is_whole {
    panic("this isn't one table and its footnote: {drawn(sheet(drawing))}")
  }
}

test "a record stays in its table, whatever phrase it starts with" (seed: u64) {
  var rng = random.new(seed)
  for (heading, rest) in shapes {
    footnote =
      pick(edit rng, ["", "Source: the count", "Note:|Rounded", "*|Rounded", "Page 1|Acme"])
    count = 2 + rng.below(5)
    expect_records(heading, records_of(edit rng, count, phrases, rest), footnote)
  }
}

test "rows that all start with a mark are records" (seed: u64) {
  var rng = random.new(seed)
  for (heading, rest) in shapes {
    (mark, count) = (pick(edit rng, marks), 2 + rng.below(5))
    records = records_of(edit rng, count, [mark], rest)
    expect_records(heading, records, pick(edit rng, ["", "Source: the count"]))
  }
}

test "a column of five texts or more is a table or is offered as one, however it's worded" (
  seed: u64,
) {
  var rng = random.new(seed)
  wordings = List.filled_by(1 + rng.below(3), _ => pick(edit rng, phrases + marks))
  records = List.filled_by(4 + rng.below(20), _ => filled_in(edit rng, pick(edit rng, wordings)))
  above = pick(edit rng, ["", "||Item|Count; ||Nuts|4; ||Pins|9;;"])
  grid = sheet("{above}Entry; {records.join(";")}")
  reading = find(grid)
  extras = reading.alternatives.filter(other => other.difference is :extra_table)
  tables = find_with_pins(grid, extras.flat_map(other => other.pins)).tables
  if not tables.any(table => table.names() == ["Entry"] and table.body.size == records.size) {
    panic("this column isn't found or offered: {drawn(grid)}")
  }
}
