// Draws tables of figures, and then names their sections. One that was read well without the names
// has to read the same with them, and have them among its records.

import random
import ./helpers/draws { filled_in, pick }
import ./helpers/outlines { summary }
import ./helpers/reports { is_read_well, new_table, report_shapes, rows_of, with_spacer }
import ./helpers/sheets { drawn }

test "naming its sections doesn't change how a table of figures is read" (seed: u64) {
  var rng = random.new(seed), tried = 0
  for (heading, figures) in report_shapes {
    var rows = new_table(edit rng, heading, figures)

    // Names can part a column of years from its table, which README.md gives as a limit.
    if rng.below(3) == 0 and figures != "1990" {
      rows = with_spacer(edit rng, rows, figures.count("|") + 2)
    }

    is_pinned = rng.below(5) == 0
    if not is_read_well(rows.filter(row => row.purpose is not :name), is_pinned) { continue }
    tried += 1
    if not is_read_well(rows, is_pinned) {
      panic("this is only read well without its names: {drawn(rows.map(row => row.cells))}")
    }
  }

  expect tried > 0
}

test "a blank row may stand over each section, under a heading of any depth" (seed: u64) {
  var rng = random.new(seed)
  for (heading, figures) in report_shapes.filter(shape => shape.0.has(';')) {
    record = "{pick(edit rng, ["name N", "2026-01-05", "N"])}|{figures}"
    var rows = rows_of(heading, :heading)
    for section in 0..2 + rng.below(3) {
      rows += rows_of(";", :outside) + rows_of("Group {section}", :name)
      for _ in 0..1 + rng.below(4) { rows += rows_of(filled_in(edit rng, record), :record) }
    }

    // Units over a field of text don't stand out from it, even with no names or blank rows.
    if record.starts_with("name") and heading.contains("; (") { continue }
    if not is_read_well(rows, false) {
      panic("this isn't read as one table: {drawn(rows.map(row => row.cells))}")
    }
  }
}

const fields_across: List<Text> = [
  "Age|N|N|N",
  "Town|town N|town N|town N",
  "Member|true|false|true",
  "Joined|2026-01-02|2026-01-05|2026-01-08",
]

test "a table still runs across with a field that has a label and no values" (seed: u64) {
  var rng = random.new(seed), rows = copy fields_across
  rng.shuffle(edit rows)
  rows.truncate(3 + rng.below(2))
  rows = rows.map(row => filled_in(edit rng, row))
  rows.insert(0, "Name|Ann|Bob|Cy")

  // Over a row of text, the label is like a title over a new heading.
  var at = 1 + rng.below(rows.size)
  if rows.get(at)?.starts_with("Town") == true { at += 1 }
  rows.insert(at, "Notes")
  labels = rows.map(row => row.cut('|').0).join("|")
  expect summary(rows.join(";")) == "A1:D{rows.size} across [{labels}] 3"
}
