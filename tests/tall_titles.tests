// Draws reports under titles of many lines. One that's read well under a title of one line has to
// be read well under any number.

import random
import ./helpers/draws { pick }
import ./helpers/reports { is_read_well, new_table, report_shapes, with_spacer }
import ./helpers/sheets { drawn }

test "a title is left over, however many lines it has" (seed: u64) {
  var rng = random.new(seed), tried = 0
  for (heading, figures) in report_shapes {
    var lines = List.filled_by(2 + rng.below(30), line => "Line {line}")
    lines[1 + rng.below(lines.size - 1)] =
      pick(edit rng, ["Draft", "2026-06-30", "Made for the board"])
    (report, is_spaced) = (rng.below(1_000_000), rng.below(3) == 0)
    are_read_well = [lines[..1], lines[..]].map(title => {
      var same = random.new(u64(report))
      var rows = new_table(edit same, heading, figures, ["{title.join(";")};"])
      if is_spaced { rows = with_spacer(edit same, rows, figures.count("|") + 2) }
      (is_read_well(rows, false), drawn(rows.map(row => row.cells)))
    })

    // Under a blank corner, a title may be a list by itself, which touches no other cell.
    if not are_read_well[0].0 or heading.starts_with("|") { continue }
    tried += 1
    (is_well, drawing) = are_read_well[1]
    if not is_well {
      panic("this is only read well under a short title: {drawing}")
    }
  }

  expect tried > 0
}
