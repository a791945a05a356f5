// Finds where an unbroken list changes type in just one field, as it does if it's sorted by a field
// of mixed codes. A record of text there looks like the heading of another table.

import ./captions { is_caption }
import ./distances { records_per_strip, sample_lines, shortest_strip }
import ./headings { extends_heading }
import ./line { Line }

// Returns the positions of such records among a table's `rows`. Only those that could be taken for
// headings count, so each is a strip away from the top, the end and the one before.
pub fn type_changes(rows: [Line]) -> List<Size> {
  var found = List<Size>(), earliest = shortest_strip
  for at in 1..rows.size - records_per_strip {
    if at >= earliest and is_type_change(rows, at) {
      found.push(at)
      earliest = at + shortest_strip
    }
  }

  found
}

// Whether the row `at` is such a record, with the types of the one straight above or below it.
pub fn is_type_change(rows: [Line], at: Size) -> Bool {
  require 0 < at < rows.size - records_per_strip

  (above, row, below) = (rows[at - 1], rows[at], rows[at + 1])
  if not row.is_all_text() or above.at + 1 < row.at or is_caption(above) { return false }
  [field] = clashes(above, below) else return false
  (from_above, from_below) = (clashes(row, above), clashes(row, below))
  if (from_above + from_below).any(other => other != field) { return false }

  // The two rows may be a deeper heading, as the record after them would show.
  if extends_heading(row, below, rows[at + 2]) { return false }

  // A prompt in this row, or in the shortest strip that could end over it, shows a form.
  if rows[..at + 1].last_items(shortest_strip + 1).any(line => line.marks[0].wording is :prompt) {
    return false
  }

  // A list keeps its fields, which its heading may name though the nearest records lack them.
  upper = rows[..1] + rows[..at].last_items(sample_lines)
  lower = rows[at..].first_items(sample_lines)
  if has_own_field(lower, upper) { return false }
  from_below.is_empty() or (from_above.is_empty() and not has_own_field(upper, lower))
}

// Returns the fields in which two lines have different types.
fn clashes(one: Line, other: Line) -> List<Size> {
  one.marks
    .filter(mark => other.mark_at(mark.at) is some(twin) and twin.kind.clashes_with(mark.kind))
    .map(mark => mark.at)
}

// Whether some field is filled in all of `lines`, and in none of `others`.
fn has_own_field(lines: [Line], others: [Line]) -> Bool {
  lines[0].marks.any(mark => {
    lines.all(line => line.mark_at(mark.at) is not none)
      and others.all(line => line.mark_at(mark.at) is none)
  })
}
