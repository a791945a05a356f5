// Finds the remarks that touch the right edge of a table.

import ../core/bounds { Bounds }
import ./headings { natural_depth, without_names }
import ./sheet { Sheet }

// Returns the columns before which to cut. Side notes are the last ones, if they have no heading
// and only scattered text.
pub fn side_note_cuts(sheet: Sheet, part: Bounds) -> List<Int> {
  rows = without_names(sheet.lines(part, :down), 1)

  // Two rows of text may be a grouped heading, with its records beyond a gap.
  if rows is [_, second] and second.is_all_text() { return [] }
  heading_end = rows[natural_depth(rows) - 1].at
  columns = sheet.lines(part, :across)
  last = columns.find_last_where(column => {
    2 * column.marks.size > rows.size
      or column.marks.any(mark => mark.at <= heading_end or mark.kind is not :text)
  }) else return []

  columns[last + 1..].map(column => column.at)
}
