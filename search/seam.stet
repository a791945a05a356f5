// Compares the heights of what lies on each side of a blank column, apart from titles and
// footnotes.

import ../core/bounds { Bounds }
import ./captions { is_caption, is_note, is_title_line }
import ./distances { heading_reach, widest_gap }
import ./footnotes { footnote_rows, has_cue }
import ./headings { is_distinct_text, natural_depth }
import ./line { Line }
import ./sheet { Sheet }
import ./titles { title_cuts }

// Two rectangles with one column between them.
pub data Seam { left: Bounds, right: Bounds }

pub fn Seam.bounds(self) -> Bounds { @left.hull(@right) }

pub fn Seam.gap(self) -> Bounds {
  Bounds { ..@bounds(), left: @left.right, right: @right.left }
}

pub fn Seam.has_single_column(self) -> Bool { @left.width() == 1 or @right.width() == 1 }

pub fn Seam.hull(self, other: Seam) -> Seam {
  Seam { left: @left.hull(other.left), right: @right.hull(other.right) }
}

// Returns the rows that have cells on both sides.
pub fn Seam.shared_rows(self, sheet: Sheet) -> List<Line> {
  from sheet

  sheet.lines(@bounds(), :down).filter(row => @is_shared(row))
}

fn Seam.is_shared(self, row: Line) -> Bool {
  row.marks[0].at < @left.right < row.marks[row.marks.size - 1].at
}

// Returns enough rows to hold the heading, from where both sides have started.
pub fn Seam.opening_rows(self, sheet: Sheet) -> List<Line> {
  from sheet

  bounds = @bounds()
  bottom = min(bounds.bottom, max(@left.top, @right.top) + heading_reach + 1)
  sheet.lines(Bounds { ..bounds, top: max(@left.top, @right.top), bottom }, :down)
}

// One shared row shows no height, unless it's a record under a heading with a blank corner.
pub fn Seam.shows_height(self, sheet: Sheet) -> Bool {
  rows = @shared_rows(sheet)
  [only] = rows else return rows.size > 1
  if not only.has_more_than_text_and_years() { return false }

  // The names of sections don't count toward the gap under that heading.
  earlier =
    sheet.lines(Bounds { ..@bounds(), top: only.at - heading_reach, bottom: only.at }, :down)
  names = earlier.count(row => row.could_name(only))
  above = Bounds { ..@bounds(), top: only.at - names - widest_gap - 1, bottom: only.at }
  sheet.lines(above, :down)
    .any(row => row.marks[0].at == @right.left and not row.has_more_than_text_and_years())
}

// Whether the side that starts lower does so beside the other's heading, leaving their titles out.
// A column on the left may start just under the heading, which then has a blank corner. The records
// that show how deep the heading is may lie past the seam, as far as `bottom`.
pub fn Seam.starts_level(self, sheet: Sheet, bottom: Int) -> Bool {
  (left, right) = (@without_titles(sheet, @left), @without_titles(sheet, @right))
  if left.top == right.top { return true }
  (upper, lower) = if left.top < right.top { (left, right) } else { (right, left) }
  rows = sheet.lines(Bounds { ..upper, bottom: min(bottom, lower.top + heading_reach) }, :down)
  start = rows.partition_point(row => row.at < lower.top)

  // Under a blank corner, the column on the left may start with a section's year.
  titles = rows[..start].find_where(
    row => not is_title_on_one_side(row) and not (upper == left and row.is_lone_name())
  ) else start
  table = rows[titles..]
  heading_end = titles
    + max(natural_depth(table), table.find_where(row => row.has_more_than_text_and_years()) else 0)
  if lower == left and left.width() == 1 { return start <= heading_end }

  // In a table of text, what looks like the heading may be a title in two cells.
  are_names = table is [first, second, ..] and is_distinct_text(first) and is_distinct_text(second)
  if are_names and start == titles + 1 { return true }

  // If records are beside a heading, then what looked like their title is a heading too.
  is_headed = not sheet.lines(Bounds { ..lower, bottom: lower.top + 1 }, :down)
    .any(row => row.has_more_than_text_and_years())
  start < heading_end and not (is_headed and starts_with_record(rows[start..]))
}

// The answer to a prompt may lie on the other side of the seam.
fn is_title_on_one_side(row: Line) -> Bool { is_title_line(row) or row.marks[0].wording is :prompt }

fn starts_with_record(rows: [Line]) -> Bool {
  [first, second, ..] = rows else return false
  (upper, lower) = (first.marks[0], second.marks[0])
  first.has_more_than_text_and_years()
    or (upper.at == lower.at and upper.is_year() and lower.is_year())
}

// A title in two cells only shows against the whole width, and one in a plain list never does.
fn Seam.without_titles(self, sheet: Sheet, side: Bounds) -> Bounds {
  if sheet.lines(side, :down)
      .all(row => is_caption(row) or (side.width() == 1 and row.is_absence())) {
    return side
  }

  top = title_cuts(sheet, side).last() else side.top

  // A column's own years look like titles over a section's name, but have figures beside them.
  titles = sheet.lines(Bounds { ..@bounds(), top: side.top, bottom: top }, :down)
  if side.width() == 1
      and titles.any(row => row.has_title() and row.has_more_than_text_and_years()) {
    return side
  }

  has_one_more = side.width() > 1 and title_cuts(sheet, @bounds()).has(top + 1)
  Bounds { ..side, top: if has_one_more { top + 1 } else { top } }
}

// Whether only footnotes follow the last row that has an entry on each side.
pub fn Seam.ends_level(self, sheet: Sheet) -> Bool {
  bounds = @bounds()
  end = min(
    entries_end(sheet, Bounds { ..@left, bottom: bounds.bottom }),
    entries_end(sheet, Bounds { ..@right, bottom: bounds.bottom }),
  )
  records = @shared_rows(sheet).filter(row => row.at < end or is_long_named_record(row))
  last = records.last() else return false
  tail = Bounds { ..bounds, top: last.at + 1 }
  next = sheet.lines(Bounds { ..tail, bottom: tail.top + 1 }, :down)
  if next.any(row => is_dated_like(row, last)) { return false }
  if tail.is_empty() { return true }

  // A few records with long names don't make it a list of sentences.
  sentences = records.count(row => row.marks.any(mark => mark.wording is :sentence))
  if 2 * sentences < records.size and sheet.lines(tail, :down).all(is_note) { return true }

  // A mark such as "Note:" may be beyond another spacer.
  @are_footnotes(records, sheet.lines(tail, :down))
    or @are_footnotes(records, sheet.lines(Bounds { ..tail, left: tail.left - 2 }, :down))
}

// Whether a row that could pass for a caption is one more record after `last`. Only a date can
// pass, or a year that's been taken for a title, and neither does if it's under another.
fn is_dated_like(row: Line, last: Line) -> Bool {
  row.any_pair(last, (mark, above) => {
    (mark.kind is :date and above.kind is :date) or (mark.wording is :title and above.is_year())
  })
}

fn Seam.are_footnotes(self, records: [Line], below: [Line]) -> Bool {
  rows = records + below
  notes = rows.last_items(footnote_rows(rows).size)
  notes.size >= below.size and not notes.any(row => @has_entry_beside_note(row))
}

// Returns the row where a side's own footnotes start. In a plain list, they look like any entry.
fn entries_end(sheet: Sheet, side: Bounds) -> Int {
  last = sheet.lines(side, :down).last_where(row => not is_note(row)) else return side.bottom
  is_plain_list = last.marks is [mark] and mark.kind is :text and not last.has_title()
  if is_plain_list { side.bottom } else { last.at + 1 }
}

fn is_long_named_record(row: Line) -> Bool {
  row.marks[0].wording is :sentence and row.has_more_than_text_and_years()
}

fn Seam.has_entry_beside_note(self, row: Line) -> Bool {
  if has_cue(row) and row.marks[1].wording is :sentence { return false }
  @is_shared(row) and row.marks[0].wording is :note and row.marks[1].wording is not :note
}

// Notes to the right of a table, with no heading over them, aren't one of its fields.
pub fn Seam.has_side_notes(self, sheet: Sheet) -> Bool {
  @left.width() > 1 and sheet.lines(@right, :down).all(is_note)
}
