// Finds the footnotes and footers that touch the bottom of a table. People write those in rows,
// whichever way the table runs.

import ../core/bounds { Bounds }
import ./captions { is_caption }
import ./distances { sample_lines }
import ./fields { Fields }
import ./headings { is_clear_heading, is_deep_heading, natural_depth, without_names }
import ./line { Line }
import ./mark { Cue, Mark }
import ./sheet { Sheet }

// Returns the rows before which to cut. `is_headed` is false if the part's heading is known to be
// over a gap.
pub fn footnote_cuts(sheet: Sheet, part: Bounds, is_headed: Bool) -> List<Int> {
  rows = sheet.lines(part, :down)
  notes = rows.last_items(footnote_rows(rows, is_headed).size)
  start = notes.find_last_where(row => is_in_list_of_pages(sheet, row)).map(at => at + 1) else 0
  cuts = notes[start..].map(row => row.at)

  // A line of units reads like a note.
  if not cuts.is_empty() and is_deep_heading(sheet, part) { [] } else { cuts }
}

// A page has only one number, so a row whose number has another under it is a record.
fn is_in_list_of_pages(sheet: Sheet, row: Line) -> Bool {
  cues(row)
    .any(mark => mark.cue == :page_number and sheet.mark_at(row.at + 1, mark.at)?.cue == mark.cue)
}

// A last row with only a name in it may be a record, so a footnote has to give itself away.
pub fn footnote_rows(rows: [Line], is_headed: Bool = true) -> List<Int> {
  last = last_record(rows, is_headed) else return []
  tail = rows[last + 1..]
  if tail.is_empty() { return [] }

  table = without_names(rows[..last + 1], 1)
  records = Fields.new(table[1..])
  wordy_fields = Set.of(
    table.flat_map(row => row.marks.filter(mark => mark.wording is :sentence).map(mark => mark.at))
  )
  first = tail.find_where(row => is_footnote(row, records, wordy_fields)) else return []
  tail[first..].map(row => row.at)
}

// Finds the last row that's not a caption, a footer or a note in two cells. A row that only opens
// as a note does is a record if its types fit, unless it has a mark that the first record lacks.
fn last_record(rows: [Line], is_headed: Bool) -> Size? {
  claim if result is some(last) { last < rows.size }

  plain = try rows.find_last_where(
    row => not (is_caption(row) or opens_as_note(row, rows[0]) or is_footer(row, rows, is_headed))
  )
  tail = rows[plain + 1..]
  if tail.all(is_caption) { return plain }
  first = rows[1..].first_where(row => not is_caption(row)) else panic("the tail has such a row")
  records = Fields.new(without_names(rows[min(plain, 1)..plain + 1]))
  last = tail.find_last_where(
    row => not is_caption(row)
      and records.fit(row)
      and not has_own_mark(row, first)
      and not is_footer(row, rows, is_headed)
  ) else return plain
  plain + 1 + last
}

// Whether `row` is two texts with a footer's cue, which the first record of `table` lacks.
pub fn is_footer(row: Line, table: [Line], is_headed: Bool = true) -> Bool {
  if not has_cue(row) { return false }
  top = without_names(copy table.first_items(sample_lines))
  starts_with_record = not is_headed
    or (top is [first, second, ..]
      and first.has_more_than_text_and_years()
      and not is_clear_heading(first, second))
  usual = top.first_items(if starts_with_record { 1 } else { natural_depth(top) + 1 })
  cues(row).any(mark => not usual.any(line => line.mark_at(mark.at)?.cue == mark.cue))
}

pub fn has_cue(row: Line) -> Bool { not cues(row).is_empty() }

// An opening only counts in the first of two texts, and a page's number in the second.
fn cues(row: Line) -> List<Mark> {
  [first, second] = row.marks else return []
  if first.kind is not :text or second.kind is not :text { return [] }
  row.marks.filter(
    mark => mark.cue == if mark.at == first.at { Cue.opening } else { Cue.page_number }
  )
}

// Whether `row` starts with a note's mark, and no earlier `record` shows that to be usual.
fn has_own_mark(row: Line, record: Line) -> Bool {
  (mark, usual) = (row.marks[0], record.marks[0])
  is_usual = record.at < row.at and usual.is_note_mark and usual.wording == mark.wording
  mark.is_note_mark and not is_usual
}

// Whether a row is two texts, of which the first opens as a note does, in a table whose first row
// doesn't.
fn opens_as_note(row: Line, first_row: Line) -> Bool {
  row.marks is [mark, text]
    and mark.wording is :prompt | :note
    and text.kind is :text
    and mark.wording != first_row.marks[0].wording
}

fn is_footnote(row: Line, records: Fields, wordy_fields: Set<Size>) -> Bool {
  not records.fit(row) or has_cue(row) or row.marks.any(mark => match mark.wording {
    :prompt | :note | :title => true
    :sentence => not wordy_fields.has(mark.at)
    :plain | :year | :stand_in => false
  })
}
