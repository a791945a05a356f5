// Finds the titles, footnotes and side notes that touch a table. People write those in rows,
// whichever way the table runs. Each `_cuts` function returns the lines before which to cut.

import ../core/bounds { Bounds }
import ./distances { sample_lines, tallest_title }
import ./fields { Fields }
import ./headings {
  extends_heading, first_record, has_year_over_figures, is_clear_heading, is_deep_heading,
  is_distinct_text, is_one_answer, leading_names, natural_depth, without_names,
}
import ./line { Line }
import ./mark { Cue, Mark }
import ./sheet { Sheet }

pub fn title_cuts(sheet: Sheet, part: Bounds) -> List<Int> {
  rows =
    sheet.lines(Bounds { ..part, bottom: min(part.bottom, part.top + tallest_title + 2) }, :down)
  if rows.size >= tallest_title
      and rows[..tallest_title].all(row => could_be_title_line(sheet, row, part)) {
    cuts = tall_title_cuts(sheet, part)
    if not cuts.is_empty() { return cuts }
  }

  titles = max(title_count(sheet, rows, part), year_title_count(sheet, rows, part))
  var cuts = rows[..titles].map(row => row.at + 1)
  rest = rows[titles..]
  heading =
    (heading_after_answers(sheet, rest, part) else heading_after_preamble(rest)) else return cuts

  // Titles that were kept together over a column of figures could pass for a list.
  if part.width() == 1 and rest.count(row => row.at > heading and not row.is_all_text()) > 1 {
    cuts + rest.filter(row => row.at < heading).map(row => row.at + 1)
  } else {
    cuts + [heading]
  }
}

fn could_be_title_line(sheet: Sheet, row: Line, part: Bounds) -> Bool {
  is_caption(row)
    or is_one_answer(row)
    or (is_two_labels(row) and sheet.width(part) > 2 and row.marks[0].at == part.left)
}

pub fn is_two_labels(row: Line) -> Bool {
  row.marks is [first, second]
    and first.kind is :text
    and (second.kind is :text | :date or second.is_year())
}

// Cuts off each line of a tall title. A long list with a few remarks beside it has none.
fn tall_title_cuts(sheet: Sheet, part: Bounds) -> List<Int> {
  rows = sheet.lines(part, :down)
  count = tall_title_count(sheet, rows, part)
  if count < tallest_title or count == rows.size { return [] }

  // The records may lie past a gap, unless another heading does.
  past = sheet.lines(Bounds { ..part, top: part.bottom, bottom: part.bottom + sample_lines }, :down)
  unnamed = without_names(past)
  is_other = unnamed.any(row => row.has_more_than_text_and_years()) and has_clear_heading(unnamed)
  table = without_names(if is_other { copy rows[count..] } else { rows[count..] + past }, 1)
  full = table.count(row => not is_caption(row) or row.marks[0].kind is :date)
  is_full = full > 1 and 2 * full >= table.size and rows[..count].all(is_caption)
  is_headed = part.width() > 1 and (has_clear_heading(table) or has_year_over_figures(table))
  if not is_full and not is_headed { return [] }

  // The last text in a single column is its heading.
  rows[..if part.width() == 1 { count - 1 } else { count }].map(row => row.at + 1)
}

// Counts the first rows that could be titles. Dates in a run, or years in one column, are values.
fn tall_title_count(sheet: Sheet, rows: [Line], part: Bounds) -> Size {
  claim result <= rows.size

  for at, row in rows {
    next = rows.get(at + 1) else row
    is_value = [row, next].all(each => each.marks[0].kind is :date)
      or (part.width() == 1 and row.has_title())

    // Two labels may start a grouped heading, unless another line of title follows them.
    is_title = is_caption(row)
      or is_one_answer(row)
      or (could_be_title_line(sheet, row, part) and next.is_name_by(part.left))
    if is_value or not is_title or is_lone_label(sheet, row, part) { return at }
  }

  rows.size
}

fn has_clear_heading(table: [Line]) -> Bool {
  depth = natural_depth(table)
  depth < table.size and is_clear_heading(table[depth - 1], first_record(table[depth..]))
}

// Whether a row says just one thing, in one cell or repeated along a merged one.
pub fn is_caption(row: Line) -> Bool {
  row.marks.all(mark => mark.kind is :text | :date and mark.says_same(row.marks[0]))
}

pub fn is_note(row: Line) -> Bool {
  is_caption(row) and row.marks[0].wording is :note | :sentence
}

fn title_count(sheet: Sheet, rows: [Line], part: Bounds) -> Size {
  claim result <= rows.size

  count =
    rows.find_where(row => not is_caption(row) or is_lone_label(sheet, row, part)) else return 0
  if rows[count].marks.size > 1 or is_lone_label(sheet, rows[count], part) { count } else { 0 }
}

// A year that's a title needs no wider row to show it, and the captions above it go with it.
fn year_title_count(sheet: Sheet, rows: [Line], part: Bounds) -> Size {
  claim result <= rows.size

  captions = rows[..rows.find_where(row => not is_caption(row)) else rows.size]
  last = captions.find_last_where(row => row.has_title()) else return 0

  // Between a heading of one cell and its records, it names a section.
  is_headed = captions[..last].any(row => is_lone_label(sheet, row, part))
  if is_headed and leading_names(rows[last..]) > 0 { return 0 }
  if part.width() > 1 { return last + 1 }

  // In one column it may be part of a list, unless more fields start below it, past a spacer.
  beside = Bounds { ..part, left: part.right + 1, right: part.right + 2 }
  fields = sheet.lines(beside, :down).first() else return 0
  titles = captions[..captions.partition_point(row => row.at < fields.at)]
  if titles.any(row => row.has_title()) { titles.size } else { 0 }
}

// The heading of two columns has just one cell if its corner is blank.
fn is_lone_label(sheet: Sheet, row: Line, part: Bounds) -> Bool {
  sheet.width(part) == 2 and row.marks[0].at == part.right - 1
}

// Finds the row where a heading of any width starts, if it's under rows such as "Date:" and a date.
fn heading_after_answers(sheet: Sheet, rows: [Line], part: Bounds) -> Int? {
  start = try rows.find_where(row => not is_one_answer(row))
  table = rows[start..]
  if start == 0 { return none }
  if has_clear_heading(table) { return table[0].at }

  // The records may lie past a gap.
  top = (try table.first_where(row => not is_caption(row))).at
  body = sheet.lines(Bounds { ..part, top, bottom: top + sample_lines }, :down)
  if not has_year_over_figures(body) { return none }

  // An answer that's a number over the year is a record, and then so is the year's row.
  answer = rows[start - 1].marks[1]
  is_record = answer.kind is :number | :unknown and body[0].year_among_text()?.at == answer.at
  if is_record { none } else { table[0].at }
}

// Finds the row where a heading starts, if it's under sparser rows.
fn heading_after_preamble(rows: [Line]) -> Int? {
  for at in natural_depth(rows)..rows.size - 1 {
    if not ends_preamble(rows[..at], rows[at], first_record(rows[at + 1..])) { continue }
    var start = at
    while start > 1
        and extends_heading(rows[start - 1], rows[start], first_record(rows[start + 1..])) {
      start -= 1
    }

    return rows[start].at
  }

  none
}

fn ends_preamble(above: [Line], row: Line, below: Line) -> Bool {
  if row.could_name(below) { return false }
  width = row.marks.size
  if is_clear_heading(row, below) {
    above.all(each => is_caption(each) or 3 * each.marks.size <= 2 * width)
  } else {
    is_distinct_text(row) and width > 2 and above.all(each => 2 * each.marks.size <= width)
  }
}

// `is_headed` is false if the part's heading is known to be over a gap.
pub fn footnote_cuts(sheet: Sheet, part: Bounds, is_headed: Bool) -> List<Int> {
  rows = sheet.lines(part, :down)
  notes = rows.last_items(footnote_rows(rows, is_headed).size)
  start = notes.find_last_where(row => is_in_list_of_pages(sheet, row)).map(at => at + 1) else 0
  cuts = notes[start..].map(row => row.at)

  // A line of units reads like a note.
  if not cuts.is_empty() and is_deep_heading(sheet, part) { [] } else { cuts }
}

// A page has only one number, so a row whose number has another under it is a record.
fn is_in_list_of_pages(sheet: Sheet, row: Line) -> Bool {
  cues(row)
    .any(mark => mark.cue == :page_number and sheet.mark_at(row.at + 1, mark.at)?.cue == mark.cue)
}

// A last row with only a name in it may be a record, so a footnote has to give itself away.
pub fn footnote_rows(rows: [Line], is_headed: Bool = true) -> List<Int> {
  last = last_record(rows, is_headed) else return []
  tail = rows[last + 1..]
  if tail.is_empty() { return [] }

  table = without_names(rows[..last + 1], 1)
  records = Fields.new(table[1..])
  wordy_fields = Set.of(
    table.flat_map(row => row.marks.filter(mark => mark.wording is :sentence).map(mark => mark.at))
  )
  first = tail.find_where(row => is_footnote(row, records, wordy_fields)) else return []
  tail[first..].map(row => row.at)
}

// Finds the last row that's not a caption, a footer or a note in two cells. A row that only opens
// as a note does is a record if its types fit, unless it has a mark that the first record lacks.
fn last_record(rows: [Line], is_headed: Bool) -> Size? {
  claim if result is some(last) { last < rows.size }

  plain = try rows.find_last_where(
    row => not (is_caption(row) or opens_as_note(row, rows[0]) or is_footer(row, rows, is_headed))
  )
  tail = rows[plain + 1..]
  if tail.all(is_caption) { return plain }
  first = rows[1..].first_where(row => not is_caption(row)) else panic("the tail has such a row")
  records = Fields.new(without_names(rows[min(plain, 1)..plain + 1]))
  last = tail.find_last_where(
    row => not is_caption(row)
      and records.fit(row)
      and not has_own_mark(row, first)
      and not is_footer(row, rows, is_headed)
  ) else return plain
  plain + 1 + last
}

// Whether `row` is two texts with a footer's cue, which the first record of `table` lacks.
pub fn is_footer(row: Line, table: [Line], is_headed: Bool = true) -> Bool {
  if not has_cue(row) { return false }
  top = without_names(copy table.first_items(sample_lines))
  starts_with_record = not is_headed
    or (top is [first, second, ..]
      and first.has_more_than_text_and_years()
      and not is_clear_heading(first, second))
  usual = top.first_items(if starts_with_record { 1 } else { natural_depth(top) + 1 })
  cues(row).any(mark => not usual.any(line => line.mark_at(mark.at)?.cue == mark.cue))
}

pub fn has_cue(row: Line) -> Bool { not cues(row).is_empty() }

// An opening only counts in the first of two texts, and a page's number in the second.
fn cues(row: Line) -> List<Mark> {
  [first, second] = row.marks else return []
  if first.kind is not :text or second.kind is not :text { return [] }
  row.marks.filter(
    mark => mark.cue == if mark.at == first.at { Cue.opening } else { Cue.page_number }
  )
}

// Whether `row` starts with a note's mark, and no earlier `record` shows that to be usual.
fn has_own_mark(row: Line, record: Line) -> Bool {
  (mark, usual) = (row.marks[0], record.marks[0])
  is_usual = record.at < row.at and usual.is_note_mark and usual.wording == mark.wording
  mark.is_note_mark and not is_usual
}

// Whether a row is two texts, of which the first opens as a note does, in a table whose first row
// doesn't.
fn opens_as_note(row: Line, first_row: Line) -> Bool {
  row.marks is [mark, text]
    and mark.wording is :prompt | :note
    and text.kind is :text
    and mark.wording != first_row.marks[0].wording
}

fn is_footnote(row: Line, records: Fields, wordy_fields: Set<Size>) -> Bool {
  not records.fit(row) or has_cue(row) or row.marks.any(mark => match mark.wording {
    :prompt | :note | :title => true
    :sentence => not wordy_fields.has(mark.at)
    :plain | :year | :stand_in => false
  })
}

// Side notes are the last columns, if they have no heading and only scattered text.
pub fn side_note_cuts(sheet: Sheet, part: Bounds) -> List<Int> {
  rows = without_names(sheet.lines(part, :down), 1)

  // Two rows of text may be a grouped heading, with its records beyond a gap.
  if rows is [_, second] and second.is_all_text() { return [] }
  heading_end = rows[natural_depth(rows) - 1].at
  columns = sheet.lines(part, :across)
  last = columns.find_last_where(column => {
    2 * column.marks.size > rows.size
      or column.marks.any(mark => mark.at <= heading_end or mark.kind is not :text)
  }) else return []

  columns[last + 1..].map(column => column.at)
}
