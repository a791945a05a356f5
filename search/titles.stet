// Finds the titles that touch the top of a table. People write those in rows, whichever way the
// table runs.

import ../core/bounds { Bounds }
import ./captions { is_caption, is_title_in_two_cells, is_title_line }
import ./distances { sample_lines, tallest_title }
import ./headings {
  extends_heading, first_record, has_year_over_figures, is_clear_heading, is_distinct_text,
  is_one_answer, leading_names, natural_depth, without_names,
}
import ./line { Line }
import ./sheet { Sheet }

// Returns the rows before which to cut.
pub fn title_cuts(sheet: Sheet, part: Bounds) -> List<Int> {
  // This is enough for any title but a tall one, with a heading and a record to show where it ends.
  rows =
    sheet.lines(Bounds { ..part, bottom: min(part.bottom, part.top + tallest_title + 2) }, :down)

  // Finding a tall one takes the whole part, so these rows have to allow for it first.
  if rows.size >= tallest_title
      and rows[..tallest_title].all(
        row => is_title_line(row) or is_narrow_title(sheet, row, part)
      ) {
    cuts = tall_title_cuts(sheet, part)
    if not cuts.is_empty() { return cuts }
  }

  titles = max(title_count(sheet, rows, part), year_title_count(sheet, rows, part))
  var cuts = rows[..titles].map(row => row.at + 1)
  rest = rows[titles..]
  heading =
    (heading_after_answers(sheet, rest, part) else heading_after_preamble(rest)) else return cuts

  // Titles that were kept together over a column of figures could pass for a list.
  if part.width() == 1 and rest.count(row => row.at > heading and not row.is_all_text()) > 1 {
    cuts + rest.filter(row => row.at < heading).map(row => row.at + 1)
  } else {
    cuts + [heading]
  }
}

// Two cells at the start of a wider table can't be all of its heading, or a full record.
fn is_narrow_title(sheet: Sheet, row: Line, part: Bounds) -> Bool {
  is_title_in_two_cells(row) and sheet.width(part) > 2 and row.marks[0].at == part.left
}

// Cuts off each line of a tall title. A long list with a few remarks beside it has none.
fn tall_title_cuts(sheet: Sheet, part: Bounds) -> List<Int> {
  rows = sheet.lines(part, :down)
  count = tall_title_count(sheet, rows, part)
  if count < tallest_title or count == rows.size { return [] }

  // The records may lie past a gap, unless another heading does.
  past = sheet.lines(Bounds { ..part, top: part.bottom, bottom: part.bottom + sample_lines }, :down)
  unnamed = without_names(past)
  is_other = unnamed.any(row => row.has_more_than_text_and_years()) and has_clear_heading(unnamed)
  table = without_names(if is_other { copy rows[count..] } else { rows[count..] + past }, 1)
  full = table.count(row => not is_caption(row) or row.marks[0].kind is :date)
  is_full = full > 1 and 2 * full >= table.size and rows[..count].all(is_caption)
  is_headed = part.width() > 1 and (has_clear_heading(table) or has_year_over_figures(table))
  if not is_full and not is_headed { return [] }

  // The last text in a single column is its heading.
  rows[..if part.width() == 1 { count - 1 } else { count }].map(row => row.at + 1)
}

// Counts the first rows that could be titles. Dates in a run, or years in one column, are values.
fn tall_title_count(sheet: Sheet, rows: [Line], part: Bounds) -> Size {
  claim result <= rows.size

  for at, row in rows {
    next = rows.get(at + 1) else row
    is_value = [row, next].all(each => each.marks[0].kind is :date)
      or (part.width() == 1 and row.has_title())

    // Two cells may start a grouped heading, unless another line of title follows them.
    is_title =
      is_title_line(row) or (is_narrow_title(sheet, row, part) and next.is_name_by(part.left))
    if is_value or not is_title or is_lone_label(sheet, row, part) { return at }
  }

  rows.size
}

fn has_clear_heading(table: [Line]) -> Bool {
  depth = natural_depth(table)
  depth < table.size and is_clear_heading(table[depth - 1], first_record(table[depth..]))
}

fn title_count(sheet: Sheet, rows: [Line], part: Bounds) -> Size {
  claim result <= rows.size

  count =
    rows.find_where(row => not is_caption(row) or is_lone_label(sheet, row, part)) else return 0
  if rows[count].marks.size > 1 or is_lone_label(sheet, rows[count], part) { count } else { 0 }
}

// A year that's a title needs no wider row to show it, and the captions above it go with it.
fn year_title_count(sheet: Sheet, rows: [Line], part: Bounds) -> Size {
  claim result <= rows.size

  captions = rows[..rows.find_where(row => not is_caption(row)) else rows.size]
  last = captions.find_last_where(row => row.has_title()) else return 0

  // Between a heading of one cell and its records, it names a section.
  is_headed = captions[..last].any(row => is_lone_label(sheet, row, part))
  if is_headed and leading_names(rows[last..]) > 0 { return 0 }
  if part.width() > 1 { return last + 1 }

  // In one column it may be part of a list, unless more fields start below it, past a spacer.
  beside = Bounds { ..part, left: part.right + 1, right: part.right + 2 }
  fields = sheet.lines(beside, :down).first() else return 0
  titles = captions[..captions.partition_point(row => row.at < fields.at)]
  if titles.any(row => row.has_title()) { titles.size } else { 0 }
}

// The heading of two columns has just one cell if its corner is blank.
fn is_lone_label(sheet: Sheet, row: Line, part: Bounds) -> Bool {
  sheet.width(part) == 2 and row.marks[0].at == part.right - 1
}

// Finds the row where a heading of any width starts, if it's under rows such as "Date:" and a date.
fn heading_after_answers(sheet: Sheet, rows: [Line], part: Bounds) -> Int? {
  start = try rows.find_where(row => not is_one_answer(row))
  table = rows[start..]
  if start == 0 { return none }
  if has_clear_heading(table) { return table[0].at }

  // The records may lie past a gap.
  top = (try table.first_where(row => not is_caption(row))).at
  body = sheet.lines(Bounds { ..part, top, bottom: top + sample_lines }, :down)
  if not has_year_over_figures(body) { return none }

  // An answer that's a number over the year is a record, and then so is the year's row.
  answer = rows[start - 1].marks[1]
  is_record = answer.kind is :number | :unknown and body[0].year_among_text()?.at == answer.at
  if is_record { none } else { table[0].at }
}

// Finds the row where a heading starts, if it's under sparser rows.
fn heading_after_preamble(rows: [Line]) -> Int? {
  for at in natural_depth(rows)..rows.size - 1 {
    if not ends_preamble(rows[..at], rows[at], first_record(rows[at + 1..])) { continue }
    var start = at
    while start > 1
        and extends_heading(rows[start - 1], rows[start], first_record(rows[start + 1..])) {
      start -= 1
    }

    return rows[start].at
  }

  none
}

fn ends_preamble(above: [Line], row: Line, below: Line) -> Bool {
  if row.could_name(below) { return false }
  width = row.marks.size
  if is_clear_heading(row, below) {
    above.all(each => is_caption(each) or 3 * each.marks.size <= 2 * width)
  } else {
    is_distinct_text(row) and width > 2 and above.all(each => 2 * each.marks.size <= width)
  }
}
