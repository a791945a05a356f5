// Finds where a heading starts again inside a block, with no blank line before it. Each `_cuts`
// function returns the lines before which to cut.

import ../core/bounds { Bounds, Orientation, Position }
import ./captions { is_caption }
import ./changes { is_type_change }
import ./distances { records_per_strip, sample_lines, shortest_strip, widest_gap }
import ./headings {
  first_record, has_year_over_figures, is_clear_heading, is_distinct_text, is_unmistakable_heading,
  natural_depth, without_names,
}
import ./line { Line }
import ./score { best_candidate, mean_score }
import ./sheet { Sheet, strips }

// Finds each repeat of a block's first line, as at the top of each page of a report.
pub fn repeat_cuts(sheet: Sheet, part: Bounds, runs: Orientation) -> List<Int> {
  lines = sheet.lines(part, runs)
  [heading, _, ..] = lines else return []
  has_year = runs is :down and has_year_over_figures(lines)
  if not has_year and not could_be_heading(heading, lines[1..]) { return [] }
  titles = if runs is :down { captions_above(sheet, part, part.top, 0) } else { 0 }
  cuts_at_repeats(sheet, part, runs, heading, titles)
}

// What's been seen on the way down a sheet. The two maps are only for finding repeats on the way.
// The two sets are for the later stages in carve.stet, which only read them.
pub type EarlierHeadings {
  // The parts whose first rows were the last headings over each column.
  by_column: Map<Int, Bounds> = Map(),
  // Any later ones whose first rows may be headings or records: those with a year among text, or
  // with no label over any figure.
  doubtful_by_column: Map<Int, Bounds> = Map(),
  // The corners of the parts that start with a record of text, past the gap under its heading.
  first_records: Set<Position> = Set(),
  // What each of the headings says, wherever it is.
  keys: Set<List<u64>> = Set(),
}

pub fn EarlierHeadings.new() -> EarlierHeadings { EarlierHeadings {} }

// Whether `part` starts with a record, under a heading that's over a gap.
pub fn EarlierHeadings.has_heading_of(self, part: Bounds) -> Bool {
  @first_records.has(corner(part))
}

fn corner(part: Bounds) -> Position { Position { row: part.top, column: part.left } }

// Finds each repeat of a heading that blank rows have parted from `part`.
pub fn EarlierHeadings.repeats_in(self, sheet: Sheet, part: Bounds) -> List<Int> {
  if part.height() <= 1 { return [] }
  for earlier in @over(part) {
    heading = first_row(sheet, earlier)
    titles = captions_above(sheet, part, earlier.top, max(earlier.top - part.height(), 0))
    cuts = cuts_at_repeats(sheet, part, :down, heading, titles)
    if not cuts.is_empty() { return cuts }
  }

  []
}

// Notes whether `part` starts with a record or a heading. If it `has_repeats` of an earlier
// heading, it's more of that table, and has none of its own.
pub fn EarlierHeadings.note(edit self, sheet: Sheet, part: Bounds, has_repeats: Bool) {
  if @starts_with_record(sheet, part) { @first_records.add(corner(part)) }

  // The records may lie past a gap. A cell by itself is likelier to be a title or a section's name.
  if has_repeats or @has_heading_of(part) or (part.height() == 1 and part.width() == 1) { return }
  rows = sheet.lines(Bounds { ..part, bottom: part.top + sample_lines }, :down)
  is_heading = starts_with_heading(rows)
  if is_heading { @keys.add(rows[0].keys()) }
  if is_heading and not leaves_values_unnamed(rows) {
    for column in part.left..part.right {
      @by_column[column] = part
      _ = @doubtful_by_column.swap_remove(column)
    }
  } else if is_heading or has_year_over_figures(rows) {
    for column in part.left..part.right { @doubtful_by_column[column] = part }
  }
}

// Returns the parts whose first rows may be the heading of `part`.
fn EarlierHeadings.over(self, part: Bounds) -> List<Bounds> {
  var found = List<Bounds>()
  if @by_column.get(part.right - 1) is some(earlier) { found.push(earlier) }
  if @doubtful_by_column.get(part.right - 1) is some(earlier) { found.push(earlier) }
  found
}

// Whether `part` starts with text that will be joined to the row of text over it, by
// `is_double_spaced` in gaps/more_records.stet. That row stands alone, or it will once it's cut off
// as a repeat.
fn EarlierHeadings.starts_with_record(self, sheet: Sheet, part: Bounds) -> Bool {
  if part.width() == 1 { return false }

  // This reaches the row past the widest gap, and one more to see whether that stands alone.
  over = Bounds {
    top: part.top - widest_gap - 2,
    left: part.left - 1,
    bottom: part.top,
    right: part.right + 1,
  }

  rows = sheet.lines(over, :down).filter(row => not is_caption(row))
  above = rows.last() else return false
  spans_part =
    above.marks[0].at == part.left and above.marks[above.marks.size - 1].at == part.right - 1
  if above.at == over.top or not spans_part or not is_plain_text(above) { return false }

  own = sheet.lines(Bounds { ..part, bottom: min(part.bottom, part.top + sample_lines) }, :down)
  is_heading = own is [first, _, ..] and is_clear_heading(first, first_record(own[1..]))
  if is_heading or not is_plain_text(own[0]) { return false }
  heading = @by_column.get(part.right - 1).map(earlier => first_row(sheet, earlier))
  if heading is some(line) and own[0].says_same(line) { return false }
  not rows.any(row => row.at == above.at - 1) or (heading is some(line) and above.says_same(line))
}

fn is_plain_text(row: Line) -> Bool {
  not row.has_value() and row.marks[0].wording is not :prompt | :note
}

fn first_row(sheet: Sheet, part: Bounds) -> Line {
  from sheet

  sheet.lines(Bounds { ..part, bottom: part.top + 1 }, :down)[0]
}

fn starts_with_heading(rows: [Line]) -> Bool {
  [first, _, ..] = rows else return false

  // A last record of years would pass for the heading of any text that follows it.
  could_be_heading(first, rows[1..])
    and (not first_record(rows[1..]).is_all_text() or first.is_all_text())
}

// Whether the first of `rows` is blank over all of the next record's values, as a record may be.
fn leaves_values_unnamed(rows: [Line]) -> Bool {
  [first, _, ..] = rows else return false
  record = first_record(rows[1..])
  not record.is_all_text() and not is_clear_heading(first, record)
}

fn could_be_heading(line: Line, below: [Line]) -> Bool {
  require below.size > 0

  is_clear_heading(line, first_record(below)) or is_row_of_names(line)
}

// Finds the lines of `part`, after its first, that say the same as a heading under some `titles`.
fn cuts_at_repeats(
  sheet: Sheet,
  part: Bounds,
  runs: Orientation,
  heading: Line,
  titles: Int,
) -> List<Int> {
  lines = sheet.lines(part, runs)
  var cuts = List<Int>(), previous = lines[0].at
  for line in lines[1..] {
    // A wide table may repeat its first column at its far edge, just to help the eye.
    is_far_edge = runs is :across and line.at == part.right - 1
    if is_far_edge or not line.says_same(heading) { continue }

    // If the first heading has titles, the others' go with them and not with the records above.
    own = captions_above(sheet, part, line.at, max(line.at - titles, previous + 1))
    for at in line.at - own..=line.at { cuts.push(at) }
    previous = line.at
  }

  cuts
}

// Finds where a heading repeats along its own row, as in "Name, Age, Name, Age".
pub fn cycle_cuts(sheet: Sheet, part: Bounds) -> List<Int> {
  labels = first_row(sheet, part).marks
  if labels.size != sheet.width(part) or labels[0].kind is not :text { return [] }
  between = labels[1..].find_where(label => label.says_same(labels[0])) else return []
  period = between + 1
  if period == 1 or labels.size % period != 0 { return [] }

  var cuts = List<Int>()
  for at in period..labels.size {
    if not labels[at].says_same(labels[at - period]) { return [] }
    if at % period == 0 { cuts.push(labels[at].at) }
  }

  cuts
}

// Finds the steps in a block's top edge, if each has a heading of its own.
pub fn step_cuts(sheet: Sheet, part: Bounds) -> List<Int> {
  columns = sheet.lines(part, :across)
  var cuts = List<Int>()
  for at in 1..columns.size {
    if columns[at].marks[0].at != columns[at - 1].marks[0].at { cuts.push(columns[at].at) }
  }

  are_tables = not cuts.is_empty() and strips(part, :across, cuts).all(strip => {
    rows = sheet.lines(strip, :down)
    rows is [heading, _, ..]
      and is_row_of_names(heading)
      and is_clear_heading(heading, first_record(rows[1..]))
  })

  if are_tables { cuts } else { [] }
}

// A cut has to gain this much, since a row of text may just be a field of a table that runs across.
const worthwhile_gain = 3

// Finds the rows where a different table starts. A cut is made if the new heading has a title or
// repeats another, or if the strips make better tables than the whole does.
pub fn new_heading_cuts(sheet: Sheet, part: Bounds, earlier: EarlierHeadings) -> List<Int> {
  // A row where a list may just change type has to repeat some other heading.
  headings = headings_where(
    sheet,
    part,
    (rows, at) => not is_type_change(rows, at) or earlier.keys.has(rows[at].keys()),
  )
  if headings.is_empty() { return [] }

  apart = strips(part, :down, headings).map(strip => best_candidate(sheet, strip).region)
  gain = mean_score(sheet, apart) - best_candidate(sheet, part).region.score
  var cuts = List<Int>(), previous = part.top
  for row in headings {
    // The table above keeps its heading and a record, whatever those look like.
    titles = captions_above(sheet, part, row, previous + 2)
    is_repeat = earlier.keys.has(first_row(sheet, Bounds { ..part, top: row }).keys())
    if titles > 0 or is_repeat or gain >= worthwhile_gain { cuts.push(row - titles) }
    previous = row
  }

  cuts
}

// Returns the rows of `part`, after its own heading, that could head two or more records.
pub fn possible_headings(sheet: Sheet, part: Bounds) -> List<Int> {
  headings_where(sheet, part, (_, _) => true)
}

// `is_wanted` is given the table's rows, and the position of such a row among them.
fn headings_where(sheet: Sheet, part: Bounds, is_wanted: fn([Line], Size) -> Bool) -> List<Int> {
  rows = without_names(sheet.lines(part, :down)).filter(row => not row.is_absence())

  // A repeat's titles haven't been cut off yet, and its own heading is under them.
  start = rows.find_where(row => not is_caption(row)) else 0
  var found = List<Int>(), earliest = start + natural_depth(rows[start..]) + records_per_strip
  for at in 1..rows.size - records_per_strip {
    if at >= earliest
        and could_start_table(rows[..at], rows[at], rows[at + 1])
        and is_wanted(rows[start..], at - start) {
      found.push(rows[at].at)
      earliest = at + shortest_strip
    }
  }

  found
}

fn could_start_table(earlier: [Line], row: Line, below: Line) -> Bool {
  require earlier.size > 0

  if not is_row_of_names(row) { return false }
  if row.any_pair(below, (mark, next) => next.says_same(mark)) { return false }

  // A year among the captions above speaks for a new heading, and the last record is above those.
  last_record = earlier.find_last_where(line => not is_caption(line)) else 0
  is_under_year = earlier[last_record + 1..].any(line => line.has_title())
  if is_under_year and is_clear_heading(row, below) { return true }
  above = earlier[if is_under_year { last_record } else { earlier.size - 1 }]
  is_unmistakable_heading(row, below)
    or above.any_pair(below, (mark, next) => next.kind.clashes_with(mark.kind))
}

fn is_row_of_names(line: Line) -> Bool { line.marks.size > 1 and is_distinct_text(line) }

// Counts the captions that are directly above `row`, in the columns of `part`, back to `highest`.
fn captions_above(sheet: Sheet, part: Bounds, row: Int, highest: Int) -> Int {
  for top in reverse highest..row {
    found = sheet.lines(Bounds { ..part, top, bottom: top + 1 }, :down)
    if not found.any(is_caption) { return row - top - 1 }
  }

  row - highest
}
