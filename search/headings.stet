// Judges whether lines look like a heading. "Below" and "over" mean later and earlier lines, so
// they're to the right and the left in a table that runs across.

import ../core/bounds { Bounds, Orientation }
import ./distances { sample_lines }
import ./fields { Fields }
import ./line { Line }
import ./mark { Kind, Mark }
import ./sheet { Sheet }

// How convincing each sort of heading is, in percent. Having none beats having a bad one.
const standing_out = 100
const text_over_text = 70
const no_heading = 40
const like_a_record = 10

// Three numbers are often evenly spaced by chance.
const shortest_series = 4

// Returns how much the first `depth` lines look like a heading for the rest, in percent.
// `records` counts the rest, and `fields` lists those that any of the lines fill.
pub fn heading_quality(
  lines: [Line],
  depth: Size,
  records: Fields,
  fields: [Int],
  runs: Orientation = :down,
) -> Int {
  require depth <= lines.size, fields.size > 0

  if lines.is_empty() or is_prompt_and_answer(lines[0]) { return 0 }
  if depth == 0 {
    return if lines[0].marks.all(mark => mark.wording is :prompt) { 0 } else { no_heading }
  }

  heading = lines[..depth]
  if heading.any(line => line.is_absence()) { return like_a_record }
  is_axis = (depth < lines.size and is_axis_of(lines[depth - 1], lines[depth..], fields))
    or (depth == 1 and runs is :down and has_year_heading(lines))
  var named = 0, strays = 0, stands_out = is_axis, names = Set<List<u64>>()
  for field in fields {
    marks = heading.filter_map(line => line.mark_at(field))
    kind = records.kind_at(field)
    if marks.any(mark => mark.wording is :prompt or contrasts(mark, kind)) { stands_out = true }
    if marks.is_empty() and field != fields[0] { continue }  // The corner may be blank.
    if marks.last() is some(last) and last.is_value() and not (is_axis or contrasts(last, kind)) {
      strays += 1
    } else {
      named += 1
      names.add(marks.map(mark => mark.key))
    }
  }

  match (stands_out, strays > 0) {
    (true, false) => standing_out * (fields.size + named) / (2 * fields.size)
    (true, true) => standing_out * named / (fields.size + strays)
    (false, false) => text_over_text * names.size / fields.size
    (false, true) => like_a_record
  }
}

pub fn stands_out(quality: Int) -> Bool { quality > text_over_text }

// Returns how many lines the heading would take, going by their shapes: one, and another for each
// line of subheadings or of units.
pub fn natural_depth(lines: [Line]) -> Size {
  claim 1 <= result <= max(lines.size, 1)

  for depth in 1..lines.size - 1 {
    if not extends_heading(lines[depth - 1], lines[depth], first_record(lines[depth + 1..])) {
      return depth
    }
  }

  max(lines.size - 1, 1)
}

// How many records are searched for one that has no holes.
const sample_records = 10

// Returns the line that shows the kinds of the fields. The name of a section or an absence shows
// nothing, and a record with holes too little, so a later record stands in.
pub fn first_record(lines: [Line]) -> Line {
  require lines.size > 0

  start = record_start(lines)
  sample = lines[start..].first_items(sample_records)
  var fullest = lines[start]
  if fullest.is_all_text() and not starts_with_holes(sample) { return fullest }
  for line in sample {
    if line.value_count() > fullest.value_count() { fullest = line }
  }

  fullest
}

// Whether `lines` start with records of text that are blank where the first values are.
fn starts_with_holes(lines: [Line]) -> Bool {
  at = lines.find_where(line => line.has_value()) else return false
  not lines[0].is_lone_name() and lines[..at].all(line => contrast_count(line, lines[at]) == 0)
}

// Counts the names of sections and the absences that come before the first figures.
pub fn record_start(lines: [Line]) -> Size {
  claim result == 0 or result < lines.size

  names = leading_names(lines)
  if lines.get(names)?.is_absence() != true { return names }
  lines.find_where(line => line.has_value() and not line.is_absence() and not line.is_lone_name())
    else names
}

// Counts the first lines that name sections: those that figures follow, with no new heading.
pub fn leading_names(lines: [Line]) -> Size {
  claim result == 0 or result < lines.size

  column = lines.first()?.marks[0].at else return 0
  count = lines.find_where(line => not line.is_name_by(column)) else return 0
  record = lines[count]
  if not lines[0].could_name(record) or record.is_all_text() { return 0 }
  if record.is_absence() { return count }
  below = lines[count + 1..].first_where(
    line => not line.is_name_by(column) and not line.is_absence()
  ) else return count
  if not below.is_all_text() and is_clear_heading(record, below) { 0 } else { count }
}

// Returns a table's rows without those that name its sections. The first `depth` are its heading.
pub fn without_names(take rows: List<Line>, depth: Size = 0) -> List<Line> {
  column = rows.map(row => row.marks[0].at).min() else return rows
  var kept = List<Line>(), names_end = 0
  for at, row in rows {
    // Each run of lone names is only looked at from its start.
    if at >= depth
        and row.is_name_by(column)
        and (at == depth or not rows[at - 1].is_name_by(column)) {
      names_end = at + leading_names(rows[at..])
    }

    if at >= names_end { kept.push(row) }
  }

  kept
}

// Whether `part` is just a heading of several lines, as the records past the gap under it show.
pub fn is_deep_heading(sheet: Sheet, part: Bounds) -> Bool {
  if part.width() == 1 or not 1 < part.height() <= sample_lines { return false }
  last_row = sheet.lines(Bounds { ..part, top: part.bottom - 1 }, :down)
  if last_row.any(row => row.has_more_than_text_and_years() and not row.is_lone_name()) {
    return false
  }

  bottom = part.bottom + sample_lines
  left = sheet.corner_column(part, bottom)
  rows = without_names(sheet.lines(Bounds { ..part, left, bottom }, :down))
  depth = rows.count(row => row.at < part.bottom)
  1 < depth < rows.size and not rows[depth].is_all_text() and natural_depth(rows) == depth
}

pub fn extends_heading(upper: Line, line: Line, below: Line) -> Bool {
  if is_one_answer(upper) or upper.is_absence() or line.is_absence() { return false }

  // Only brackets tell the first field's unit from the name of a section.
  if line.could_name(below) and (not line.marks[0].is_bracketed or is_units(upper, below)) {
    return false
  }

  is_labels(line, below) and (is_grouped_by(line, upper) or is_units(line, below))
}

// Whether `line` is made of labels, some of which are plainly unlike the cells below them.
pub fn is_clear_heading(line: Line, below: Line) -> Bool {
  is_scale(line, below) or (is_labels(line, below) and contrast_count(line, below) > 0)
}

// Whether the first of a table's rows is text but for one year, which isn't its first cell, and the
// figures under that year aren't mostly years. Anywhere else, such a row is a record.
pub fn has_year_heading(rows: [Line]) -> Bool {
  [first, second, ..] = rows else return false
  year = first.year_among_text() else return false
  if rows.all(row => row.marks[0].at >= year.at) { return false }

  // It may be a title, if it's over a wider heading, or by itself over several fields.
  if first.marks.size < second.marks.size and is_distinct_text(second) { return false }
  if first.marks.size == 1 and rows.any(row => row.marks.size > 2) { return false }
  figures = rows[1..].filter_map(row => row.mark_at(year.at)).filter(mark => mark.is_value())
  2 * figures.count(mark => mark.is_year()) <= figures.size
}

// The same, for rows that may be more than one table. The first record must have a number there.
pub fn has_year_over_figures(rows: [Line]) -> Bool {
  if not has_year_heading(rows) { return false }
  record = first_record(rows[natural_depth(rows)..])
  rows[0].marks.any(mark => mark.is_year() and record.mark_at(mark.at)?.kind == :number)
}

// A stricter test, for a line where a record is expected. It fails a record that has a word such as
// "absent" in place of its numbers.
pub fn is_unmistakable_heading(line: Line, below: Line) -> Bool {
  contrast_count(line, below) >= 2 and is_distinct_text(line)
}

pub fn is_distinct_text(line: Line) -> Bool {
  line.is_all_text() and Set.of(line.marks.map(mark => mark.key)).size == line.marks.size
}

fn contrast_count(line: Line, other: Line) -> Int {
  line.marks.count(mark => contrasts_with_line(mark, other))
}

fn is_labels(line: Line, below: Line) -> Bool {
  line.marks.all(mark => not mark.is_value() or contrasts_with_line(mark, below))
    or is_scale(line, below)
}

fn contrasts_with_line(mark: Mark, line: Line) -> Bool {
  line.mark_at(mark.at) is some(other) and contrasts(mark, other.kind)
}

// Whether a mark is more likely to name a field of this kind than to be one of its values.
fn contrasts(mark: Mark, kind: Kind) -> Bool {
  mark.kind is :text | :date | :duration and mark.kind.clashes_with(kind)
}

// "Customer:" and then "Acme" is a field of a form, which has to be read the other way.
fn is_prompt_and_answer(line: Line) -> Bool {
  line.marks is [first, second, ..] and first.wording is :prompt and second.wording is not :prompt
}

// Whether a line is just a prompt and its answer, as a title such as "Date:" and a date is.
pub fn is_one_answer(line: Line) -> Bool { line.marks.size == 2 and is_prompt_and_answer(line) }

// Whether `line` is the top edge of a cross table, whose labels may be numbers.
fn is_axis_of(line: Line, records: [Line], fields: [Int]) -> Bool {
  require records.size > 0

  has_blank_corner = fields.size >= 3
    and line.marks.size == fields.size - 1
    and line.marks.all(mark => mark.at != fields[0] and mark.kind == line.marks[0].kind)
    and records.all(record => record.marks[0].at == fields[0])
  has_blank_corner or is_scale(line, first_record(records))
}

// Whether a line's numbers are years, or count in even steps, while those below it don't.
fn is_scale(line: Line, below: Line) -> Bool {
  numbers = line.marks.filter_map(mark => mark.number())
  if numbers.all(number => number == numbers[0]) { return false }
  numbers_below = below.marks.filter_map(mark => mark.number())
  if year_count(line) == numbers.size { return 2 * year_count(below) <= numbers_below.size }
  numbers.size >= shortest_series
    and is_evenly_spaced(numbers)
    and not is_evenly_spaced(numbers_below)
}

fn year_count(line: Line) -> Int { line.marks.count(mark => mark.is_year()) }

fn is_evenly_spaced(numbers: [F64]) -> Bool {
  for at in 2..numbers.size {
    if numbers[at] - numbers[at - 1] != numbers[1] - numbers[0] { return false }
  }

  numbers.size >= 3
}

// Whether `upper` gathers the labels of `line` into groups, as "2026" does "Q1" and "Q2". A group's
// name may be written once or in each of its cells, since importers treat merged cells both ways.
fn is_grouped_by(line: Line, upper: Line) -> Bool {
  if not upper.marks.all(mark => mark.kind is :text | :date or mark.is_year()) { return false }
  var names = copy upper.marks, groups = 0, singles = 0
  names.dedup_by(mark => (mark.kind, mark.key))
  for at, name in names {
    var labels = line.marks[line.marks.partition_point(mark => mark.at < name.at)..]
    if names.get(at + 1) is some(next) {
      labels = labels[..labels.partition_point(mark => mark.at < next.at)]
    }

    if labels.all(label => label.says_same(name) or label.kind is :unknown) { continue }
    if labels.all(label => label.says_same(labels[0])) { singles += 1 } else { groups += 1 }
  }

  // A name over just one label suggests a title row, unless it's a year that has only begun.
  groups > singles or (groups > 0 and year_count(upper) >= groups + singles)
}

// Units are text over values. They're in brackets, or leave the field of names blank.
fn is_units(line: Line, below: Line) -> Bool {
  is_set_apart =
    line.marks[0].at > below.marks[0].at or line.marks.all(mark => mark.wording is :note)
  filled =
    line.marks.count(mark => below.mark_at(mark.at) is some(cell) and cell.kind is not :unknown)
  is_set_apart and 2 * contrast_count(line, below) > filled
}
