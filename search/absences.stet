// Finds the absences: the records that have one word, or just placeholders, for all their figures.
// The search reads those cells as of no kind, and judges a table by its other records.

import ../core/bounds { Bounds, Position }
import ../core/layout { Layout }
import ./blocks { find_blocks, merged }
import ./captions { is_caption, is_title_line }
import ./distances { sample_lines, widest_gap }
import ./fields { Fields }
import ./headings { extends_heading, first_record, is_clear_heading }
import ./line { Line }
import ./mark { Mark }
import ./sheet { Sheet }

// Returns the cells that stand in for figures.
pub fn find_stand_ins(sheet: Sheet, pinned: Layout) -> List<Position> {
  if not sheet.lines(sheet.bounds(), :down).any(says_something_twice) { return [] }

  // A block's table may go on past a gap, but a pin's doesn't.
  var absences = Absences { sheet }
  for pin in pinned.regions { absences.search(pin.bounds, reach: 0) }
  blocks = find_blocks(sheet, sheet.bounds(), pinned)
  for block in spaced_blocks(sheet, blocks) + blocks {
    if block.width() > 1 { absences.search(block, reach: sample_lines) }
  }

  absences.stand_ins
}

// Until the spacers are known, a single column may be a field of the blocks on each side of it.
fn spaced_blocks(sheet: Sheet, blocks: [Bounds]) -> List<Bounds> {
  if not sheet.spacers.is_empty() { return [] }
  widened = blocks.map(block => {
    if block.width() > 1 { return block }
    var wider = block
    if has_cells_in(sheet, block, block.left - 2) { wider.left -= 1 }
    if has_cells_in(sheet, block, block.left + 2) { wider.right += 1 }
    wider
  })

  alone = Set.of(widened)
  merged(widened).filter(area => not alone.has(area))
}

fn has_cells_in(sheet: Sheet, rows: Bounds, column: Int) -> Bool {
  sheet.cell_count(Bounds { ..rows, left: column, right: column + 1 }) > 0
}

type Absences {
  sheet: read Sheet,
  stand_ins: List<Position> = [],
  // The kinds of each absence's fields, by its first cell.
  fields: Map<Position, Fields> = Map(),
  // The lines that have seemed to start headings. A repeat of one is no record.
  headings: Set<List<u64>> = Set(),
}

fn start_of(row: Line) -> Position { Position { row: row.at, column: row.marks[0].at } }

// Adds the absences in `area`, going by its rows and by as many as `reach` above and below it.
fn Absences.search(edit self, area: Bounds, reach: Int) {
  around = Bounds { ..area, top: area.top - reach, bottom: area.bottom + reach }
  for rows in stretches(@sheet.lines(around, :down)) {
    var end = 0
    for at, row in rows {
      // Each run of possible absences is only looked through once.
      end = max(end, at + 1)
      while end < rows.size and could_be_absence(rows[end]) { end += 1 }
      if not area.has(start_of(row)) { continue }
      @judge(Place {
        above: rows[..at].last_items(sample_lines),
        row,
        alike: rows[at + 1..end],
        below: rows[end..].first_items(sample_lines),
      })
    }
  }
}

// Leaves out the rows of one name, and splits the rest at each gap that no table goes on over.
fn stretches(take rows: List<Line>) -> List<List<Line>> {
  var found = List<List<Line>>(), blanks = 0, end = 0
  for row in rows {
    blanks += row.at - end
    end = row.at + 1
    if row.is_lone_name() or row.is_year_throughout() { continue }
    if found.is_empty() or blanks > widest_gap { found.push([]) }
    found[found.size - 1].push(row)
    blanks = 0
  }

  found
}

// A row and its neighbors. Those that follow it are `alike` so long as they could be absences.
data Place { above: [Line], row: Line, alike: [Line], below: [Line] }

// Notes a row if it's an absence or a heading.
fn Absences.judge(edit self, place: Place) {
  row = place.row
  if could_be_absence(row) and not @is_repeat(row) and @fields_of(place) is some(fields) {
    for word in stand_ins(row, fields) {
      @stand_ins.push(Position { row: row.at, column: word.at })
    }

    @fields[start_of(row)] = fields
  } else if @starts_heading(place) {
    @headings.add(row.keys())
  }
}

fn Absences.starts_heading(self, place: Place) -> Bool {
  record = place.below.first_where(line => line.has_value_after_first()) else return false
  if not is_clear_heading(place.row, record) { return false }
  upper = place.above.last() else return true
  @has(upper) or not extends_heading(upper, place.row, record)
}

fn Absences.is_repeat(self, row: Line) -> Bool { @headings.has(row.keys()) }

fn Absences.has(self, row: Line) -> Bool { @fields.has(start_of(row)) }

// Returns the kinds of a row's fields, if it's an absence.
fn Absences.fields_of(self, place: Place) -> Fields? {
  Place { above, row, .. } = place
  later = opening_records(place.below)

  // With no records under it, a row that says just one thing is a title or a footer.
  if (later.is_empty() and is_caption(row)) or @is_in_heading(place) { return none }

  ahead = Fields.new(later)
  if @fields_above(above) is some(fields) and not stand_ins(row, fields).is_empty() {
    if above.last()?.at == row.at - 1 or not @heads_table(place, fields, ahead) { return fields }
  }

  // Words that have no labels over them are labels themselves.
  words = stand_ins(row, ahead)
  [first, ..] = words else return none
  is_absence = first.kind is :unknown or @is_under_heading(above, row, words, first_record(later))
  if is_absence { ahead } else { none }
}

// Whether a row is one line of a heading that has groups or units.
fn Absences.is_in_heading(self, place: Place) -> Bool {
  row = place.row
  start = place.below.find_where(line => line.has_value_after_first()) else return false
  record = first_record(place.below[start..])
  under = place.alike.first() else place.below[0]
  if under.at == row.at + 1 and extends_heading(row, under, record) and not @is_repeat(under) {
    return true
  }

  upper = place.above.last() else return false
  if is_record(upper, record) or @has(upper) { return false }

  // Under a blank corner, the first field may be outside this block, and even past a spacer.
  first = record.marks[0].at
  has_corner = any column in first - 2..first { @sheet.has_cell(record.at, column) }
  extends_heading(upper, row, record) or (is_caption(row) and has_corner)
}

// Returns the kinds of the records that `above` ends with, if it does.
fn Absences.fields_above(self, above: [Line]) -> Fields? {
  last = try above.last()
  if @fields.get(start_of(last)) is some(fields) { return fields }
  if not last.has_value_after_first() { return none }
  rows = above.filter(row => not @has(row))
  heading =
    rows.find_last_where(row => not row.has_value_after_first() or is_clear_heading(row, last))
  Fields.new(rows[heading.map(at => at + 1) else 0..])
}

// Whether a row heads another table than the one above, which has these `fields`.
fn Absences.heads_table(self, place: Place, fields: Fields, ahead: Fields) -> Bool {
  row = place.row
  words = stand_ins(row, fields)
  if not ahead.filled().is_empty() {
    last = row.marks[row.marks.size - 1].at
    is_wider = ahead.kind_at(last) is not :unknown
      and place.above.all(line => line.marks[line.marks.size - 1].at < last)
    return is_wider
      or words.any(word => fields.kind_at(word.at).clashes_with(ahead.kind_at(word.at)))
  }

  [next, ..] = place.below else return false
  next.at == (place.alike.last() else row).at + 1
    and words.count(word => next.mark_at(word.at) is not none) > 1
    and not @is_repeat(next)
}

fn Absences.is_under_heading(self, above: [Line], row: Line, words: [Mark], record: Line) -> Bool {
  upper = above.last() else return false
  heading = above.filter(line => not is_title_line(line))
  if not words.all(word => heading.any(line => line.mark_at(word.at) is not none)) { return false }
  if upper.at + 1 == row.at { return true }

  // What's over a gap may be the end of another table, of figures or of text.
  if is_record(upper, record) { return false }
  [.., earlier, _] = above else return true
  earlier.at + 1 < upper.at
    or earlier.marks.size < upper.marks.size
    or is_title_line(earlier)
    or earlier.has_value_after_first()
    or @has(earlier)
    or extends_heading(earlier, upper, record)
}

// Returns the records of figures that `rows` start with, apart from possible absences.
fn opening_records(rows: [Line]) -> List<Line> {
  var records = rows.filter(row => not could_be_absence(row))
  records.truncate(records.find_where(row => not row.has_value_after_first()) else records.size)
  is_headed = records is [first, _, ..] and is_clear_heading(first, first_record(records[1..]))
  if is_headed { [] } else { records }
}

// Returns what `row` has in place of figures, if that's one word, or placeholders, in two or more.
fn stand_ins(row: Line, fields: Fields) -> List<Mark> {
  words = row.marks.filter(mark => not mark.is_value() and fields.has_values_at(mark.at))

  [first, _, ..] = words else return []
  are_alike = words.all(word => word.kind is :unknown) or words.all(word => word.says_same(first))
  if are_alike { words } else { [] }
}

// The first cell may be a record's key, so it isn't counted.
fn could_be_absence(row: Line) -> Bool {
  not row.marks[1..].any(mark => mark.kind is :number) and says_something_twice(row)
}

fn is_record(row: Line, later: Line) -> Bool {
  row.has_more_than_text_and_years() and not is_clear_heading(row, later)
}

fn says_something_twice(row: Line) -> Bool {
  if row.marks.count(mark => mark.kind is :unknown) > 1 { return true }
  if row.marks.count(is_word) < 2 { return false }
  var words = row.marks.filter_map(mark => if is_word(mark) { mark.key } else { none })
  words.sort()
  any at in 1..words.size { words[at] == words[at - 1] }
}

fn is_word(mark: Mark) -> Bool { mark.kind is :text and not mark.says_year() }
