// Puts back together a table that blank lines have broken, where no heading follows the gap.
//
// A sweep goes down the sheet or across it. Its bounds are `turned`, so that "below" is always the
// way that it's going.

import ../core/bounds { Bounds, Orientation, Position }
import ../core/layout { Layout }
import ./captions { footnote_rows, has_cue, is_caption, is_footer, is_note }
import ./changes { type_changes }
import ./distances { sample_lines, widest_gap }
import ./fields { Fields }
import ./headings {
  first_record, has_year_heading, has_year_over_figures, is_clear_heading, is_one_answer,
  natural_depth, without_names,
}
import ./line { Line }
import ./score { Candidate, best_candidate, candidates }
import ./sections { leads_wider_row }
import ./sheet { Sheet, turned }
import ./sums { total_label }

// Returns the parts with those that belong together made one.
pub fn bridge_gaps(
  sheet: Sheet,
  parts: [Candidate],
  pinned: Layout,
  way: Orientation,
) -> List<Candidate> {
  chains = find_chains(sheet, parts, way)

  // A chain's bounds may swallow scraps, such as a section's name, but not a pin or another table.
  var taken = copy pinned, kept = List<Candidate>()
  for chain in chains.sorted_by(chain => chain.precedence()) {
    if chain.parts.size > 1 {
      whole = best_candidate(sheet, chain.bounds())
      if whole.is_table() and taken.offer(whole.region) {
        kept.push(whole)
        continue
      }
    }

    for part in chain.parts {
      if taken.offer(part.region) { kept.push(part) }
    }
  }

  kept
}

// Parts that follow one another. `frame` is their turned bounds, and `lead` is how the first one
// reads. Both stop short of any last rows that may name the next section.
type Chain {
  way: Orientation,
  frame: Bounds,
  lead: Candidate,
  has_deep_heading: Bool,
  parts: List<Candidate>,
  // The columns that it has refused since its last part, each as its start and how many were read.
  refused: Set<(Int, Int)> = Set(),
} where parts.size > 0

fn Chain.new(sheet: Sheet, part: Candidate, way: Orientation) -> Chain {
  frame = before_last_names(sheet, turned(part.region.bounds, way), way)
  bounds = turned(frame, way)
  has_deep_heading = way is :down and is_deep_heading(sheet, bounds)
  lead = if has_deep_heading {
    candidates(sheet, bounds, :down, bounds.height())[0]
  } else if bounds == part.region.bounds {
    part
  } else {
    best_candidate(sheet, bounds)
  }

  Chain { way, frame, lead, has_deep_heading, parts: [part] }
}

fn Chain.add(edit self, sheet: Sheet, part: Candidate) {
  @frame = before_last_names(sheet, @frame.hull(turned(part.region.bounds, @way)), @way)
  @parts.push(part)
  @refused = Set()
}

fn Chain.bounds(self) -> Bounds {
  var bounds = @parts[0].region.bounds
  for part in @parts { bounds = bounds.hull(part.region.bounds) }
  bounds
}

fn Chain.precedence(self) -> Int {
  if @parts.size > 1 { 1 } else if @parts[0].is_table() { 0 } else { 2 }
}

// Returns `frame` without any last rows that name the section after it.
fn before_last_names(sheet: Sheet, frame: Bounds, way: Orientation) -> Bounds {
  if way is :across or frame.width() == 1 { return frame }
  last_row = sheet.lines(Bounds { ..frame, top: frame.bottom - 1 }, :down)
  if not last_row.any(row => row.is_lone_name()) { return frame }
  top = max(frame.top, frame.bottom - sample_lines)
  rows =
    without_names(sheet.lines(Bounds { ..frame, top, bottom: frame.bottom + sample_lines }, :down))
  last = rows.last_where(row => row.at < frame.bottom) else return frame
  Bounds { ..frame, bottom: last.at + 1 }
}

// Whether `part` is just a heading of several lines, as the records past the gap under it show.
pub fn is_deep_heading(sheet: Sheet, part: Bounds) -> Bool {
  if part.width() == 1 or not 1 < part.height() <= sample_lines { return false }
  last_row = sheet.lines(Bounds { ..part, top: part.bottom - 1 }, :down)
  if last_row.any(row => row.has_more_than_text_and_years() and not row.is_lone_name()) {
    return false
  }

  bottom = part.bottom + sample_lines
  left = sheet.corner_column(part, bottom)
  rows = without_names(sheet.lines(Bounds { ..part, left, bottom }, :down))
  depth = rows.count(row => row.at < part.bottom)
  1 < depth < rows.size and not rows[depth].is_all_text() and natural_depth(rows) == depth
}

fn find_chains(sheet: Sheet, parts: [Candidate], way: Orientation) -> List<Chain> {
  var chains = List<Chain>(), latest = Map<Int, Size>()
  for part in parts.sorted_by(part => turned(part.region.bounds, way).top) {
    frame = turned(part.region.bounds, way)
    var id = chains.size
    if latest.get(frame.right - 1) is some(above) and chains[above].offer(sheet, part) {
      id = above
    } else {
      chains.push(Chain.new(sheet, part, way))
      if way is :down and is_section_name(sheet, frame) { continue }
      if latest.get(frame.right - 1) is some(above) and chains[above].has_footer(sheet, frame) {
        continue
      }
    }

    for field in chains[id].frame.left..chains[id].frame.right { latest[field] = id }
  }

  chains
}

fn is_section_name(sheet: Sheet, bounds: Bounds) -> Bool {
  bounds.height() == 1
    and sheet.lines(bounds, :down).all(row => is_caption(row) and row.marks[0].wording is not :note)
}

// A footer is no heading for what comes after it.
fn Chain.has_footer(self, sheet: Sheet, next: Bounds) -> Bool {
  @way is :down
    and next.height() == 1
    and next.top - @frame.bottom <= widest_gap
    and sheet.lines(next, :down).all(has_cue)
}

// Adds `part` if it goes on from the chain, and returns whether it does.
fn Chain.offer(edit self, sheet: Sheet, part: Candidate) -> Bool {
  next = @without_notes(sheet, part) else part
  if not @will_take(sheet, next) { return false }
  @add(sheet, next)
  true
}

// Blank cells may part the first cells of some rows from the rest, and leave them in a column with
// the footnotes under them. If `part` is such a column, this returns it without those.
fn Chain.without_notes(self, sheet: Sheet, part: Candidate) -> Candidate? {
  column = part.region.bounds
  if @way is :across or column.width() > 1 or column.height() == 1 { return none }
  last = try @lines(sheet, column.top, column.bottom).last_where(row => not is_note(row))
  if last.marks.size == 1 or last.at + 1 == column.bottom { return none }
  best_candidate(sheet, Bounds { ..column, bottom: last.at + 1 })
}

// A part beside a chain is judged by whole columns, which may be far taller than it is. So they're
// read just once for all the parts that start there.
fn Chain.will_take(edit self, sheet: Sheet, part: Candidate) -> Bool {
  next = turned(part.region.bounds, @way)
  is_beside = @way is :across and @frame.left <= next.left and next.right <= @frame.right
  if not is_beside { return @takes(sheet, part) }
  columns = (next.top, min(next.height(), 2))
  if @refused.has(columns) { return false }
  if @takes(sheet, part) { return true }
  @refused.add(columns)
  false
}

fn Chain.takes(self, sheet: Sheet, part: Candidate) -> Bool {
  next = before_last_names(sheet, turned(part.region.bounds, @way), @way)
  if next.right > @frame.right or not @reaches(sheet, next) { return false }

  below = @opening_lines(sheet, next)
  [first, ..] = below else return false
  start = @lines(sheet, @frame.top, @frame.top + 1)
  if start.any(heading => first.says_same(heading)) { return false }

  // Prompts that touch are only apart because they were cut off as the lines of a title.
  is_touching = @way is :down and @frame.height() == 1 and next.top == @frame.bottom
  if is_touching and is_one_answer(first) and start.all(is_one_answer) { return false }

  // A year that's a title heads no records, and doesn't make a table with the one beside it.
  if start.any(line => line.has_title()) and (@way is :down or first.has_title()) { return false }

  // A section's year has the kind of the records under it, and waits for them as any name does.
  is_year = @way is :down and first.marks is [mark] and mark.says_year()
  if is_year and leads_wider_row(sheet, Position { row: first.at, column: next.left }) {
    return false
  }

  if @is_next_title(sheet, next, below) or @ends_over_year(sheet, next, first) { return false }
  if below.get(1) is some(second) and is_clear_heading(first, second) { return false }
  @is_heading_of(sheet, next, below) or @goes_on_in(sheet, next, below)
}

// Whether `below` is prompts and answers, unlike the chain's last row, that touch a heading.
fn Chain.is_next_title(self, sheet: Sheet, next: Bounds, below: [Line]) -> Bool {
  if @way is :across or not below.all(is_one_answer) { return false }
  if @lines(sheet, @frame.bottom - 1, @frame.bottom).any(is_one_answer) { return false }

  // A row that was cut from under them is a footnote, or else a heading.
  [row] = @lines(sheet, next.bottom, next.bottom + 1) else return false
  first = row.marks[0]
  first.wording is not :prompt | :note and (row.marks.size > 1 or first.at > next.left)
}

// Whether `first` is a heading with one year, and the chain is a note or has a footnote over that.
fn Chain.ends_over_year(self, sheet: Sheet, next: Bounds, first: Line) -> Bool {
  if @way is :across or first.year_among_text() is none { return false }
  rows = @lines(sheet, first.at, max(next.bottom, first.at + sample_lines))
  if not has_year_over_figures(rows) { return false }
  opening = @lines(sheet, @frame.top, min(@frame.top + sample_lines, first.at + 1))
  if @frame.height() == 1 and opening[0].marks[0].wording is :prompt | :note { return true }

  // A name isn't a footnote if it touches its records, or is worded as the first section's is.
  usual = opening.get(natural_depth(opening))?.marks
  above = @lines(sheet, max(@frame.top, @frame.bottom - sample_lines), first.at).filter(row => {
    mark = row.marks[0]
    is_name = row.at + 1 == first.at
      or mark.wording is :prompt | :title
      or (usual is some([name]) and name.wording == mark.wording)
    not (is_name and row.could_name(first) and mark.cue is none)
  })

  not footnote_rows(above).is_empty()
}

// Whether the gap before `next` is narrow enough, apart from the names of sections.
fn Chain.reaches(self, sheet: Sheet, next: Bounds) -> Bool {
  gap = next.top - @frame.bottom
  if gap <= widest_gap { return true }
  if @way is :across or gap > sample_lines { return false }
  ahead = Bounds { ..@frame.hull(next), top: @frame.bottom, bottom: next.top + sample_lines }

  rows = sheet.lines(ahead, :down)
  names = rows.count(row => row.at < next.top) - without_names(rows).count(row => row.at < next.top)
  gap - names <= widest_gap
}

// Returns the first two lines of `next`, apart from the names of sections. A blank cell may have
// split them into several parts, so this reads their full width.
fn Chain.opening_lines(self, sheet: Sheet, next: Bounds) -> List<Line> {
  from sheet

  if @way is :across {
    return @lines(sheet, next.top, min(next.top + 2, next.bottom))
  }

  var rows = without_names(@lines(sheet, next.top, min(next.top + sample_lines, next.bottom)))
  if not rows.all(row => row.is_absence() or row.is_lone_name()) {
    rows.retain(row => not row.is_absence())
  }

  rows.truncate(2)
  rows
}

fn Chain.lines(self, sheet: Sheet, top: Int, bottom: Int) -> List<Line> {
  from sheet

  sheet.lines(turned(Bounds { ..@frame, top, bottom }, @way), @way)
}

// Whether the chain is just a heading, perhaps with a blank corner, and `below` starts its records.
fn Chain.is_heading_of(self, sheet: Sheet, next: Bounds, below: [Line]) -> Bool {
  require below.size > 0

  if @has_deep_heading and @frame.bottom == @lead.region.bounds.bottom {
    return fits(below, Fields.new(below[..1]))
  }

  if @frame.height() > 2 or @frame.width() == 1 { return false }

  // By itself, a row such as "Item, 2024, 2025" reads as a table that runs across.
  is_lone_row = @way is :down and @frame.height() == 1
  if not @runs_this_way() and not (is_lone_row and @leads_to_figures(sheet, next)) { return false }

  heading = @lines(sheet, @frame.top, @frame.bottom)
  second_field = if @way is :down { sheet.next_column(next.top, next.left) } else { next.left + 1 }
  record = first_record(@lines(sheet, below[0].at, min(below[0].at + sample_lines, next.bottom)))
  if heading.all(is_one_answer) and record.is_all_text() { return false }
  is_heading = heading.all(line => is_clear_heading(line, record))
    or (is_lone_row and has_year_over_figures(heading + @lines(sheet, below[0].at, next.bottom)))
  @frame.left <= second_field and is_heading and fits(below, Fields.new(below[..1]))
}

// Whether figures start at `next`, or follow the names that do.
fn Chain.leads_to_figures(self, sheet: Sheet, next: Bounds) -> Bool {
  lines = @lines(sheet, next.top, next.top + sample_lines)
  start = lines.find_where(line => not line.is_lone_name()) else return false
  first_record(lines[start..]).has_more_than_text_and_years()
}

// Whether `below` is more records like the chain's.
fn Chain.goes_on_in(self, sheet: Sheet, next: Bounds, below: [Line]) -> Bool {
  require below.size > 0

  is_one_cell = @frame.width() == 1 and @frame.height() == 1
  if next.left < @frame.left or is_one_cell or not @runs_this_way() { return false }
  var sample = @lines(sheet, max(@frame.top, @frame.bottom - sample_lines), @frame.bottom)
  if @way is :down { sample = without_names(sample) }
  least_depth = if @way is :down and has_year_heading(sample) { 1 } else { 0 }
  heading_depth = min(max(@lead.region.heading_depth, least_depth), sample.size - 1)
  records = Fields.of_records(sample, heading_depth, @way)
  is_alike = fits(below, records)
    or (@way is :down
      and (@fits_but_for_word(sheet, next, below, records)
        or fits_with_totals(below, sample, records)
        or fits_since_change(below, sample)))
  if not is_alike { return false }

  first = below[0]
  if first.is_absence() or first.has_value() { return true }

  if @lacks_values(sheet, first, sample[sample.size - 1], records) { return true }

  // Text could as well be another table's heading, unless the line before it stands alone.
  turned(@parts[@parts.size - 1].region.bounds, @way).height() == 1
    and next.width() == @frame.width()
    and not is_caption(first)
    and not is_footer(first, sample + [first])
    and [sample[0], first].all(line => line.marks[0].wording is not :prompt | :note)
}

// Whether a line of text that fits `records`, which end with `last`, just lacks its values. A
// heading would have labels over those.
fn Chain.lacks_values(self, sheet: Sheet, line: Line, last: Line, records: Fields) -> Bool {
  opening = line.marks[0].wording
  if is_aside(line) or (opening is :prompt | :note and opening != last.marks[0].wording) {
    return false
  }

  if reaches_values(line, records) { return true }

  // With no placeholder it may be a title, or head a table of text, so what follows has to show.
  later = @lines(sheet, line.at + 1, line.at + sample_lines).filter(each => not is_aside(each))
  if later.is_empty() {
    return @way is :down and records.filled().any(field => records.has_values_at(field))
  }

  at = later.find_where(each => reaches_values(each, records)) else return false
  is_heading = @lines(sheet, @frame.top, @frame.top + 1).any(top => top.says_same(later[at]))
    or (later.get(at + 1) is some(next) and is_clear_heading(later[at], next))
  fits(later[..at + 1], records) and not is_heading
}

fn is_aside(line: Line) -> Bool {
  is_caption(line) or line.is_lone_name() or has_cue(line) or line.marks[0].is_byline
}

// Whether `line` has a value, or anything at all in a field where `records` have theirs.
fn reaches_values(line: Line, records: Fields) -> Bool {
  line.marks.any(mark => mark.is_value() or records.has_values_at(mark.at))
}

// Whether `rows` fit but for one word, which labels a total or stands in for a figure. The rest of
// `next` has to show that such a figure is usual there.
fn Chain.fits_but_for_word(
  self,
  sheet: Sheet,
  next: Bounds,
  rows: [Line],
  records: Fields,
) -> Bool {
  require rows.size > 0

  [word] = rows.flat_map(row => row.marks.filter(mark => not records.admit(mark))) else return false
  if word.at == @frame.left {
    return rows.all(row => records.fit(row) or row.has_label_at(word.at))
  }

  if word.kind is not :text or not rows[0].has_more_than_text_and_years() { return false }
  ahead = Fields.new(@lines(sheet, next.top, min(next.top + sample_lines, next.bottom)))
  ahead.kind_at(word.at) == records.kind_at(word.at)
}

// Whether `rows` fit but for totals, or for a row such as "Tax" that's labeled under one.
fn fits_with_totals(rows: [Line], above: [Line], records: Fields) -> Bool {
  var label: Int? = none
  for at, row in rows {
    is_under_total = label is some(field) and row.has_label_at(field)
    label = total_label(rows[at..], above)
    if label is none and not is_under_total and not records.fit(row) { return false }
  }

  true
}

// Whether the rows `above` change type in one field, and `rows` go on with the new type.
fn fits_since_change(rows: [Line], above: [Line]) -> Bool {
  type_changes(above).last() is some(change) and fits(rows, Fields.new(above[change + 1..]))
}

fn fits(lines: [Line], records: Fields) -> Bool { lines.all(line => records.fit(line)) }

fn Chain.runs_this_way(self) -> Bool {
  @parts.size > 1 or @lead.could_run(@way) or @parts[0].could_run(@way)
}
