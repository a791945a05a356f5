// Decides whether what's under a gap is more of the records over it. Two things have to hold: the
// opening lines fit those records' kinds, and the first of them is itself a record. A line of text
// fits any fields of text, though it may be a title or a heading.

import ../captions { is_caption }
import ../changes { type_changes }
import ../distances { sample_lines }
import ../fields { Fields }
import ../footnotes { has_cue, is_footer }
import ../headings { has_year_heading, without_names }
import ../line { Line }
import ../record_kinds { record_kinds }
import ../sheet { turned }
import ../totals { fit_but_for_totals }
import ./gap { Gap }

pub fn has_more_columns(gap: Gap) -> Bool {
  if not could_go_on(gap) { return false }
  above = Sample.new(gap, gap.last_lines_above(), least_depth: 0)
  above.records.fit_all(gap.opening) and opens_with_record(gap, above)
}

pub fn has_more_rows(gap: Gap) -> Bool {
  if not could_go_on(gap) { return false }
  rows = without_names(gap.last_lines_above())
  above = Sample.new(gap, rows, least_depth: if has_year_heading(rows) { 1 } else { 0 })
  rows_fit(gap, above) and (opens_with_record(gap, above) or opens_with_last_record(gap, above))
}

fn could_go_on(gap: Gap) -> Bool {
  frame = gap.chain.frame
  is_one_cell = frame.width() == 1 and frame.height() == 1
  gap.next.left >= frame.left and not is_one_cell and gap.chain.runs_this_way()
}

// The last lines over a gap, and the kinds of the records among them.
data Sample { lines: List<Line>, records: Fields }

fn Sample.new(gap: Gap, take lines: List<Line>, least_depth: Size) -> Sample {
  depth = min(max(gap.chain.lead.region.heading_depth, least_depth), lines.size - 1)
  records = record_kinds(lines, depth, gap.chain.way)
  Sample { lines, records }
}

// Rows may differ from the records above in one of three ways, and still be theirs.
fn rows_fit(gap: Gap, above: Sample) -> Bool {
  above.records.fit_all(gap.opening)
    or fit_but_for_totals(gap.opening, above.lines, above.records, gap.chain.frame.left)
    or fit_but_for_stand_in(gap, above.records)
    or fit_since_type_change(gap.opening, above.lines)
}

// Whether the rows fit but for one word, such as "absent", in place of a figure after the first
// field. The rows after them have to show that such a figure is usual there.
fn fit_but_for_stand_in(gap: Gap, records: Fields) -> Bool {
  word = records.only_misfit(gap.opening) else return false
  word.at != gap.chain.frame.left
    and word.kind is :text
    and gap.first().has_more_than_text_and_years()
    and Fields.new(gap.lines_below(gap.next.top)).kind_at(word.at) == records.kind_at(word.at)
}

// Whether the rows `above` change type in one field, and `rows` go on with the new type.
fn fit_since_type_change(rows: [Line], above: [Line]) -> Bool {
  type_changes(above).last() is some(change) and Fields.new(above[change + 1..]).fit_all(rows)
}

fn opens_with_record(gap: Gap, above: Sample) -> Bool {
  first = gap.first()
  first.has_value()
    or first.is_absence()
    or lacks_its_values(gap, above)
    or is_double_spaced(gap, above)
}

// Whether the first line is a record whose values are missing. A heading would have labels there.
fn lacks_its_values(gap: Gap, above: Sample) -> Bool {
  records = above.records
  if opens_with_remark(gap, above) { return false }
  if reaches_values(gap.first(), records) { return true }

  // With no placeholder it may be a title, or head a table of text, so what follows has to show.
  later = later_lines(gap)
  at = later.find_where(line => reaches_values(line, records)) else return false
  records.fit_all(later[..at + 1]) and not gap.is_heading(later[at..])
}

// Whether the first row is such a record at the end of a table of figures. It has nothing after it
// to be the title or the heading of.
fn opens_with_last_record(gap: Gap, above: Sample) -> Bool {
  not opens_with_remark(gap, above)
    and above.records.filled().any(field => above.records.has_values_at(field))
    and later_lines(gap).is_empty()
}

// Text could as well be another table's heading, unless the line before it stands alone.
fn is_double_spaced(gap: Gap, above: Sample) -> Bool {
  (chain, first) = (gap.chain, gap.first())
  turned(chain.parts[chain.parts.size - 1].region.bounds, chain.way).height() == 1
    and gap.next.width() == chain.frame.width()
    and not is_caption(first)
    and not is_footer(first, above.lines + [first])
    and [above.lines[0], first].all(line => line.marks[0].wording is not :prompt | :note)
}

// Whether the first line is an aside, or a prompt or a note that the last record isn't like.
fn opens_with_remark(gap: Gap, above: Sample) -> Bool {
  wording = gap.first().marks[0].wording
  usual = above.lines[above.lines.size - 1].marks[0].wording
  is_aside(gap.first()) or (wording is :prompt | :note and wording != usual)
}

fn is_aside(line: Line) -> Bool {
  is_caption(line) or line.is_lone_name() or has_cue(line) or line.marks[0].is_byline
}

// Returns the lines soon after the first, in any part, that aren't asides.
fn later_lines(gap: Gap) -> List<Line> {
  at = gap.first().at
  gap.lines(at + 1, at + sample_lines).filter(line => not is_aside(line))
}

// Whether `line` has a value, or anything at all in a field where `records` have theirs.
fn reaches_values(line: Line, records: Fields) -> Bool {
  line.marks.any(mark => mark.is_value() or records.has_values_at(mark.at))
}
