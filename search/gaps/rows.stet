// Puts back together a table that blank rows have broken.
//
// A table is carried over a narrow gap if what's above is just its heading (lone_headings.stet), or
// if what's below is more of its records (more_records.stet). `is_stopped` lists what outranks
// those.

import ../../core/bounds { Bounds, Position }
import ../../core/layout { Layout }
import ../captions { is_caption, is_note }
import ../distances { sample_lines, widest_gap }
import ../footnotes { footnote_rows, has_cue }
import ../headings {
  has_year_over_figures, is_deep_heading, is_one_answer, natural_depth, without_names,
}
import ../line { Line }
import ../score { Candidate, best_candidate, candidates }
import ../sections { leads_wider_row }
import ../sheet { Sheet }
import ./chain { Chain, Sweep }
import ./gap { Gap }
import ./lone_headings { heads_rows }
import ./more_records { has_more_rows }

// Returns the parts with those that belong together made one.
pub fn bridge_blank_rows(sheet: Sheet, parts: [Candidate], pinned: Layout) -> List<Candidate> {
  var sweep = Sweep.new()
  for part in parts.sorted_by(part => part.region.bounds.top) {
    bounds = part.region.bounds
    above = sweep.chain_over(bounds)
    if above is some(id) and offer(sheet, edit sweep.chains[id], part) {
      sweep.keep_open(id)
      continue
    }

    // The chain above stays open past a section's name or a footer, which heads nothing.
    own = sweep.start(new_chain(sheet, part))
    is_passed_over = is_section_name(sheet, bounds)
      or (above is some(id) and is_footer_of(sheet, sweep.chains[id], bounds))
    if not is_passed_over { sweep.keep_open(own) }
  }

  sweep.joined_parts(sheet, pinned)
}

// Adds `part` if `chain` goes on in it, and returns whether it does.
fn offer(sheet: Sheet, edit chain: Chain, part: Candidate) -> Bool {
  next = without_notes(sheet, chain, part) else part
  if not goes_on(sheet, chain, before_last_names(sheet, next.region.bounds)) { return false }
  chain.add(next)
  chain.frame = before_last_names(sheet, chain.frame)
  true
}

// Whether `chain` goes on in the part whose frame is `next`.
fn goes_on(sheet: Sheet, chain: Chain, next: Bounds) -> Bool {
  if next.right > chain.frame.right or not is_near(sheet, chain, next) { return false }
  opening = opening_rows(sheet, chain, next)
  if opening.is_empty() { return false }
  start = chain.lines(sheet, chain.frame.top, chain.frame.top + 1)
  gap = Gap { sheet, chain, start, next, opening }
  not is_stopped(gap) and (heads_rows(gap) or has_more_rows(gap))
}

fn is_stopped(gap: Gap) -> Bool {
  // Another table or page starts below.
  gap.is_heading(gap.opening)
    or opens_with_next_title(gap)
    or opens_with_year_heading(gap)
    // What's above is a title, and no part of a table.
    or is_under_year_title(gap)
    or is_between_prompts(gap)
    // What's below has to wait for the records under it.
    or opens_with_section_year(gap)
}

// Whether it's followed by prompts and answers, unlike the chain's last row, that touch a heading.
fn opens_with_next_title(gap: Gap) -> Bool {
  (frame, next) = (gap.chain.frame, gap.next)
  if not gap.opening.all(is_one_answer) { return false }
  if gap.lines(frame.bottom - 1, frame.bottom).any(is_one_answer) { return false }

  // A row that was cut from under them is a footnote, or else a heading.
  [row] = gap.lines(next.bottom, next.bottom + 1) else return false
  first = row.marks[0]
  first.wording is not :prompt | :note and (row.marks.size > 1 or first.at > next.left)
}

// A heading with one year looks like a record, so it only counts if the chain is a note, or has a
// footnote over that row.
fn opens_with_year_heading(gap: Gap) -> Bool {
  (frame, first) = (gap.chain.frame, gap.first())
  if first.year_among_text() is none { return false }
  rows = gap.lines(first.at, max(gap.next.bottom, first.at + sample_lines))
  if not has_year_over_figures(rows) { return false }
  top = gap.lines(frame.top, min(frame.top + sample_lines, first.at + 1))
  if frame.height() == 1 and top[0].marks[0].wording is :prompt | :note { return true }

  // A name isn't a footnote if it touches its records, or is worded as the first section's is.
  usual = top.get(natural_depth(top))?.marks
  above = gap.lines(max(frame.top, frame.bottom - sample_lines), first.at).filter(row => {
    mark = row.marks[0]
    is_name = row.at + 1 == first.at
      or mark.wording is :prompt | :title
      or (usual is some([name]) and name.wording == mark.wording)
    not (is_name and row.could_name(first) and mark.cue is none)
  })

  not footnote_rows(above).is_empty()
}

fn is_under_year_title(gap: Gap) -> Bool { gap.start.any(row => row.has_title()) }

// Prompts that touch are only apart because they were cut off as the lines of a title.
fn is_between_prompts(gap: Gap) -> Bool {
  frame = gap.chain.frame
  is_touching = frame.height() == 1 and gap.next.top == frame.bottom
  is_touching and is_one_answer(gap.first()) and gap.start.all(is_one_answer)
}

// Such a year has the kind of the records under it, so it would pass for one of them.
fn opens_with_section_year(gap: Gap) -> Bool {
  gap.first().marks is [mark]
    and mark.says_year()
    and leads_wider_row(gap.sheet, Position { row: gap.first().at, column: gap.next.left })
}

// Whether the gap before `next` is narrow enough, apart from the names of sections.
fn is_near(sheet: Sheet, chain: Chain, next: Bounds) -> Bool {
  frame = chain.frame
  gap = next.top - frame.bottom
  if gap <= widest_gap { return true }
  if gap > sample_lines { return false }
  ahead = Bounds { ..frame.hull(next), top: frame.bottom, bottom: next.top + sample_lines }
  rows = sheet.lines(ahead, :down)
  names = rows.count(row => row.at < next.top) - without_names(rows).count(row => row.at < next.top)
  gap - names <= widest_gap
}

// Returns the first two rows of `next`, apart from the names of sections. Absences are passed over
// too, unless there's nothing else to go by.
fn opening_rows(sheet: Sheet, chain: Chain, next: Bounds) -> List<Line> {
  from sheet

  var rows = without_names(chain.lines(sheet, next.top, min(next.top + sample_lines, next.bottom)))
  if not rows.all(row => row.is_absence() or row.is_lone_name()) {
    rows.retain(row => not row.is_absence())
  }

  rows.truncate(2)
  rows
}

fn new_chain(sheet: Sheet, part: Candidate) -> Chain {
  frame = before_last_names(sheet, part.region.bounds)
  has_deep_heading = is_deep_heading(sheet, frame)
  lead = if has_deep_heading {
    candidates(sheet, frame, :down, frame.height())[0]
  } else if frame == part.region.bounds {
    part
  } else {
    best_candidate(sheet, frame)
  }

  Chain { way: :down, frame, lead, has_deep_heading, parts: [part] }
}

// Returns `frame` without any last rows that name the section after it.
fn before_last_names(sheet: Sheet, frame: Bounds) -> Bounds {
  if frame.width() == 1 { return frame }
  last_row = sheet.lines(Bounds { ..frame, top: frame.bottom - 1 }, :down)
  if not last_row.any(row => row.is_lone_name()) { return frame }
  top = max(frame.top, frame.bottom - sample_lines)
  rows =
    without_names(sheet.lines(Bounds { ..frame, top, bottom: frame.bottom + sample_lines }, :down))
  last = rows.last_where(row => row.at < frame.bottom) else return frame
  Bounds { ..frame, bottom: last.at + 1 }
}

// Blank cells may part the first cells of some rows from the rest, and leave them in a column with
// the footnotes under them. If `part` is such a column, this returns it without those.
fn without_notes(sheet: Sheet, chain: Chain, part: Candidate) -> Candidate? {
  column = part.region.bounds
  if column.width() > 1 or column.height() == 1 { return none }
  last = try chain.lines(sheet, column.top, column.bottom).last_where(row => not is_note(row))
  if last.marks.size == 1 or last.at + 1 == column.bottom { return none }
  best_candidate(sheet, Bounds { ..column, bottom: last.at + 1 })
}

fn is_section_name(sheet: Sheet, part: Bounds) -> Bool {
  part.height() == 1
    and sheet.lines(part, :down).all(row => is_caption(row) and row.marks[0].wording is not :note)
}

fn is_footer_of(sheet: Sheet, chain: Chain, part: Bounds) -> Bool {
  part.height() == 1
    and part.top - chain.frame.bottom <= widest_gap
    and sheet.lines(part, :down).all(has_cue)
}
