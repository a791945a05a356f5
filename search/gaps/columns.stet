// Puts back together a table that runs across, where blank columns have broken it. Titles,
// footnotes and the names of sections are written in rows, so this needs few of rows.stet's rules.

import ../../core/bounds { Bounds }
import ../../core/layout { Layout }
import ../distances { widest_gap }
import ../score { Candidate }
import ../sheet { Sheet, turned }
import ./chain { Chain, Sweep }
import ./gap { Gap }
import ./lone_headings { heads_columns }
import ./more_records { has_more_columns }

// Returns the parts with those that belong together made one.
pub fn bridge_blank_columns(sheet: Sheet, parts: [Candidate], pinned: Layout) -> List<Candidate> {
  var sweep = Sweep.new(), refused = Set<Question>()
  for part in parts.sorted_by(part => part.region.bounds.left) {
    frame = turned(part.region.bounds, :across)
    if sweep.chain_over(frame) is some(id)
        and goes_on_unless_refused(sheet, sweep.chains[id], id, frame, edit refused) {
      sweep.chains[id].add(part)
      sweep.keep_open(id)
    } else {
      id = sweep.start(Chain { way: :across, frame, lead: part, parts: [part] })
      sweep.keep_open(id)
    }
  }

  sweep.joined_parts(sheet, pinned)
}

// Whether `chain` goes on in the part whose frame is `next`.
fn goes_on(sheet: Sheet, chain: Chain, next: Bounds) -> Bool {
  if next.right > chain.frame.right or next.top - chain.frame.bottom > widest_gap { return false }
  opening = chain.lines(sheet, next.top, min(next.top + 2, next.bottom))
  if opening.is_empty() { return false }
  start = chain.lines(sheet, chain.frame.top, chain.frame.top + 1)
  gap = Gap { sheet, chain, start, next, opening }
  not is_stopped(gap) and (heads_columns(gap) or has_more_columns(gap))
}

fn is_stopped(gap: Gap) -> Bool { gap.is_heading(gap.opening) or is_between_titles(gap) }

// A year that's a title doesn't make a table with the one beside it.
fn is_between_titles(gap: Gap) -> Bool {
  gap.start.any(line => line.has_title()) and gap.first().has_title()
}

// Whether a chain, while it has so many parts, goes on in the columns from `start`.
data Question { chain: Size, parts: Size, start: Int, columns: Int }

// A part beside a chain is judged by whole columns, which may be far taller than it is. So they're
// read just once for all the parts that start there.
fn goes_on_unless_refused(
  sheet: Sheet,
  chain: Chain,
  id: Size,
  next: Bounds,
  edit refused: Set<Question>,
) -> Bool {
  is_beside = chain.frame.left <= next.left and next.right <= chain.frame.right
  if not is_beside { return goes_on(sheet, chain, next) }
  question = Question {
    chain: id,
    parts: chain.parts.size,
    start: next.top,
    columns: min(next.height(), 2),
  }

  if refused.has(question) { return false }
  if goes_on(sheet, chain, next) { return true }
  refused.add(question)
  false
}
