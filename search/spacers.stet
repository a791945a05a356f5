// Finds the spacers: the blank columns between a table and a single column of the same height. The
// search reads across them as if they weren't there.

import ../core/bounds { Bounds }
import ../core/layout { Layout }
import ./captions { is_caption }
import ./distances { widest_gap }
import ./fields { Fields }
import ./line { Line }
import ./seam { Seam }
import ./sheet { Sheet, find_spacer }

// Returns the spacers from left to right, and from the top down. `parts` were found without them.
pub fn find_spacers(sheet: Sheet, parts: [Bounds], pinned: Layout) -> List<Bounds> {
  var neighbors = List.filled(sheet.bounds().right + 1, List<Bounds>())
  for part in parts {
    if part.left > 0 { neighbors[part.left - 1].push(part) }
    neighbors[part.right].push(part)
  }

  var level = List<Seam>()
  for column, beside in neighbors {
    seams = seams_at(column, beside)
      .filter(seam => seam.has_single_column() and pinned.obstacle(seam.gap()) is none)
    level.extend(stretches(sheet, seams).filter_map(stretch => level_part(sheet, stretch)))
  }

  share_out(sheet, level)
}

// Gathers the parts beside a column into seams, by the rows that they share.
fn seams_at(column: Int, parts: [Bounds]) -> List<Seam> {
  var seams = List<Seam>(), left: Bounds? = none, right: Bounds? = none, bottom = 0
  ordered = parts.sorted_by(part => part.top)
  for at, part in ordered {
    edit side = if part.right == column { left } else { right }
    side = part.hull(side else part)
    bottom = max(bottom, part.bottom)
    if ordered.get(at + 1) is some(next) and next.top < bottom { continue }
    if (left.take(), right.take()) is (some(one), some(other)) {
      seams.push(Seam { left: one, right: other })
    }
  }

  seams
}

// Splits a column's seams wherever another table starts, and not just a section or a page.
fn stretches(sheet: Sheet, seams: [Seam]) -> List<[Seam]> {
  from seams

  var found = List<[Seam]>(), start = 0, lone_rows = Set<List<u64>>()
  for end in 1..=seams.size {
    // A heading that stands alone on one page may touch the records above it on the next.
    rows = seams[end - 1].shared_rows(sheet).filter(row => not is_caption(row))
    if rows is [only] { lone_rows.add(only.keys()) }
    is_open = rows.is_empty() or lone_rows.has(rows[rows.size - 1].keys())
    if end < seams.size and goes_on_in(sheet, seams[start..end], seams[end], is_open) { continue }
    found.push(seams[start..end])
    start = end
  }

  found
}

// A stretch `is_open` if it ends with what may be a heading that has no records yet.
fn goes_on_in(sheet: Sheet, stretch: [Seam], next: Seam, is_open: Bool) -> Bool {
  require stretch.size > 0

  last = stretch[stretch.size - 1]
  between = Bounds { ..last.gap(), top: last.gap().bottom, bottom: next.gap().top }
  both = last.hull(next)
  if not both.has_single_column() or sheet.cell_count(between) > 0 { return false }
  captions =
    sheet.lines(Bounds { ..both.bounds(), top: between.top, bottom: between.bottom }, :down)
  if between.height() > widest_gap * (captions.size + 1) { return false }

  // Text could as well be another table's heading, unless the stretch is open.
  first = next.shared_rows(sheet).first() else return true
  above = last.shared_rows(sheet)
  first.has_more_than_text_and_years()
    or above.any(row => has_year_under_year(first, row))
    or is_open
    or stretch[0].opening_rows(sheet).any(row => row.says_same(first))
}

// Whether a row that could pass for a heading has a year under another. Unlike `is_dated_like` in
// seam.stet, this needs no dates, since those already show a record. Either year may have been
// taken for a title, since each can stand alone in its column until the spacers are known.
fn has_year_under_year(row: Line, above: Line) -> Bool {
  row.any_pair(
    above,
    (mark, other) => [mark, other].all(each => each.is_year() or each.wording is :title),
  )
}

// Returns as much of a stretch as has sides of the same height.
fn level_part(sheet: Sheet, stretch: [Seam]) -> Seam? {
  if stretch is [only] and not only.shows_height(sheet) { return none }
  bottom = stretch[stretch.size - 1].gap().bottom
  rest = stretch[try stretch.find_where(seam => seam.starts_level(sheet, bottom))..]
  last = try rest.find_last_where(seam => seam.ends_level(sheet))
  var whole = rest[0]
  for seam in rest[..last + 1] { whole = whole.hull(seam) }
  if whole.shows_height(sheet) and not whole.has_side_notes(sheet) { whole } else { none }
}

// Returns the gaps of `seams`, without letting a column make one table of two. It goes with the
// table on its left, unless the one on its right is bare figures.
fn share_out(sheet: Sheet, seams: [Seam]) -> List<Bounds> {
  var gaps = List<Bounds>(), by_wide_table = Set<Bounds>(), given_up = Set<Bounds>()
  for seam in seams {
    column = seam.left.left
    before = find_spacer(gaps, column - 1, seam.left.top, seam.left.bottom)
    is_taken = before is some(gap) and by_wide_table.has(gap)
    if seam.right.width() > 1 and before is some(gap) {
      fields = Fields.new(seam.shared_rows(sheet)[1..])
      has_text = any field in seam.right.left..seam.right.right { fields.kind_at(field) is :text }
      if has_text or (is_taken and fields.kind_at(column) is not :text) { continue }
      if is_taken { given_up.add(gap) }
    }

    gaps.push(seam.gap())
    if is_taken or seam.left.width() > 1 or seam.right.width() > 1 { by_wide_table.add(seam.gap()) }
  }

  gaps.filter(gap => not given_up.has(gap))
}
