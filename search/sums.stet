// Finds the totals that a gap has set apart from their table.

import ../core/bounds { Bounds }
import ../core/layout { Layout }
import ./blocks { merged }
import ./distances { sample_lines, widest_gap }
import ./line { Line }
import ./sheet { Sheet }

// Returns the field of a total's label in the first of `rows`, if a figure follows it under one
// that's `above`.
pub fn total_label(rows: [Line], above: [Line]) -> Int? {
  row = try rows.first()
  at = try row.marks.find_where(mark => mark.is_total_label)
  label = row.marks[at].at
  figures = row.marks[at + 1..].filter(
    mark => mark.is_summable() and above.any(line => line.mark_at(mark.at)?.kind == mark.kind)
  )

  // "Total" and years may instead head fields of figures, if there are other labels beside them.
  is_heading = (figures.size > 1 or (at > 0 and row.marks[0].kind is :text))
    and figures.all(mark => mark.is_year())
    and rows.get(1)?.mark_at(label)?.kind == :number
  if figures.is_empty() or is_heading { none } else { label }
}

// Joins each block to any totals under it whose label is in a later field. Such rows are too unlike
// records to be judged by themselves, so every stage sees them as it would with no gap.
pub fn with_totals(
  sheet: Sheet,
  take blocks: List<Bounds>,
  area: Bounds,
  pinned: Layout,
) -> List<Bounds> {
  // How far down each column has been taken in, so that no row is searched twice.
  var ends = Map<Int, Int>()
  for edit block in blocks {
    if ends.get(block.left) is some(end) and block.top < end { continue }
    bottom = totals_end(sheet, block, area, pinned)
    if bottom == block.bottom { continue }
    block.bottom = bottom
    for column in block.left..block.right { ends[column] = bottom }
  }

  if ends.is_empty() { blocks } else { merged(blocks) }
}

// Returns the row where `block` ends, with such totals and the rows straight under them.
fn totals_end(sheet: Sheet, block: Bounds, area: Bounds, pinned: Layout) -> Int {
  var end = block.bottom
  if block.width() < 3 { return end }
  for at in block.bottom..area.bottom {
    place = Bounds { ..block, top: at, bottom: at + 1 }
    if at - end > widest_gap or pinned.obstacle(place) is not none { break }
    [row] = sheet.lines(place, :down) else continue
    if at > end {
      if not row.marks.any(mark => mark.is_total_label) { break }
      above =
        sheet.lines(Bounds { ..block, top: max(block.top, end - sample_lines), bottom: end }, :down)
      label = total_label(sheet.lines(Bounds { ..place, bottom: at + 2 }, :down), above) else break
      if label == block.left { break }
    }

    end = at + 1
  }

  end
}
