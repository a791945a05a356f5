// All that the search allows for totals. Their words stand in fields of numbers or dates, where
// they would turn a table or part it at a gap. Which records really are totals is decided in
// records/.
//
// There are two signs of one. A "worded total" has a total's word in any field, and then a figure
// under one of the table's. A "named sum" starts with any text, such as "VAT" or "Mean", and has an
// amount. That's the weaker sign, so it needs more to go with it.
//
// Three stages share the work:
// 1. As blocks are found, `extend_to_totals` takes in worded totals past a gap, if their word is in
//    a later field. Those rows are too unlike records to be judged by themselves.
// 2. As gaps are bridged, `fit_but_for_totals` lets the rest go on with their table.
// 3. Wherever a table's kinds are counted, for its score or at a gap, `discount_named_sums` keeps
//    the totals that are already in it from making a field of values look mixed.

import ../core/bounds { Bounds }
import ../core/layout { Layout }
import ./distances { sample_lines, widest_gap }
import ./fields { Fields }
import ./line { Line }
import ./sheet { Sheet }

// Returns the field of the word in the first of `rows`, if that's a worded total of those `above`.
fn total_word_field(rows: [Line], above: [Line]) -> Int? {
  row = try rows.first()
  at = try row.marks.find_where(mark => mark.says_total)
  field = row.marks[at].at
  figures = row.marks[at + 1..].filter(
    mark => mark.is_summable() and above.any(line => line.mark_at(mark.at)?.kind == mark.kind)
  )

  // "Total" and years may instead head fields of figures, if there are other labels beside them.
  is_heading = (figures.size > 1 or (at > 0 and row.marks[0].kind is :text))
    and figures.all(mark => mark.is_year())
    and rows.get(1)?.mark_at(field)?.kind == :number
  if figures.is_empty() or is_heading { none } else { field }
}

// Whether it's a named sum that starts in `field`. With only dates or years after its text, a row
// is likelier to be a title or a heading.
fn is_named_sum(row: Line, field: Int) -> Bool {
  row.marks[0].at == field
    and row.marks[0].kind is :text
    and row.marks.any(mark => mark.is_summable() and not mark.is_year())
}

// Takes each block down to such totals, so that every later stage sees them as it would with no
// gap. Returns whether any block grew, and so may now overlap others.
pub fn extend_to_totals(
  sheet: Sheet,
  edit blocks: List<Bounds>,
  area: Bounds,
  pinned: Layout,
) -> Bool {
  // How far down each column has been taken in, so that no row is searched twice.
  var ends = Map<Int, Int>()
  for edit block in blocks {
    if ends.get(block.left) is some(end) and block.top < end { continue }
    bottom = totals_end(sheet, block, area, pinned)
    if bottom == block.bottom { continue }
    block.bottom = bottom
    for column in block.left..block.right { ends[column] = bottom }
  }

  not ends.is_empty()
}

// Such a total needs a first field to pass over, one for its word and one for its figure.
const fewest_fields = 3

// Returns the row where `block` ends, with such totals and the rows straight under them.
fn totals_end(sheet: Sheet, block: Bounds, area: Bounds, pinned: Layout) -> Int {
  var end = block.bottom
  if block.width() < fewest_fields { return end }
  for at in block.bottom..area.bottom {
    place = Bounds { ..block, top: at, bottom: at + 1 }
    if at - end > widest_gap or pinned.obstacle(place) is not none { break }
    [row] = sheet.lines(place, :down) else continue
    if at > end {
      if not row.marks.any(mark => mark.says_total) { break }
      above =
        sheet.lines(Bounds { ..block, top: max(block.top, end - sample_lines), bottom: end }, :down)
      rows = sheet.lines(Bounds { ..place, bottom: at + 2 }, :down)
      field = total_word_field(rows, above) else break
      if field == block.left { break }
    }

    end = at + 1
  }

  end
}

// Whether the `rows` after a gap fit `records`, apart from totals. `above` has the last rows of
// their table, which starts in `first_field`.
pub fn fit_but_for_totals(rows: [Line], above: [Line], records: Fields, first_field: Int) -> Bool {
  fit_but_for_worded_totals(rows, above, records)
    or fit_but_for_named_sum(rows, records, first_field)
}

// Any of the rows may be a worded total, or a named sum that starts straight under one's word.
fn fit_but_for_worded_totals(rows: [Line], above: [Line], records: Fields) -> Bool {
  var word_field: Int? = none
  for at, row in rows {
    is_under_total = word_field is some(field) and is_named_sum(row, field)
    word_field = total_word_field(rows[at..], above)
    if word_field is none and not is_under_total and not records.fit(row) { return false }
  }

  true
}

// With no total's word to show what it is, a named sum has to start in the first field, and its
// text has to be the only cell that's out of place. Two such rows are likelier to be a form.
fn fit_but_for_named_sum(rows: [Line], records: Fields, first_field: Int) -> Bool {
  records.only_misfit(rows)?.at == first_field
    and rows.all(row => records.fit(row) or is_named_sum(row, first_field))
}

// Takes the texts that start named sums out of `fields`, which counts `rows` from `depth` on. One
// in the top row stays, since there it suggests a heading.
pub fn discount_named_sums(edit fields: Fields, rows: [Line], depth: Size) {
  require depth <= rows.size, rows.size > 0

  var sums = Map<Int, Int>(), worded = Map<Int, Int>()
  for row in rows[max(depth, 1)..] {
    first = row.marks[0]
    if not is_named_sum(row, first.at) { continue }
    sums.increment(first.at)
    if first.says_total { worded.increment(first.at) }
  }

  for field, count in sums {
    // A field of names looks the same, so each text needs a value in its field to match it. One
    // will do for all that have a total's word. The first records may have theirs further up, or on
    // the page before.
    needed = max(count - (worded.get(field) else 0), 1)
    others = rows[depth..].first_items(max(needed - fields.value_count_at(field), 0))
    if others.all(row => row.marks[0].at > field and row.has_more_than_text_and_years()) {
      fields.adjust(field, :text, -count)
    }
  }
}
