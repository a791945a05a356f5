// The shapes of the rows that stand around a table, and are no part of it.

import ./line { Line }

pub fn is_two_labels(row: Line) -> Bool {
  row.marks is [first, second]
    and first.kind is :text
    and (second.kind is :text | :date or second.is_year())
}

// Whether a row says just one thing, in one cell or repeated along a merged one.
pub fn is_caption(row: Line) -> Bool {
  row.marks.all(mark => mark.kind is :text | :date and mark.says_same(row.marks[0]))
}

pub fn is_note(row: Line) -> Bool {
  is_caption(row) and row.marks[0].wording is :note | :sentence
}
