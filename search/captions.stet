// The shapes of the rows that stand around a table, and are no part of it.

import ./headings { is_one_answer }
import ./line { Line }

// Whether a row says just one thing, in one cell or repeated along a merged one.
pub fn is_caption(row: Line) -> Bool {
  row.marks.all(mark => mark.kind is :text | :date and mark.says_same(row.marks[0]))
}

pub fn is_note(row: Line) -> Bool {
  is_caption(row) and row.marks[0].wording is :note | :sentence
}

// Whether a row may be a line of title wherever it stands. Three places allow more, each by what it
// knows of the table:
// - titles.stet takes `is_title_in_two_cells` in a tall title, if the table is wider than that.
// - page_titles.stet takes those too, and a year. It only collects lines to look for on later
//   pages, so a wrong one does no harm unless it repeats.
// - seam.stet takes any row that starts with a prompt. It sees just one side of a spacer, so the
//   answer may be out of its sight.
pub fn is_title_line(row: Line) -> Bool { is_caption(row) or is_one_answer(row) }

// Whether it's like "Staff" and "Draft", or "Stock" and a date. So are the heading and the records
// of two fields of text, so each caller has to rule those out.
pub fn is_title_in_two_cells(row: Line) -> Bool {
  row.marks is [first, second]
    and first.kind is :text
    and (second.kind is :text | :date or second.is_year())
}
