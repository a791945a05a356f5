// Draws reports, and adds records that have no figures. One that was read well without them has to
// read the same with them, and have them among its records.

import random { Rng }
import sheet_tables { Cell }
import ./helpers/draws { pick }
import ./helpers/reports {
  ReportRow, is_read_well, new_table, report_shapes, rows_with, with_spacer,
}
import ./helpers/sheets { drawn }

const words: List<Text> = ["absent", "x", "did not sit the exam", "(sick)", "n/a", "-"]

// Returns a record that has `word` for each figure after its first field.
fn without_figures(record: ReportRow, word: Str) -> ReportRow {
  var cells = copy record.cells
  for edit cell in cells[1..] {
    if cell is not :text(_) | :empty { cell = Cell.text(word) }
  }

  ReportRow { cells, purpose: :record }
}

// Each goes straight over or under another record, so it may start or end a section or a page.
fn with_absences(edit rng: Rng, take rows: List<ReportRow>) -> List<ReportRow> {
  model = rows[rows_with(rows, [:record])[0]]
  for _ in 0..1 + rng.below(3) {
    record = rng.choice(rows_with(rows, [:record])) else panic("a report has records")
    rows.insert(record + rng.below(2), without_figures(model, pick(edit rng, words)))
  }

  rows
}

test "records with no figures don't change how a table is read" (seed: u64) {
  var rng = random.new(seed), tried = 0
  for (heading, figures) in report_shapes.filter(
    shape => shape.1.split('|').filter(cell => not cell.has(' ')).size > 1
  ) {
    var rows = new_table(edit rng, heading, figures)
    if rng.below(2) == 0 { rows.retain(row => row.purpose is not :name) }
    if rng.below(3) == 0 { rows = with_spacer(edit rng, rows, figures.count("|") + 2) }
    is_pinned = rng.below(5) == 0
    if not is_read_well(rows, is_pinned) { continue }
    tried += 1
    rows = with_absences(edit rng, rows)
    if not is_read_well(rows, is_pinned) {
      panic("this is only read well without its absences: {drawn(rows.map(row => row.cells))}")
    }
  }

  expect tried > 0
}
