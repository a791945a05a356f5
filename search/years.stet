// Finds the years that are titles. The search turns those into text before it reads the sheet, so
// that no stage can tell a number from the same year in text. Any other year names a section
// (sections.stet), or is a value or a label.
//
// A year here is a run along a row: one cell, or the same year in each cell of a merged one.

import ../core/bounds { Bounds, Position }
import ../core/layout { Layout }
import ./blocks { free_runs }
import ./captions { is_caption }
import ./distances { heading_reach }
import ./headings { has_year_over_figures, is_clear_heading, record_start }
import ./line { Line }
import ./mark { Mark }
import ./score { Candidate }
import ./sheet { Sheet }

// Returns the years that may be titles, going by the rows next to them. A wrong one costs a second
// reading of the sheet, and may sway the first.
pub fn possible_titles(sheet: Sheet, pinned: Layout) -> List<Bounds> {
  runs = free_runs(sheet, sheet.bounds(), pinned)
  var years = Set<Bounds>()
  for run in reverse runs {
    if not sheet.lines(run, :down)[0].is_year_throughout() { continue }
    is_possible = if run_under(sheet, run, runs) is some(under) {
      could_be_title_of(sheet, run, under, runs, years)
    } else {
      pinned.covers(Position { row: run.bottom, column: run.left })
        or not (follows_record(sheet, run) or heads_blank_cell(sheet, run))
    }

    if is_possible { years.add(run) }
  }

  years.keys()
}

// Returns the run that touches the start of `run` from below, perhaps past a blank corner.
fn run_under(sheet: Sheet, run: Bounds, runs: [Bounds]) -> Bounds? {
  at = runs.partition_point(each => (each.top, each.right) <= (run.bottom, run.left))
  next = try runs.get(at)
  if next.top == run.bottom and next.left <= sheet.next_column(next.top, run.left) {
    next
  } else {
    none
  }
}

fn could_be_title_of(
  sheet: Sheet,
  year: Bounds,
  under: Bounds,
  runs: [Bounds],
  lower_titles: Set<Bounds>,
) -> Bool {
  next = sheet.lines(under, :down)[0]
  if is_worded_caption(next) { return true }
  if next.is_absence() or names_a_group(sheet, year, under) { return false }
  if not next.marks.any(mark => mark.is_number_or_boolean())
      or is_heading_of_numbers(sheet, under, runs) {
    return true
  }

  // The first row of a table that runs across has values too, but not in its first cell.
  starts_with_value = next.mark_at(year.left) is some(mark) and mark.is_number_or_boolean()
  (not starts_with_value or lower_titles.has(under)) and not follows_record(sheet, year)
}

// Whether a year starts further right than the labels under it, or shares its row over them.
fn names_a_group(sheet: Sheet, year: Bounds, labels: Bounds) -> Bool {
  row = Bounds { ..year.hull(labels), bottom: year.bottom }
  row.left < year.left or sheet.cell_count(row) > sheet.cell_count(year)
}

// A heading may have gaps between its groups, so it's read over the width of its first record.
fn is_heading_of_numbers(sheet: Sheet, run: Bounds, runs: [Bounds]) -> Bool {
  left = sheet.previous_column(run.bottom, run.left)
  next = Bounds { ..run, top: run.bottom, left, bottom: run.bottom + heading_reach }
  if has_year_over_figures(sheet.lines(next.hull(run), :down)) { return true }
  rows = sheet.lines(next, :down)
  skipped = record_start(rows)
  bottom = if skipped > 0 { rows[skipped].at } else { run.bottom }
  under = run_under(sheet, Bounds { ..run, bottom }, runs) else return false
  sheet.lines(run.hull(under), :down) is [row, .., below]
    and row.marks.size > 1
    and is_clear_heading(row, below)
}

fn follows_record(sheet: Sheet, year: Bounds) -> Bool {
  right = sheet.next_column(year.top - 1, year.left) + 1
  above = Bounds { top: year.top - 1, left: year.left, bottom: year.top, right }
  sheet.lines(above, :down).any(row => not is_worded_caption(row))
}

// Whether the next row starts to the left of a year, and is blank under it.
fn heads_blank_cell(sheet: Sheet, year: Bounds) -> Bool {
  sheet.has_cell(year.bottom, sheet.previous_column(year.bottom, year.left))
}

fn is_worded_caption(row: Line) -> Bool {
  is_caption(row) and not row.marks[0].is_number_or_boolean()
}

// Returns those of `years` that stand over a heading, now that `sheet` has been read with all of
// them as titles.
pub fn confirmed_titles(
  sheet: Sheet,
  years: [Bounds],
  layout: Layout,
  scraps: [Candidate],
) -> List<Bounds> {
  if years.is_empty() { return [] }

  // A repeated heading counts even if it has no records yet.
  headings = Set.of(layout.regions.map(region => region.heading_key))
  var tables = copy layout
  for scrap in scraps {
    if scrap.region.is_joinable() and headings.has(scrap.region.heading_key) {
      _ = tables.offer(scrap.region)
    }
  }

  var titles = Set<Position>()
  for table in tables.regions.filter(region => region.heading_depth > 0) {
    for mark in marks_over(sheet, table.bounds, tables) {
      if mark.wording is :title and has_row_to_itself(sheet, mark.at, table.bounds) {
        titles.add(Position { row: mark.at, column: table.bounds.left })
      }
    }
  }

  years.filter(year => any column in year.left..year.right {
    titles.has(Position { row: year.top, column })
  })
}

// Returns the marks over the first column of `table`, back to the last value or table before it.
// Those that touch that, and not `table`, belong with what's above and are left out.
fn marks_over(sheet: Sheet, table: Bounds, tables: Layout) -> [Mark] {
  from sheet

  above = Bounds { top: 0, left: table.left, bottom: table.top, right: table.left + 1 }
  marks = sheet.lines(above, :across).first()?.marks else return []
  last = marks.find_last_where(
    mark => mark.is_number_or_boolean()
      or tables.covers(Position { row: mark.at, column: table.left })
  ) else return marks
  var gap = last + 1
  while gap < marks.size and marks[gap].at == marks[gap - 1].at + 1 { gap += 1 }
  if marks[gap - 1].at + 1 == table.top { marks[last + 1..] } else { marks[gap..] }
}

// Whether a row holds one cell over `table`, or says the same over all of its columns.
fn has_row_to_itself(sheet: Sheet, row: Int, table: Bounds) -> Bool {
  line = sheet.lines(Bounds { ..table, top: row, bottom: row + 1 }, :down)[0]
  line.marks.size == 1 or (line.marks.size >= sheet.width(table) and is_caption(line))
}
