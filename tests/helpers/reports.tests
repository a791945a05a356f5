// Draws reports: tables of figures with titles, sections, blank rows, footnotes and pages. Each row
// has a purpose, which says where a reading should put it.

import random { Rng }
import sheet_tables { Bounds, Cell, Pin, Reading, find_with_pins }
import ./draws { filled_in, first_fields, pick }
import ./sheets { filled_cells, sheet }

// Each has a heading, and the rest of a record after its first field. `N` stands for any number.
pub const report_shapes: List<(Text, Text)> = [
  ("Item|Count", "N"),
  ("|Sales", "N"),
  ("Name|Born; |year", "1990"),
  ("Time|Speed; (s)|(m/s)", "N"),
  ("Item|In|Out", "N|N"),
  ("Item|Payee|Sum", "firm N|N"),
  ("Task|Done|Due", "true|2026-01-05"),
  ("|Q1|Q2", "N|N"),
  ("Item|2024|2025", "N|N"),
  ("|2023|2024", "N|N"),
  ("Town|2026-01-01|2026-02-01", "N|N"),
  ("Name|Height|Weight; |cm|kg", "N|N"),
  ("|Height|Weight; |cm|kg", "N|N"),
  ("Name|Height|Weight; |(cm)|(kg)", "N|N"),
  ("Town|Sales|; |Q1|Q2", "N|N"),
  ("Town|Sales|; |Q1|Q2; |EUR|EUR", "N|N"),
  ("Week|1|2|3|4", "N|N|N|N"),
  ("|Sales||Costs|; Town|2025|2026|2025|2026", "N|N|N|N"),
  ("Town|Sales|||; |H1||H2|; |Q1|Q2|Q3|Q4; |t|t|t|t", "N|N|N|N"),
]

const names: List<Text> = [
  "Group N",
  "Group N:",
  "Region: N",
  "Held at the bank in N",
  "NA",
  "2025",
  "Europe; Land N",
]

const usual_titles: List<Text> = [
  "", "", "North;", "Acme Ltd; Stock;;", "2025;", "|Draft;", "Staff|Draft;;", "Date:|2026-06-30;",
]

const footnotes: List<Text> = [
  "", "", "Source: the count;", "* Rounded; Page 1;", "; Unaudited;", "Note:|Rounded;",
]

pub type Purpose = outside | heading | record | name
pub data ReportRow { cells: List<Cell>, purpose: Purpose }

pub fn rows_of(drawing: Str, purpose: Purpose) -> List<ReportRow> {
  sheet(drawing).map(cells => ReportRow { cells, purpose })
}

pub fn new_table(
  edit rng: Rng,
  heading: Str,
  figures: Str,
  titles: [Text] = usual_titles,
) -> List<ReportRow> {
  (title, footnote) = (pick(edit rng, titles), pick(edit rng, footnotes))
  (record, name) = ("{pick(edit rng, first_fields)}|{figures}", pick(edit rng, names))
  (most_records, first_named) = (1 + rng.below(3) * rng.below(6), rng.below(5) / 4)
  (under_heading, under_name) = (blank_rows(edit rng), blank_rows(edit rng))
  between_sections = blank_rows(edit rng) + blank_rows(edit rng)
  var rows = List<ReportRow>()
  for _ in 0..1 + rng.below(4) / 3 {
    rows += rows_of(title, :outside) + rows_of(heading, :heading) + under_heading
    for section in 0..first_named + 1 + rng.below(4) {
      if section > 0 { rows += between_sections }
      if section >= first_named { rows += rows_of(numbered(name, section), :name) + under_name }
      for _ in 0..1 + rng.below(most_records) {
        rows += rows_of(filled_in(edit rng, record), :record)
      }
    }

    rows += rows_of(footnote, :outside)
  }

  rows
}

fn blank_rows(edit rng: Rng) -> List<ReportRow> {
  List.filled(rng.below(3) / 2, ReportRow { cells: [], purpose: :outside })
}

fn numbered(name: Str, section: Int) -> Text { name.replace(" N", " {section}") }

// Puts a spacer after the first column, or before the last.
pub fn with_spacer(edit rng: Rng, take rows: List<ReportRow>, width: Int) -> List<ReportRow> {
  column = if rng.below(2) == 0 { 1 } else { width - 1 }
  for edit row in rows {
    if column < row.cells.size { row.cells.insert(column, :empty) }
  }

  rows
}

pub fn rows_with(rows: [ReportRow], purposes: [Purpose]) -> List<Int> {
  List.filled_by(rows.size, at => at).filter(at => purposes.has(rows[at].purpose))
}

// Whether `rows` are read as one table that runs down, with each where its purpose says.
pub fn is_read_well(rows: [ReportRow], is_pinned: Bool) -> Bool {
  [table] = reading_of(rows, is_pinned).tables else return false
  table.orientation is :down
    and table.pieces.flat_map(piece => piece.heading_lines) == rows_with(rows, [:heading])
    and table.pieces.flat_map(piece => piece.record_lines) == rows_with(rows, [:record, :name])
    and table.body.flat_map(filled_cells)
      == rows_with(rows, [:record, :name]).flat_map(at => filled_cells(rows[at].cells))
}

// A pin only gives the bounds of the first page.
fn reading_of(rows: [ReportRow], is_pinned: Bool) -> Reading {
  grid = rows.map(row => row.cells)
  top = rows_with(rows, [:heading])[0]
  records = rows_with(rows, [:record])
  next_page = rows_with(rows, [:heading]).first_where(at => at > records[0]) else rows.size
  last = records.last_where(at => at < next_page) else panic("a page has records")
  pin = Pin {
    bounds: Bounds { top, left: 0, bottom: last + 1, right: grid[last].size },
    may_join: true,
  }

  find_with_pins(grid, if is_pinned { [pin] } else { [] })
}
