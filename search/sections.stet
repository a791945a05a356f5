// Finds the years that name sections. The search gives each the kind of its table's first field, so
// that it's at home among the records, and no stage can tell a number from the same year in text.

import ../core/bounds { Bounds, Position }
import ../core/layout { Layout, Region }
import ./distances { widest_gap }
import ./fields { Fields }
import ./line { Line }
import ./mark { Kind, Mark }
import ./sheet { Sheet }

// A year that's read as `kind`, or as `otherwise` if no table then has it among its records.
pub data Section { at: Position, kind: Kind, otherwise: Kind }

pub fn with_sections(take sheet: Sheet, sections: [Section]) -> Sheet {
  var marked = sheet
  for section in sections { marked.read_year_as(section.at, section.kind) }
  marked
}

// Returns the years that may name sections, each with the kind that the cells next to it suggest. A
// wrong kind costs another reading of the sheet.
pub fn possible_sections(sheet: Sheet) -> List<Section> {
  var found = List<Section>()
  for column in sheet.lines(sheet.bounds(), :across) {
    var below: Kind? = none, row_below = 0
    for index, mark in reverse column.marks {
      at = Position { row: mark.at, column: column.at }
      if row_below - at.row > widest_gap + 1 or ends_list_of_years(sheet, column, mark) {
        below = none
      }

      row_below = at.row
      if not could_name_section(sheet, mark, at) {
        if mark.kind is not :unknown { below = mark.kind }
        continue
      }

      kind = likely_kind(sheet, at, column.marks.get(index - 1), below) else :number
      otherwise = if leads_wider_row(sheet, at) { kind } else { mark.kind }
      found.push(Section { at, kind, otherwise })
    }
  }

  found
}

// Years that follow one another are values, unless a wider record follows the last.
fn ends_list_of_years(sheet: Sheet, column: Line, mark: Mark) -> Bool {
  mark.says_year()
    and column.mark_at(mark.at - 1)?.says_year() == true
    and column.mark_at(mark.at + 1)?.says_year() != true
    and not has_next_field(sheet, Position { row: mark.at, column: column.at }, 1, 3)
}

// A cell to its left may be another table's, if the next row goes on to the right.
fn could_name_section(sheet: Sheet, mark: Mark, at: Position) -> Bool {
  mark.says_year()
    and not has_next_field(sheet, at, 0, 1)
    and (has_next_field(sheet, at, 1, 2) or not sheet.has_cell(at.row, at.column - 1))
}

// Whether a year stands alone over the start of a wider row, as a title or a section's name does.
// How such a year was typed is never used, so it can't matter even where a table is misread.
pub fn leads_wider_row(sheet: Sheet, at: Position) -> Bool {
  // Under another year it may end a list of them, over the next table.
  if has_year(sheet, at.row - 1, at.column) { return false }
  for row in at.row + 1..=at.row + widest_gap + 1 {
    if sheet.has_cell(row, sheet.previous_column(row, at.column)) { return false }
    second = sheet.next_column(row, at.column)
    if sheet.has_cell(row, second) { return not shares_heading(sheet, at, row) }

    // The row's second field may be blank.
    third = sheet.next_column(row, second)
    if sheet.has_cell(row, third) { return not sheet.has_cell(at.row, third) }
    if has_year(sheet, row, at.column) { return false }
  }

  false
}

fn has_year(sheet: Sheet, row: Int, column: Int) -> Bool {
  sheet.mark_at(row, column)?.says_year() == true
}

// Whether the cells of `row` reach unbroken from under a year to under the next cell beside it.
fn shares_heading(sheet: Sheet, at: Position, row: Int) -> Bool {
  beside = Bounds { ..sheet.bounds(), top: at.row, left: at.column + 1, bottom: at.row + 1 }
  next = sheet.lines(beside, :down).first()?.marks.first() else return false
  under = Bounds { top: row, left: at.column, bottom: row + 1, right: next.at + 1 }
  sheet.cell_count(under) >= sheet.width(under)
}

// Whether the next column has a cell in the rows `start..end`, which count from that of `at`.
fn has_next_field(sheet: Sheet, at: Position, start: Int, end: Int) -> Bool {
  any row in at.row + start..at.row + end { sheet.has_cell(row, sheet.next_column(row, at.column)) }
}

// Text on either side may be a heading or a note, so a value just above says more.
fn likely_kind(sheet: Sheet, at: Position, previous: Mark?, below: Kind?) -> Kind? {
  if previous is some(above) and above.at == at.row - 1 and not above.says_year() {
    if above.is_value() { return above.kind }
    if has_next_field(sheet, at, -1, 0) { return below else :text }
  }

  if has_next_field(sheet, at, 1, 3) { below else :text } else { below }
}

// Returns `sections` with the kinds that the tables show, or none if they all have those already.
pub fn corrected_sections(sheet: Sheet, sections: [Section], layout: Layout) -> List<Section>? {
  if sections.is_empty() { return none }
  var kinds = Map<Position, Kind>()
  for table in layout.regions {
    if table.orientation is :down and table.heading_depth > 0 {
      add_kinds(sheet, table, edit kinds)
    }
  }

  corrected = sections.map(each => Section { ..each, kind: kinds.get(each.at) else each.otherwise })
  for index, section in sections {
    is_title = sheet.mark_at(section.at.row, section.at.column)?.wording == :title
    if section != corrected[index] and not is_title { return corrected }
  }

  none
}

// Gives each year that has a row of the table's body to itself the kind of the first field.
fn add_kinds(sheet: Sheet, table: Region, edit kinds: Map<Position, Kind>) {
  rows = sheet.lines(table.bounds, :down)
  column = rows.map(row => row.marks[0].at).min() else return
  body = rows[min(table.heading_depth, rows.size)..]
  kind = first_kind(body, column) else return
  for at, row in body {
    // With no records to follow it, it's only like a last name in a field of text.
    if row.is_year_alone_at(column) and (at + 1 < body.size or kind is :text) {
      kinds[Position { row: row.at, column }] = kind
    }
  }
}

// Returns the kind of a table's first field, apart from the names of its sections.
fn first_kind(body: [Line], column: Int) -> Kind? {
  records = body.filter(row => row.marks.any(mark => mark.at > column))
  if not records.is_empty() { return known_kind(records, column) else :text }

  // In a single column, years that follow one another are its values.
  for at in 1..body.size {
    if body[at - 1].is_year_alone_at(column) and body[at].is_year_alone_at(column) { return none }
  }

  known_kind(body.filter(row => not row.is_year_alone_at(column)), column)
}

fn known_kind(records: [Line], column: Int) -> Kind? {
  kind = Fields.new(records).kind_at(column)
  if kind is :unknown { none } else { kind }
}
