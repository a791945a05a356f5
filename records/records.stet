// Sorts each table's records into rows of data, sections' names and totals.

import ../core/cell { Cell }
import ../core/label { folded }
import ../core/reading { Reading }
import ../core/table { Table }
import ./correction { Correction, set_roles }
import ./roles { Role, places_of, roles_of }
import ./titles { Page, Titles }
import ./totals { Total, totals_of }
import ./wording { is_total_of, name_in }

pub data Records {
  // One for each record of the table's body.
  roles: List<Role>,
  // Just the data records, in order.
  rows: List<Row>,
  // Each total, in order.
  totals: List<Total>,
}

pub data Row {
  cells: List<Cell>,
  // Its number in the table's body, from 0.
  record: Size,
  // Its section's name. Rows share it, since copies of a long one could far outgrow the sheet.
  section: Frozen<Cell>?,
  // Its piece's titles, in the order of the page. Rows share these too.
  titles: Titles,
}

pub fn Records.covered_by(self, total: Total) -> [Row] { @rows[total.first_row..total.end_row] }

pub fn records_of(reading: Reading, corrections: [Correction]) -> List<Records> {
  page = Page.new(reading)
  set = set_roles(corrections, reading.tables)
  List.filled_by(reading.tables.size, at => Records.new(reading.tables[at], set[at], page))
}

fn Records.new(table: Table, set: [Role?], page: Page) -> Records {
  places = places_of(table)
  roles = roles_of(table, places, set)
  Records {
    roles,
    rows: rows_of(table.body, roles, page.titles_of(table)),
    totals: totals_of(table.body, roles, places),
  }
}

fn rows_of(body: [List<Cell>], roles: [Role], titles: [Titles]) -> List<Row> {
  var rows = List<Row>(), section: Frozen<Cell>? = none, folded_name = ""
  for record, cells in body {
    match roles[record] {
      :data => rows.push(Row { cells, record, section, titles: titles[record] })
      :section_name => {
        name = name_in(cells)
        folded_name = folded("{name}")
        section = Frozen.of(name)
      }
      :total => if is_total_of(cells, folded_name) { section = none }
    }
  }

  rows
}
