// Sorts each table's records into rows of data, sections' names and totals.

import ../core/cell { Cell }
import ../core/reading { Reading }
import ../core/table { Table }
import ./roles { Role, places_of, roles_of }
import ./totals { Total, totals_of }

pub data Records {
  // One for each record of the table's body.
  roles: List<Role>,
  // Just the data records, in order.
  rows: List<Row>,
  // Each total, in order.
  totals: List<Total>,
}

pub data Row {
  cells: List<Cell>,
  // Its number in the table's body, from 0.
  record: Size,
}

pub fn Records.covered_by(self, total: Total) -> [Row] { @rows[total.first_row..total.end_row] }

pub fn records_of(reading: Reading) -> List<Records> {
  reading.tables.map(table => Records.new(table))
}

fn Records.new(table: Table) -> Records {
  places = places_of(table)
  roles = roles_of(table, places)
  Records { roles, rows: rows_of(table.body, roles), totals: totals_of(table.body, roles, places) }
}

fn rows_of(body: [List<Cell>], roles: [Role]) -> List<Row> {
  var rows = List<Row>()
  for record, cells in body {
    if roles[record] is :data { rows.push(Row { cells, record }) }
  }

  rows
}
