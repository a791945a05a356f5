// Sorts each table's records into rows of data, sections' names and totals.

import ../core/cell { Cell }
import ../core/reading { Reading }
import ../core/table { Table }
import ./roles { Role, places_of, roles_of }

pub data Records {
  // One for each record of the table's body.
  roles: List<Role>,
  // Just the data records, in order.
  rows: List<Row>,
}

pub data Row {
  cells: List<Cell>,
  // Its number in the table's body, from 0.
  record: Size,
}

pub fn records_of(reading: Reading) -> List<Records> {
  reading.tables.map(table => Records.new(table))
}

fn Records.new(table: Table) -> Records {
  roles = roles_of(table, places_of(table))
  Records { roles, rows: rows_of(table.body, roles) }
}

fn rows_of(body: [List<Cell>], roles: [Role]) -> List<Row> {
  var rows = List<Row>()
  for record, cells in body {
    if roles[record] is :data { rows.push(Row { cells, record }) }
  }

  rows
}
