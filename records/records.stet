// Sorts each table's records into rows of data, sections' names and totals.

import ../core/cell { Cell }
import ../core/label { folded }
import ../core/reading { Reading }
import ../core/table { Table }
import ./correction { Correction, are_within, is_last_word, set_roles }
import ./roles { Role, places_of, roles_of }
import ./titles { Page, Titles }
import ./totals { Total, totals_of }
import ./wording { is_total_of, name_in }

pub data Records {
  // One for each record of the table's body.
  roles: List<Role>,
  // Just the data records, in order.
  rows: List<Row>,
  // Each total, in order.
  totals: List<Total>,
}

pub data Row {
  cells: List<Cell>,
  // Its number in the table's body, from 0.
  record: Size,
  // Its section's name. Rows share it, since copies of a long one could far outgrow the sheet.
  section: Frozen<Cell>?,
  // Its piece's titles, in the order of the page. Rows share these too.
  titles: Titles,
}

pub fn Records.covered_by(self, total: Total) -> [Row] { @rows[total.first_row..total.end_row] }

// Each record has one role, and the rows are just the data records, each once and in order.
pub spec fn Records.is_read_from(self, table: Table) -> Bool {
  @roles.size == table.body.size and are_rows_of(@rows, table.body, @roles)
}

spec fn are_rows_of(rows: [Row], body: [List<Cell>], roles: [Role]) -> Bool {
  (every row in rows {
    row.record < roles.size
      and row.record < body.size
      and roles[row.record] is :data
      and identical(row.cells, body[row.record])
  })
    and (every record, role in roles {
      role is not :data or any row in rows { row.record == record }
    })
    and every second in 0..rows.size {
      every first in 0..second { rows[first].record < rows[second].record }
    }
}

pub spec fn are_records_of(all: [Records], reading: Reading, corrections: [Correction]) -> Bool {
  all.size == reading.tables.size
    and (every at, records in all { records.is_read_from(reading.tables[at]) })
    and are_within(corrections, reading.tables)
    and every at, each in corrections {
      not is_last_word(corrections, at) or all[each.table].roles[each.record] == each.role
    }
}

pub fn records_of(reading: Reading, corrections: [Correction]) -> List<Records> {
  proved require are_within(corrections, reading.tables)
  claim are_records_of(result, reading, corrections)

  page = Page.new(reading)
  set = set_roles(corrections, reading.tables)
  List.filled_by(reading.tables.size, at => Records.new(reading.tables[at], set[at], page))
}

fn Records.new(table: Table, set: [Role?], page: Page) -> Records {
  proved require set.size == table.body.size
  claim result.is_read_from(table)
  claim every record, role in result.roles { set[record] is none or set[record] == role }

  places = places_of(table)
  roles = roles_of(table, places, set)
  Records {
    roles,
    rows: rows_of(table.body, roles, page.titles_of(table)),
    totals: totals_of(table.body, roles, places),
  }
}

fn rows_of(body: [List<Cell>], roles: [Role], titles: [Titles]) -> List<Row> {
  proved require roles.size == body.size
  claim are_rows_of(result, body, roles)

  var rows = List<Row>(), section: Frozen<Cell>? = none, folded_name = ""
  for record, cells in body {
    invariant are_rows_of(rows, body, roles[..record])

    match roles[record] {
      :data => rows.push(Row { cells, record, section, titles: titles[record] })
      :section_name => {
        name = name_in(cells)
        folded_name = folded("{name}")
        section = Frozen.of(name)
      }
      :total => if is_total_of(cells, folded_name) { section = none }
    }
  }

  rows
}
