// Sorts each table's records into rows of data, sections' names and totals.

import ../core/reading { Reading }
import ../core/table { Table }
import ./correction { Correction, are_within, is_last_word, set_roles }
import ./roles { Role, places_of, roles_of }
import ./rows { Row, are_filled_in, are_rows_of, invent_no_names, repeat_no_amounts, rows_of }
import ./titles { Page }
import ./totals { Total, are_totals_of, totals_of }

pub data Records {
  // One for each record of the table's body.
  roles: List<Role>,
  // Just the data records, in order.
  rows: List<Row>,
  // Each total, in order.
  totals: List<Total>,
}

pub fn Records.covered_by(self, total: Total) -> [Row] { @rows[total.first_row..total.end_row] }

pub spec fn Records.is_read_from(self, table: Table) -> Bool {
  @roles.size == table.body.size
    and are_rows_of(@rows, table.body, @roles)
    and are_filled_in(@rows, table.body, @roles)
    and invent_no_names(@rows)
    and repeat_no_amounts(@rows, table.body, @roles)
    and are_totals_of(@totals, table.body, @roles, @rows)
}

pub spec fn are_records_of(all: [Records], reading: Reading, corrections: [Correction]) -> Bool {
  all.size == reading.tables.size
    and (every at, records in all { records.is_read_from(reading.tables[at]) })
    and are_within(corrections, reading.tables)
    and every at, each in corrections {
      not is_last_word(corrections, at) or all[each.table].roles[each.record] == each.role
    }
}

pub fn records_of(reading: Reading, corrections: [Correction]) -> List<Records> {
  proved require are_within(corrections, reading.tables)
  claim are_records_of(result, reading, corrections)

  page = Page.new(reading)
  set = set_roles(corrections, reading.tables)
  List.filled_by(reading.tables.size, at => Records.new(reading.tables[at], set[at], page))
}

fn Records.new(table: Table, set: [Role?], page: Page) -> Records {
  proved require set.size == table.body.size
  claim result.is_read_from(table)
  claim every record, role in result.roles { set[record] is none or set[record] == role }

  places = places_of(table)
  roles = roles_of(table, places, set)
  rows = rows_of(table.body, roles, page.titles_of(table))
  totals = totals_of(table.body, roles, places, rows)
  Records { roles, rows, totals }
}
