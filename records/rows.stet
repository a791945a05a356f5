// Lists a table's data records, each with its section and titles.

import ../core/cell { Cell }
import ./roles { Role }
import ./titles { Titles }
import ./wording { is_total_of, name_in, section_key }

pub data Row {
  cells: List<Cell>,
  // Its number in the table's body, from 0.
  record: Size,
  // Its section's name. Rows share it, since copies of a long one could far outgrow the sheet.
  section: Frozen<Cell>?,
  // Its piece's titles, in the order of the page. Rows share these too.
  titles: Titles,
}

// The rows are just the data records, each once and in order.
pub spec fn are_rows_of(rows: [Row], body: [List<Cell>], roles: [Role]) -> Bool {
  (every row in rows {
    row.record < roles.size
      and row.record < body.size
      and roles[row.record] is :data
      and identical(row.cells, body[row.record])
  })
    and (every record, role in roles {
      role is not :data or any row in rows { row.record == record }
    })
    and every second in 0..rows.size {
      every first in 0..second { rows[first].record < rows[second].record }
    }
}

pub fn rows_of(body: [List<Cell>], roles: [Role], titles: [Titles]) -> List<Row> {
  proved require roles.size == body.size
  claim are_rows_of(result, body, roles)

  var rows = List<Row>(), section: Frozen<Cell>? = none, key = ""
  for record, cells in body {
    match roles[record] {
      :data => rows.push(Row { cells, record, section, titles: titles[record] })
      :section_name => {
        name = name_in(cells)
        key = section_key(name)
        section = Frozen.of(name)
      }
      :total => if section is not none and is_total_of(cells, key) { section = none }
    }
  }

  rows
}
