// Lists a table's data records, each with its groups' names, its section and its titles.

import ../core/cell { Cell }
import ./groups { fields_to_fill }
import ./roles { Role }
import ./titles { Titles }
import ./wording { find_label, is_total_of, name_in, section_key }

pub data Row {
  // Its record's cells, with the names of its groups filled in.
  cells: List<Cell>,
  // The fields that were filled in, in order. They're blank in the sheet.
  filled_fields: List<Size>,
  // Its number in the table's body, from 0.
  record: Size,
  // Its section's name. Rows share it, since copies of a long one could far outgrow the sheet.
  section: Frozen<Cell>?,
  // Its piece's titles, in the order of the page. Rows share these too.
  titles: Titles,
}

// It has the record's cells, but for blanks that it says were filled in.
spec fn Row.keeps(self, record: [Cell]) -> Bool {
  @cells.size == record.size and every field, cell in record {
    if @filled_fields.has(field) { cell.is_empty() } else { identical(@cells[field], cell) }
  }
}

// The rows are just the data records, each once and in order.
pub spec fn are_rows_of(rows: [Row], body: [List<Cell>], roles: [Role]) -> Bool {
  (every row in rows {
    row.record < roles.size
      and row.record < body.size
      and roles[row.record] is :data
      and row.keeps(body[row.record])
  })
    and (every record, role in roles {
      role is not :data or any row in rows { row.record == record }
    })
    and every second in 0..rows.size {
      every first in 0..second { rows[first].record < rows[second].record }
    }
}

pub fn rows_of(body: [List<Cell>], roles: [Role], titles: [Titles]) -> List<Row> {
  proved require roles.size == body.size
  claim are_rows_of(result, body, roles)

  var rows = List<Row>(), section: Frozen<Cell>? = none, key = ""
  var open_fields: Size = 0
  for record, cells in body {
    match roles[record] {
      :data => {
        var row = Row { cells, filled_fields: [], record, section, titles: titles[record] }
        if rows.last() is some(before) { row.fill_from(before.cells, open_fields) }
        rows.push(row)
        open_fields = cells.size
      }
      :section_name => {
        name = name_in(cells)
        key = section_key(name)
        section = Frozen.of(name)
        open_fields = 0
      }
      :total => {
        if section is not none and is_total_of(cells, key) { section = none }
        if find_label(cells) is some(field) { open_fields = min(open_fields, field) }
      }
    }
  }

  rows
}

fn Row.fill_from(edit self, before: [Cell], open_fields: Size) {
  @filled_fields = fields_to_fill(@cells, before, open_fields)
  for field in @filled_fields { @cells[field] = before[field] }
}
