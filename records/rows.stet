// Lists a table's data records, each with its groups' names, its section and its titles.

import ../core/cell { Cell }
import ./groups { Amounts, fields_to_fill, is_no_amount, is_totaled, is_under_name, stays_open }
import ./roles { Role }
import ./titles { Titles }
import ./wording { find_label, is_total_of, name_in, section_key }

pub data Row {
  // Its record's cells, with the names of its groups filled in.
  cells: List<Cell>,
  // The fields that were filled in, in order. They're blank in the sheet.
  filled_fields: List<Size>,
  // Its number in the table's body, from 0.
  record: Size,
  // Its section's name. Rows share it, since copies of a long one could far outgrow the sheet.
  section: Frozen<Cell>?,
  // Its piece's titles, in the order of the page. Rows share these too.
  titles: Titles,
}

// It has the record's cells, but for blanks that it says were filled in.
spec fn Row.keeps(self, record: [Cell]) -> Bool {
  @cells.size == record.size and every field, cell in record {
    if @filled_fields.has(field) { cell.is_empty() } else { identical(@cells[field], cell) }
  }
}

// The rows are just the data records, each once and in order.
pub spec fn are_rows_of(rows: [Row], body: [List<Cell>], roles: [Role]) -> Bool {
  (every row in rows {
    row.record < roles.size
      and row.record < body.size
      and roles[row.record] is :data
      and row.keeps(body[row.record])
  })
    and (every record, role in roles {
      role is not :data or any row in rows { row.record == record }
    })
    and every second in 0..rows.size {
      every first in 0..second { rows[first].record < rows[second].record }
    }
}

// It's given just those names of the row `before` whose groups no record between them ends.
spec fn Row.follows(self, before: Row, body: [List<Cell>], roles: [Role]) -> Bool {
  @record < body.size and every field: Size {
    is_open = stays_open(body, roles, before.record + 1, @record, field)
    is_name = is_under_name(body[@record], before.cells, field)
      and is_no_amount(body, roles, before.cells, field)
    @filled_fields.has(field) == (is_open and is_name)
      and (not @filled_fields.has(field) or @has_cell_of(before, field))
  }
}

spec fn Row.has_cell_of(self, other: Row, field: Size) -> Bool {
  field < @cells.size and field < other.cells.size and identical(@cells[field], other.cells[field])
}

pub spec fn are_filled_in(rows: [Row], body: [List<Cell>], roles: [Role]) -> Bool {
  (rows.size == 0 or rows[0].filled_fields.size == 0)
    and every at in 1..rows.size { rows[at].follows(rows[at - 1], body, roles) }
}

// Each name that's filled in was typed in that field of an earlier row.
pub spec fn invent_no_names(rows: [Row]) -> Bool {
  every at, row in rows {
    every field in row.filled_fields {
      any earlier in 0..at {
        row.has_cell_of(rows[earlier], field) and not rows[earlier].filled_fields.has(field)
      }
    }
  }
}

// No row is given a number in a field that a total adds up, so none is added twice.
pub spec fn repeat_no_amounts(rows: [Row], body: [List<Cell>], roles: [Role]) -> Bool {
  every row in rows {
    every field in row.filled_fields {
      not (row.cells.get(field) is some(:number(_)) and is_totaled(body, roles, field))
    }
  }
}

pub fn rows_of(body: [List<Cell>], roles: [Role], titles: [Titles]) -> List<Row> {
  proved require roles.size == body.size
  claim are_rows_of(result, body, roles)
  claim are_filled_in(result, body, roles)
  claim invent_no_names(result)
  claim repeat_no_amounts(result, body, roles)

  amounts = Amounts.new(body, roles)
  var rows = List<Row>(), section: Frozen<Cell>? = none, key = ""
  var open_fields: Size = 0
  for record, cells in body {
    invariant if rows.last() is some(last) {
      every field: Size {
        (field < open_fields)
          == (field < last.cells.size and stays_open(body, roles, last.record + 1, record, field))
      }
    }

    match roles[record] {
      :data => {
        var row = Row { cells, filled_fields: [], record, section, titles: titles[record] }
        if rows.last() is some(before) { row.fill_from(before.cells, open_fields, amounts) }
        rows.push(row)
        open_fields = cells.size
      }
      :section_name => {
        name = name_in(cells)
        key = section_key(name)
        section = Frozen.of(name)
        open_fields = 0
      }
      :total => {
        if section is not none and is_total_of(cells, key) { section = none }
        if find_label(cells) is some(field) { open_fields = min(open_fields, field) }
      }
    }
  }

  rows
}

fn Row.fill_from(edit self, before: [Cell], open_fields: Size, amounts: Amounts) {
  claim @keeps(old @cells)
  claim every field: Size {
    @filled_fields.has(field)
      == (field < open_fields
        and is_under_name(old @cells, before, field)
        and not amounts.has(before, field))
  }

  claim every field in @filled_fields { identical(@cells[field], before[field]) }

  @filled_fields = fields_to_fill(@cells, before, open_fields, amounts)
  for field in @filled_fields { @cells[field] = before[field] }
}
