// Decides which of a record's blanks stand for the name of a group that it's in.

import ../core/cell { Cell }
import ./roles { Role }
import ./wording { find_label, has_figure }

// The field is a leading blank under a name, and the record doesn't start with text under a number.
pub spec fn is_under_name(record: [Cell], before: [Cell], field: Int) -> Bool {
  opaque

  claim if result {
    0 <= field < before.size and field < record.size and record[field].is_empty()
  }

  0 <= field < before.size
    and before[field] is :text(_) | :date(_) | :moment(_) | :number(_)
    and any start in field + 1..record.size {
      (every blank in 0..start { record[blank].is_empty() })
        and not record[start].is_empty()
        and not (record[start] is :text(_) and before.get(start) is some(:number(_)))
    }
}

// One of the table's totals has a figure in the field.
pub spec fn is_totaled(body: [List<Cell>], roles: [Role], field: Int) -> Bool {
  any record, cells in body { roles.get(record) == :total and has_figure(cells, field) }
}

// No record from `start` up to `end` ends the field's group.
pub spec fn stays_open(
  body: [List<Cell>],
  roles: [Role],
  start: Int,
  end: Int,
  field: Int,
) -> Bool {
  0 <= start
    and end <= body.size
    and end <= roles.size
    and every record in start..end { not ends_group(body[record], roles[record], field) }
}

spec fn ends_group(record: [Cell], role: Role, field: Int) -> Bool {
  role is :section_name or (role is :total and find_label(record) is some(label) and label <= field)
}

// Returns the fields in which `record` gets the name that the row `before` has. Only the first
// `open_fields` have groups that haven't ended since that row.
pub fn fields_to_fill(record: [Cell], before: [Cell], open_fields: Size) -> List<Size> {
  claim every field: Size {
    result.has(field) == (field < open_fields and is_under_name(record, before, field))
  }

  start = record.find_where(cell => not cell.is_empty()) else return []

  // Such a row is no member of the group, as "Tax" isn't under quantities.
  if record[start] is :text(_) and before[start] is :number(_) { return [] }

  var fields = List<Size>()
  for field in 0..min(start, open_fields) {
    if may_name_group(before[field]) { fields.push(field) }
  }

  fields
}

fn may_name_group(cell: Cell) -> Bool {
  match cell {
    :text(_) | :number(_) | :date(_) | :moment(_) => true
    :empty | :boolean(_) | :duration(_) | :error(_) => false
  }
}
