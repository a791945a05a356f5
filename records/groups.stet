// Decides which of a record's blanks stand for the name of a group that it's in.

import ../core/cell { Cell }
import ./wording { find_label }

// Returns the fields in which `record` gets the name that the row `before` has. Only the first
// `open_fields` have groups that haven't ended since that row.
pub fn fields_to_fill(record: [Cell], before: [Cell], open_fields: Size) -> List<Size> {
  start = record.find_where(cell => not cell.is_empty()) else return []

  // Such a row is no member of the group, as "Tax" isn't under quantities.
  if record[start] is :text(_) and before[start] is :number(_) { return [] }

  var fields = List<Size>()
  for field in 0..min(start, open_fields) {
    if may_name_group(before[field]) { fields.push(field) }
  }

  fields
}

fn may_name_group(cell: Cell) -> Bool {
  match cell {
    :text(_) | :number(_) | :date(_) | :moment(_) => true
    :empty | :boolean(_) | :duration(_) | :error(_) => false
  }
}
