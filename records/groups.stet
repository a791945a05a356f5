// Decides which of a record's blanks stand for the name of a group that it's in.

import ../core/cell { Cell }
import ../search/mark { is_year_number }
import ./roles { Role }
import ./wording { figures_of, find_label, has_figure }

// The field is a leading blank under a name, and the record doesn't start with text under a number.
pub spec fn is_under_name(record: [Cell], before: [Cell], field: Int) -> Bool {
  opaque

  claim if result {
    0 <= field < before.size and field < record.size and record[field].is_empty()
  }

  0 <= field < before.size
    and before[field] is :text(_) | :date(_) | :moment(_) | :number(_)
    and any start in field + 1..record.size {
      (every blank in 0..start { record[blank].is_empty() })
        and not record[start].is_empty()
        and not (record[start] is :text(_) and before.get(start) is some(:number(_)))
    }
}

// What the row `before` has in the field is no number, or it's one that looks like a name.
pub spec fn is_no_amount(body: [List<Cell>], roles: [Role], before: [Cell], field: Int) -> Bool {
  opaque

  before.get(field) is not some(:number(_))
    or (not is_totaled(body, roles, field)
      and (field == 0
        or before.get(field + 1) is some(:text(_) | :date(_) | :moment(_))
        or has_only_years(body, field)))
}

spec fn has_only_years(body: [List<Cell>], field: Int) -> Bool {
  every cells in body {
    if cells.get(field) is some(:number(number)) { is_year_number(number) }
  }
}

// One of the table's totals has a figure in the field.
pub spec fn is_totaled(body: [List<Cell>], roles: [Role], field: Int) -> Bool {
  any record, cells in body { roles.get(record) == :total and has_figure(cells, field) }
}

// No record from `start` up to `end` ends the field's group.
pub spec fn stays_open(
  body: [List<Cell>],
  roles: [Role],
  start: Int,
  end: Int,
  field: Int,
) -> Bool {
  0 <= start
    and end <= body.size
    and end <= roles.size
    and every record in start..end { not ends_group(body[record], roles[record], field) }
}

spec fn ends_group(record: [Cell], role: Role, field: Int) -> Bool {
  role is :section_name or (role is :total and find_label(record) is some(label) and label <= field)
}

// The fields of a table in which a total has a figure, and those with a number that's no year.
pub type Amounts { totaled: Set<Size>, not_years: Set<Size> }

pub spec fn Amounts.are_of(self, body: [List<Cell>], roles: [Role]) -> Bool {
  every field: Size {
    @totaled.has(field) == is_totaled(body, roles, field)
      and @not_years.has(field) == not has_only_years(body, field)
  }
}

pub fn Amounts.new(body: [List<Cell>], roles: [Role]) -> Amounts {
  proved require roles.size == body.size
  claim result.are_of(body, roles)

  var amounts = Amounts { totaled: Set(), not_years: Set() }
  for record, cells in body { amounts.add(cells, roles[record]) }

  amounts
}

fn Amounts.add(edit self, record: [Cell], role: Role) {
  claim every field: Size {
    @totaled.has(field)
      == ((old @totaled).has(field) or (role is :total and has_figure(record, field)))
  }

  claim every field: Size {
    @not_years.has(field)
      == ((old @not_years).has(field)
        or (record.get(field) is some(:number(number)) and not is_year_number(number)))
  }

  // Reading a label is slow, and most totals have their figures where an earlier one did.
  has_more = role is :total
    and any field in 0..record.size { record[field] is :number(_) and not @totaled.has(field) }
  if has_more {
    for figure in figures_of(record) { @totaled.add(figure.field) }
  }

  for field, cell in record {
    if cell is :number(number) and not is_year_number(number) { @not_years.add(field) }
  }
}

// Whether a field of `row` has a number that's taken for an amount, and so names no group.
pub fn Amounts.has(self, row: [Cell], field: Size) -> Bool {
  claim every body: List<List<Cell>>, roles: List<Role> {
    if @are_of(body, roles) { result == not is_no_amount(body, roles, row, field) }
  }

  if row.get(field) is not some(:number(_)) { return false }
  is_key = field == 0 or row.get(field + 1) is some(:text(_) | :date(_) | :moment(_))
  @totaled.has(field) or (not is_key and @not_years.has(field))
}

// Returns the fields in which `record` gets the name that the row `before` has. Only the first
// `open_fields` have groups that haven't ended since that row.
pub fn fields_to_fill(
  record: [Cell],
  before: [Cell],
  open_fields: Size,
  amounts: Amounts,
) -> List<Size> {
  claim every field: Size {
    result.has(field)
      == (field < open_fields
        and is_under_name(record, before, field)
        and not amounts.has(before, field))
  }

  start = record.find_where(cell => not cell.is_empty()) else return []

  // Such a row is no member of the group, as "Tax" isn't under quantities.
  if record[start] is :text(_) and before[start] is :number(_) { return [] }

  var fields = List<Size>()
  for field in 0..min(start, open_fields) {
    if may_name_group(before[field]) and not amounts.has(before, field) { fields.push(field) }
  }

  fields
}

fn may_name_group(cell: Cell) -> Bool {
  match cell {
    :text(_) | :number(_) | :date(_) | :moment(_) => true
    :empty | :boolean(_) | :duration(_) | :error(_) => false
  }
}
