// The roles that a caller insists on, whatever the records look like.

import ../core/table { Table }
import ./roles { Role }

// Gives `role` to `reading.tables[table].body[record]`.
pub data Correction { table: Int, record: Int, role: Role }

// The number is a position in the list of corrections.
pub type CorrectionError = no_such_record(Int)

pub CorrectionError is Shown {
  fn text(self) -> Text {
    match self {
      :no_such_record(correction) => "correction {correction} is for a record that doesn't exist"
    }
  }
}

pub fn Correction.is_within(self, tables: [Table]) -> Bool {
  0 <= @table < tables.size and 0 <= @record < tables[@table].body.size
}

pub fn check_corrections(corrections: [Correction], tables: [Table]) {
  if corrections.find_where(each => not each.is_within(tables)) is some(at) {
    fail CorrectionError.no_such_record(at)
  }
}

// Returns the role that was last set for each record of each table, if any was.
pub fn set_roles(corrections: [Correction], tables: [Table]) -> List<List<Role?>> {
  var roles = tables.map(table => List<Role?>.filled(table.body.size, none))
  for each in corrections { roles[each.table][each.record] = each.role }
  roles
}
