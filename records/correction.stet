// The roles that a caller insists on, whatever the records look like.

import ../core/table { Table }
import ./roles { Role }

// Gives `role` to `reading.tables[table].body[record]`.
pub data Correction { table: Int, record: Int, role: Role }

// The number is a position in the list of corrections.
pub type CorrectionError = no_such_record(Int)

pub CorrectionError is Shown {
  fn text(self) -> Text {
    match self {
      :no_such_record(correction) => "correction {correction} is for a record that doesn't exist"
    }
  }
}

pub spec fn are_within(corrections: [Correction], tables: [Table]) -> Bool {
  every each in corrections {
    0 <= each.table < tables.size and 0 <= each.record < tables[each.table].body.size
  }
}

// No later correction is for the same record as the one `at`.
pub spec fn is_last_word(corrections: [Correction], at: Int) -> Bool {
  0 <= at < corrections.size and every later in at + 1..corrections.size {
    corrections[later].table != corrections[at].table
      or corrections[later].record != corrections[at].record
  }
}

fn Correction.is_within(self, tables: [Table]) -> Bool {
  0 <= @table < tables.size and 0 <= @record < tables[@table].body.size
}

pub fn check_corrections(corrections: [Correction], tables: [Table]) {
  claim succeeds == are_within(corrections, tables)

  if corrections.find_where(each => not each.is_within(tables)) is some(at) {
    fail CorrectionError.no_such_record(at)
  }
}

// Returns the role that was last set for each record of each table, if any was.
pub fn set_roles(corrections: [Correction], tables: [Table]) -> List<List<Role?>> {
  proved require are_within(corrections, tables)
  claim result.size == tables.size
    and every at, table in tables { result[at].size == table.body.size }
  claim every at, each in corrections {
    if is_last_word(corrections, at) { result[each.table][each.record] == each.role }
  }

  var roles = tables.map(table => List<Role?>.filled(table.body.size, none))
  for each in corrections { roles[each.table][each.record] = each.role }
  roles
}
