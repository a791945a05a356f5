// Sheets with totals and sections, and a way to name their records by their place in the sheet.

import sheet_tables {
  Cell, Correction, Records, Role, Table, classify, classify_with_corrections, find,
}
import ./sheets { sheet }

pub const regions = "Region|Town|Sales; North|Oslo|4; |Bergen|5; North total||9; South|Rome|3;"
  + "|Bari|7; South total||10; Grand total||19"

pub const profit = "Profit and loss;; |2024|2025; Income; Sales|40|50; Fees|9|2;"
  + "Total income|49|52;; Costs; Rent|3|4; Wages|20|22; Total costs|23|27;; Net profit|26|26"

pub const months =
  "Month|In|Out; 2025; Jan|4|3; Feb|9|4; Month|In|Out; Mar|1|2; 2026; Jan|5|3;" + "Total|19|12"

pub const films = "Film|Minutes; Alien|117; Total Recall|113; Heat|170; Total|400"

pub data Statement { table: Table, records: Records }

// Reads a sheet that has just one table.
pub fn statement(drawing: Str) -> Statement {
  reading = find(sheet(drawing))
  [table] = reading.tables else panic("this isn't one table")
  Statement { table, records: classify(reading)[0] }
}

// Reads a sheet's first table, with roles set for some of its records.
pub fn corrected(drawing: Str, roles: [(Int, Role)]) -> Statement {
  reading = find(sheet(drawing))
  corrections = roles.map(((record, role)) => Correction { table: 0, record, role })
  Statement {
    table: reading.tables[0],
    records: classify_with_corrections(reading, corrections)[0],
  }
}

// Gives a record's row in the sheet, from 1, or its column if the table runs across.
pub fn Statement.line(self, record: Size) -> Int {
  @table.pieces.flat_map(piece => piece.record_lines)[record] + 1
}

pub fn Statement.rows(self) -> List<Int> { @records.rows.map(row => @line(row.record)) }

// Gives the first letter of each record's role.
pub fn Statement.roles(self) -> Text { @records.roles.map(role => role.name[..1]).join("") }

// Gives each total, the records that it covers, and the figures that disagree.
pub fn Statement.totals(self) -> List<Text> {
  @records.totals.map(total => {
    covered = @records.covered_by(total).map(row => " {@line(row.record)}").join("")
    wrong = total.mismatches.map(each => ", {each.figure} against {each.sum} in field {each.field}")
    "{@line(total.record)} covers{covered}{wrong.join("")}"
  })
}

// Gives each row's section, or an empty cell if it has none.
pub fn Statement.sections(self) -> List<Cell> {
  @records.rows.map(row => row.section?.value else :empty)
}
