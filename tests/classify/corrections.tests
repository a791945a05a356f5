// Roles that the caller sets.

import sheet_tables { Correction, CorrectionError, classify_with_corrections, find }
import ../helpers/sheets { sheet }
import ../helpers/statements { corrected, films, profit }

test "a record that's made a total is no row" {
  expect corrected(profit, [(8, :total)]).rows() == [5, 6, 10, 11]
}

test "a record that's made data is covered" {
  found = corrected(films, [(1, :data)])
  expect found.rows() == [2, 3, 4]
  expect found.totals() == ["5 covers 2 3 4"]
}

test "the other records' roles are worked out around a correction" {
  stock = "Item|In; Nuts|4; Pins|9; Sum|13; Tools; Saws|1; Axes|2; |3"
  expect corrected(stock, []).roles() == "ddddddd"
  expect corrected(stock, [(2, :total)]).roles() == "ddtsddt"
  expect corrected("Name|Age; Boys; Al|7; Bo; Cy|9", [(0, :data)]).roles() == "dddd"
}

test "any record may name a section, by its first filled cell" {
  found = corrected("Item|In|Out; Nuts|4|1; |7|2; Pins|9|3", [(1, :section_name)])
  expect found.sections() == sheet("|7")[0]
}

test "a total that's set stays one, even if that leaves no data" {
  measures = "Measure|Value; Total sales|90; Total staff|12"
  expect corrected(measures, [(0, :total)]).totals() == ["2 covers 3, 90 against 12 in field 1"]
  expect corrected(measures, [(0, :total), (1, :total)]).totals()
    == ["2 covers, 90 against 0 in field 1", "3 covers, 12 against 0 in field 1"]
}

test "the later of two corrections holds" {
  expect corrected(films, [(1, :section_name), (1, :data)]).roles() == "dddt"
}

test "a correction changes only its own table" {
  reading = find(sheet("Item|In; Nuts|4; Pins|9;;;;; Town|Out; Oslo|1; Rome|2"))
  found = classify_with_corrections(reading, [Correction { table: 1, record: 0, role: :total }])
  expect found.map(records => records.rows.size) == [2, 1]
}

test "a record that doesn't exist is refused" {
  (table, record) = each((0, 4), (0, -1), (1, 0), (-1, 0))
  good = Correction { table: 0, record: 3, role: :data }
  expect classify_with_corrections(find(sheet(films)), [
    good,
    Correction { ..good, table, record },
  ]) fails CorrectionError.no_such_record(1)
}
