// The names of groups that are filled into rows.

import sheet_tables { Cell, Pin, Records, classify, find_with_pins }
import ../helpers/outlines { summary }
import ../helpers/sheets { range, sheet }
import ../helpers/statements { corrected, statement }

fn cells(records: Records) -> List<List<Cell>> { records.rows.map(row => row.cells) }

fn rows(drawing: Str) -> List<List<Cell>> { cells(statement(drawing).records) }

test "a pivot's rows get their groups' names, and say which were filled in" {
  pivot = "Region|Town|Item|Sales; North|Oslo|Nuts|4; ||Pins|5; |Oslo total||9; |Bergen|Nuts|2;"
    + "||Pins|1; North total|||12; South|Rome|Nuts|3"
  found = statement(pivot)
  expect cells(found.records) == sheet("""
    North|Oslo|Nuts|4
    North|Oslo|Pins|5
    North|Bergen|Nuts|2
    North|Bergen|Pins|1
    South|Rome|Nuts|3
    """)
  expect found.rows() == [2, 3, 5, 6, 8]
  expect found.records.rows.map(row => row.filled_fields) == [[], [0, 1], [0], [0, 1], []]
  expect found.table.body == sheet(pivot)[1..]
}

test "a date or a number names a group, and keeps its type" {
  expect rows("Date|Payee|Out; 2026-01-02|Shop|20; |Cafe|5; 2026-01-05|Fuel|40; |Bus|2")
    == sheet("2026-01-02|Shop|20; 2026-01-02|Cafe|5; 2026-01-05|Fuel|40; 2026-01-05|Bus|2")
  expect rows("Order|Item|Qty; 1041|Nuts|4; |Pins|5; 1042|Tacks|2")
    == sheet("1041|Nuts|4; 1041|Pins|5; 1042|Tacks|2")
}

test "a moment counts as a date" {
  var grid = sheet("When|Payee|Out; |Shop|20; |Cafe|5")
  grid[1][0] = :moment(Moment.epoch())
  pin = Pin { bounds: range("A1:C3"), orientation: :down, heading_depth: 1 }
  expect classify(find_with_pins(grid, [pin]))[0].rows[1].cells[0] == grid[1][0]
}

test "a boolean, a duration or an error names no group" {
  var grid = sheet("Kind|Town|Item|Sales; |Oslo|Nuts|4; ||Pins|5")
  grid[1][0] = each(Cell.boolean(true), Cell.duration(1h), Cell.error("#REF!"))
  pin = Pin { bounds: range("A1:D3"), orientation: :down, heading_depth: 1 }
  row = classify(find_with_pins(grid, [pin]))[0].rows[1]
  expect row.cells == sheet("|Oslo|Pins|5")[0]
  expect row.filled_fields == [1]
}

test "only leading blanks are filled, and only from the row before" {
  expect rows("Region|Town|Sales; |Oslo|4; North|Bergen|5; South||3; |Bari|; |Rome|8")
    == sheet("|Oslo|4; North|Bergen|5; South||3; South|Bari|; South|Rome|8")
  expect rows("Region|Town|Sales; North|Oslo|4; South||3; ||8")
    == sheet("North|Oslo|4; South||3; South||8")
}

test "a group goes on into the next piece" {
  found = statement(
    "Region|Town|Sales; North|Oslo|4; |Bergen|5;; Page 1;; Region|Town|Sales; |Bodo|2; South|Rome|3"
  )
  expect found.rows() == [2, 3, 8, 9]
  expect cells(found.records) == sheet("North|Oslo|4; North|Bergen|5; North|Bodo|2; South|Rome|3")
}

test "names are filled into a table that runs across" {
  grid = sheet("Region|North||South|; Town|Oslo|Bergen|Rome|Bari; Sales|4|5|3|7")
  pin = Pin { bounds: range("A1:E3"), orientation: :across, heading_depth: 1 }
  expect cells(classify(find_with_pins(grid, [pin]))[0])
    == sheet("North|Oslo|4; North|Bergen|5; South|Rome|3; South|Bari|7")
}

test "a total ends the groups in its label's field and in later ones" {
  expect rows("Region|Town|Sales; North|Oslo|4; |Bergen|5; North total||9; |Online|2")
    == sheet("North|Oslo|4; North|Bergen|5; |Online|2")
  top = "Region|Town|Item|Sales; North|Oslo|Nuts|4; ||Pins|5;"
  expect rows(top + "|Oslo total||9; |||2")[2] == sheet("North|||2")[0]
  expect rows(top + "North total|||9; ||Total|9; |||2")[2] == sheet("|||2")[0]
}

test "a section's name ends every group" {
  expect rows("Region|Town|Sales; Shops; North|Oslo|4; |Bergen|5; Web; |Online|2")
    == sheet("North|Oslo|4; North|Bergen|5; |Online|2")
}

test "a total with no label ends no group" {
  found = statement("Region|Town|Sales; North|Oslo|4; |Bergen|5; ||9; |Bodo|2")
  expect found.roles() == "ddtd"
  expect cells(found.records) == sheet("North|Oslo|4; North|Bergen|5; North|Bodo|2")
}

test "nothing is filled into a row that starts with a text under a number" {
  expect rows("Item|Qty|Amount; Nuts|4|8; Pins|3|15; |Subtotal|23; |Tax|4; |Total|27")
    == sheet("Nuts|4|8; Pins|3|15; |Tax|4")
  expect rows("Buyer|Order|Item|Qty; Al|1041|Nuts|4; ||Pins|5; |Gift|Tacks|2; |1042|Nuts|1")
    == sheet("Al|1041|Nuts|4; Al|1041|Pins|5; |Gift|Tacks|2; |1042|Nuts|1")
}

test "groups follow the roles that are set" {
  films = "Film|Format|Sold; Alien|Disc|4; |Tape|5; Total Recall|Disc|3; |Tape|2"
  expect statement(films).roles() == "ddtd"
  expect rows(films) == sheet("Alien|Disc|4; Alien|Tape|5; |Tape|2")
  expect cells(corrected(films, [(2, :data)]).records)
    == sheet("Alien|Disc|4; Alien|Tape|5; Total Recall|Disc|3; Total Recall|Tape|2")
}

test "a quantity isn't filled in, so the rows add up to their total" {
  found = statement("Item|Qty|Amount; Pins|3|15; Nuts|4|8; ||5; Total|7|28")
  expect cells(found.records) == sheet("Pins|3|15; Nuts|4|8; Nuts||5")
  expect found.totals() == ["5 covers 2 3 4"]
}

test "an amount isn't copied into the day's next record" {
  bank = "Date|Out|In|Balance; 2026-01-02|20||80; ||50|130; 2026-01-05|40||90"
  expect rows(bank + each("", "; Total|60|50|"))
    == sheet("2026-01-02|20||80; 2026-01-02||50|130; 2026-01-05|40||90")
  expect statement(bank + "; Total|60|50|").totals() == ["5 covers 2 3 4"]
  expect rows("Region|Town|Sales|Note; North|Oslo|4|; |||late; |Bergen|5|")[1]
    == sheet("North|Oslo||late")[0]
}

test "no number is filled into a field where a total has a figure" {
  bank = "Date|Out|Payee|In; 2026-01-02|20|Shop|; ||Refund|50; 2026-01-05|40|Fuel|; Total|60||50"
  expect rows(bank)[1] == sheet("2026-01-02||Refund|50")[0]
  expect rows("Item|Cost|Tax; Rent|2000|4; ||5; Total|2000|9")[1] == sheet("Rent||5")[0]
}

test "nor is one once a record with a figure there is made a total" {
  orders = "Order|Item|Qty; 1041|Nuts|4; |Pins|5; 1042|Tacks|2; 2|Orders|11"
  expect summary(orders) == "A1:C5 down [Order|Item|Qty] 4"
  expect rows(orders)[1] == sheet("1041|Pins|5")[0]

  found = corrected(orders, [(3, :total)])
  expect cells(found.records)[1] == sheet("|Pins|5")[0]
  expect found.totals() == ["5 covers 2 3 4, 2 against 2083 in field 0"]
}

test "a number in a later field names a group before a text or a date, or among years" {
  expect rows(
    "Customer|Order|Item|Qty; Acme|1041|Nuts|4; ||Pins|5; |1042|Tacks|2; Bolt|1043|Nuts|7"
  ) == sheet("Acme|1041|Nuts|4; Acme|1041|Pins|5; Acme|1042|Tacks|2; Bolt|1043|Nuts|7")
  expect rows("Customer|Order|Sent|Qty; Acme|1041|2026-01-02|4; ||2026-01-05|5")[1]
    == sheet("Acme|1041|2026-01-05|5")[0]
  years = "Region|Year|Quarter|Sales; North|2025|1|40; ||2|50; |2026|1|30; South|2025|1|70"
  expect rows(years)[1] == sheet("North|2025|2|50")[0]
  expect rows(years.replace("2026", "26"))[1] == sheet("North||2|50")[0]
}
