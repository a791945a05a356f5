// Tables that give a group's date or number once, and not on each of its records.

import ./helpers/outlines { summary }
import ./helpers/statements { statement }

const ledger = "Date|Payee|Out; 2026-01-02|Shop|20; |Cafe|5; Total||25;;"
  + "2026-01-03|Fuel|40; |Bus|2; Total||42;; 2026-01-04|Shop|30; |Cafe|3; Total||33;;"
  + "2026-01-05|Fuel|10; |Bus|2; Total||12"

test "a ledger stays whole with a total and a blank row after each day" {
  var drawing = copy ledger
  if each(false, true) {
    for day in 2..=5 { drawing = drawing.replace("2026-01-0{day}", "{1039 + day}") }
  }

  expect summary(drawing) == "A1:C16 down [Date|Payee|Out] 12"
  found = statement(drawing)
  expect found.records.rows.map(row => row.cells[0])
    == [0, 0, 3, 3, 6, 6, 9, 9].map(record => found.table.body[record][0])
  expect found.totals() == ["4 covers 2 3", "8 covers 6 7", "12 covers 10 11", "16 covers 14 15"]
}

test "a day may have many payments, or go on over the page" {
  day = "2026-01-02|Shop|20; {"|Cafe|5;".repeat(11)} Total||75;;"
  expect summary("Date|Payee|Out; {day.repeat(3)}") == "A1:C42 down [Date|Payee|Out] 39"
  expect summary(ledger.replace("|Bus|2; Total||42", "; Date|Payee|Out; |Bus|2; Total||42"))
    == "A1:C6+A8:C18 down [Date|Payee|Out] 12"
}

test "a day may have one payment, with several blank rows after its total" {
  day = "2026-01-02|Shop|20; Total||20;{each(";;", ";;;")}"
  expect statement("Date|Payee|Out; {day.repeat(6)}").roles() == "dt".repeat(6)
}

test "a short pivot by year runs down" {
  pivot = "Year|Region|Units|Sales; 2025|North|4|40; |South|5|50; 2025 Total||9|90;"
    + "2026|North|3|30; |South|7|70; 2026 Total||10|100; Grand Total||19|190"
  expect summary(pivot) == "A1:D8 down [Year|Region|Units|Sales] 7"
}

test "a footnote under the last total stays out, however long the day is" {
  drawing = "Date|Payee|Out; 2026-01-02|Shop|20; {"|Cafe|5;".repeat(11)}; Total||75; Source: x"
  expect summary(drawing) == "A1:C15 down [Date|Payee|Out] 13, Source: x"
}
