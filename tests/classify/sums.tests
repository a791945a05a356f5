// What each total covers, and whether it adds up.

import ../helpers/statements { films, months, profit, regions, statement }

fn totals(drawing: Str) -> List<Text> { statement(drawing).totals() }

test "subtotals cover their groups, and a grand total covers them all" {
  groups: List<Text> = ["4 covers 2 3", "7 covers 5 6"]
  expect totals(regions) == groups + ["8 covers 2 3 5 6"]
  expect totals(regions.replace("19", "18"))
    == groups + ["8 covers 2 3 5 6, 18 against 19 in field 2"]
}

test "a total covers the run that agrees in most fields" {
  expect totals(profit) == ["7 covers 5 6", "12 covers 10 11, 27 against 26 in field 2"]
  expect totals("Item|A|B|C; Nuts|1|2|3; Total|1|2|3; Pins|4|5|6; Total|4|7|9")[1]
    == "5 covers 2 4, 4 against 5 in field 1"
}

test "a total may take in earlier subtotals' data, or just some of it" {
  expect totals("Item|Qty|Amount; Nuts|4|0.1; Pins|3|0.2; |Subtotal|0.3; |Tax|0.06; |TOTAL:|0.36")
    == ["4 covers 2 3", "6 covers 2 3 5"]
  balance = "Item|Sum; Cash|5; Stock|7; Total assets|12; Bills|1; Wages|2; Subtotal|3; Loan|4;"
    + "Bond|6; Subtotal|10; Total debts|13"
  expect totals(balance) == ["4 covers 2 3", "7 covers 5 6", "10 covers 8 9", "11 covers 5 6 8 9"]
}

test "a run goes across pieces, or starts at the top of one" {
  expect totals(months) == ["9 covers 3 4 6 8"]
  expect totals("Item|In; Nuts|4; Pins|9;; Item|In; Saws|1; Axes|2; Total|3") == ["8 covers 6 7"]
}

test "a table that runs across has totals too" {
  found = statement("Item|Nuts|Pins|Total; Count|4|9|13; Sold|true|false|")
  expect found.table.orientation is :across
  expect found.totals() == ["4 covers 2 3"]
}

test "a total with no data above it covers all the data below" {
  expect totals("Town|Homes; Total|12; Oslo|5; Rome|7") == ["2 covers 3 4"]
  expect totals("Town|Homes; Total|9; Oslo|5; Subtotal|5; Rome|7")
    == ["2 covers 3 5, 9 against 12 in field 1", "4 covers 3"]
}

test "a total that agrees with nothing covers the nearest run" {
  expect totals(films)
    == ["3 covers 2, 113 against 117 in field 1", "5 covers 2 4, 400 against 287 in field 1"]
}

test "ties go to the shortest run" {
  expect totals("Item|In; Nuts|0; Total|0; Pins|9; Total|9")[1] == "5 covers 4"
  expect totals("Item|In; Nuts|2; Total|2; Pins|9; Total|10")[1]
    == "5 covers 4, 10 against 9 in field 1"
  expect totals("Item|In; Nuts|2; Total|2; Pins|9; Total|#REF!")[1] == "5 covers 4"
}

test "only the nearest 50 starts are tried, and the table's top" {
  // The last total covers `count` groups, from the subtotal before them.
  (count, covered) = each((49, 49), (50, 49), (60, 60))
  found = statement("Item|In;{"Nuts|1; Subtotal|1;".repeat(60)} Total|{count}").records
  expect found.covered_by(found.totals[60]).size == covered
  expect found.totals[60].mismatches.is_empty() == (count == covered)
}

test "bare numbers are a total only if they add up" {
  bank = "Date|Payee|Out; 2026-01-02|Shop|20; 2026-01-03|Cafe|5; 2026-01-05|Total Fuel|40; ||65"
  expect statement(bank).rows() == [2, 3, 4]
  expect totals(bank) == ["5 covers 2 3 4"]
  expect statement(bank.replace("65", "66")).roles() == "dddd"
}

test "a later label makes a total of the figures after it" {
  years = "Year|Town|Sales; 2025|Oslo|4; 2025|Rome|5; 2025|Total|9; 2026|Oslo|3; 2026|Rome|8;"
    + "2026|Total|11"
  expect totals(years) == ["4 covers 2 3", "7 covers 5 6"]
}

test "such a total needs figures that all agree with one run of two or more records" {
  expect statement("Item|In|Out; Nuts|4|1; |4|1; Pins|9|3").roles() == "ddd"
  expect statement("Item|In|Out; Nuts|4|1; Pins|9|3; |13|5").roles() == "ddd"
  expect statement("Item|In|Kind; Nuts|4|Part; Pins|9|Part; Both|13|Total").roles() == "ddd"
  expect statement("Item|In|Out; Nuts|4|1; Total|4|1; Pins|9|3; Saws|1|2; |10|6").roles() == "dtddd"
}
