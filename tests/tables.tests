import sheet_tables { find }
import ./helpers/outlines { leftovers, outline, tables }
import ./helpers/sheets { drawn, sheet }

test "a title, two tables side by side and footnotes" {
  reading = find(sheet("""
    Quarterly report

    Region|Sales||Product|Launched
    North|120||Anvil|2026-03-01
    South|95||Rocket|2026-05-17
    West|143

    * Sales are in thousands.
    Source: the ledger
    """))
  expect outline(reading) == ["A3:B6 down [Region|Sales] 3", "D3:E5 down [Product|Launched] 2"]
  expect drawn(reading.tables[1].body) == "Anvil|2026-03-01; Rocket|2026-05-17"
  expect leftovers(reading)
    == ["Quarterly report", "* Sales are in thousands.", "Source: the ledger"]
}

test "records run across when each row has one type" {
  reading = find(sheet("""
    Name|Ann|Bob|Cy
    Town|Oslo|Rome|Lima
    Age|31|25|40
    Member|true|false|true
    """))
  expect outline(reading) == ["A1:D4 across [Name|Town|Age|Member] 3"]
  expect drawn(reading.tables[0].body) == "Ann|Oslo|31|true; Bob|Rome|25|false; Cy|Lima|40|true"
}

test "a form is one record that runs across" {
  expect tables("Name|Ann; Age|31; Joined|2026-01-05") == ["A1:B3 across [Name|Age|Joined] 1"]
  expect tables("From:|Ann; To:|Bob; About:|Lunch") == ["A1:B3 across [From:|To:|About:] 1"]
}

test "a table that reads well both ways runs down" {
  expect tables("|Q1|Q2; North|5|3; South|8|1") == ["A1:C3 down [|Q1|Q2] 2"]
  expect tables("Town|2025|2026; Oslo|5|3; Rome|8|1") == ["A1:C3 down [Town|2025|2026] 2"]
  expect tables("Name|Town; Ann|Oslo; Bob|Rome") == ["A1:B3 down [Name|Town] 2"]
  expect tables("Name|Age; Ann|31") == ["A1:B2 down [Name|Age] 1"]
  expect tables("Name|Q1|Q2; Ann|5|3") == ["A1:C2 down [Name|Q1|Q2] 1"]
  expect tables("Name|Town; Ann|Oslo") == ["A1:B2 down [Name|Town] 1"]
}

test "a table may have no heading" {
  expect tables("Ann|31|Oslo; Bob|25|Rome; Cy|40|Lima") == ["A1:C3 down [] 3"]
  expect tables("1|5; 9|2; 4|4") == ["A1:B3 down [] 3"]
}

test "a long list of names isn't a heading" {
  expect tables(List.filled_by(200, n => "item{n}|{n}|7").join(";")) == ["A1:C200 down [] 200"]
}

test "a heading may take two lines" {
  expect tables("Town|2025||2026|; |Q1|Q2|Q1|Q2; Oslo|5|3|8|1; Rome|2|2|7|4")
    == ["A1:E4 down [Town|2025||2026|; |Q1|Q2|Q1|Q2] 2"]
  expect tables("Name|Height|Weight; |cm|kg; Ann|170|60; Bob|182|85")
    == ["A1:C4 down [Name|Height|Weight; |cm|kg] 2"]
}

test "one field is a table if it has a clear heading or is long" {
  expect tables("Amount; 5; 8") == ["A1:A3 down [Amount] 2"]
  expect tables("Amount|5|8|2") == ["A1:D1 across [Amount] 3"]
  expect tables("Guest; Ann; Bob; Cy; Di") == ["A1:A5 down [Guest] 4"]
}

test "scraps and prose aren't tables" {
  drawing = each(
    "",
    "Title",
    "Total|500",
    "Name|Age|Town|Phone|Email|Role",
    "Acme Ltd; High Street; Oslo",
    "Notes; * one; * two; * three; * four",
    "1|Returns are left out; 2|Figures for May are estimates",
    "Note:|Returns are left out; Source:|The ledger of the firm",
  )
  expect tables(drawing).is_empty()
}

test "each field has a name, which includes its group's" {
  (drawing, names) = each(
    (
      "Town|2025||2026||Total; |Q1|Q2|Q1|Q2; Oslo|5|3|8|1|17",
      "Town,2025 / Q1,2025 / Q2,2026 / Q1,2026 / Q2,Total",
    ),
    ("Town|Sales|Sales; Town|Q1|Q2; Oslo|5|3", "Town,Sales / Q1,Sales / Q2"),
    ("Name||Age; Ann|true|31; Bob|false|25", "Name,,Age"),
    ("1|5; 9|2", ","),
  )
  expect find(sheet(drawing)).tables[0].names().join(",") == names
}

test "sentences beside names aren't footnotes" {
  expect tables("Name|How was your stay?; Ann|It was very good")
    == ["A1:B2 down [Name|How was your stay?] 1"]
}
