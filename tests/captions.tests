import sheet_tables { Pin, find, find_with_pins }
import ./helpers/outlines { leftovers, outline, summary, tables }
import ./helpers/sheets { range, sheet }

test "titles and footnotes that touch a table are left over" {
  reading = find(sheet("""
    Stock
    2026-06-30
    Item|Count|Price
    Nuts|40|0.1
    Bolts|25|0.3|check this
    * Prices exclude tax
    Confidential
    """))
  expect outline(reading) == ["A3:C5 down [Item|Count|Price] 2"]
  expect leftovers(reading)
    == ["Stock", "2026-06-30", "check this", "* Prices exclude tax", "Confidential"]
}

test "a title may be centered, merged or in two cells" {
  title =
    each("|Stock", "Stock|Stock|Stock", "Stock||2026-06-30", "Stock||Draft", "Date:|2026-06-30")
  expect tables("{title}; Item|Count|Price; Nuts|40|0.1; Bolts|25|0.3")
    == ["A2:C4 down [Item|Count|Price] 2"]
}

test "a title is cut from a grouped heading, a single column, text and a table that runs across" {
  expect tables("Report; Town|Sales|; |Q1|Q2; Oslo|5|3") == ["A2:C4 down [Town|Sales|; |Q1|Q2] 1"]
  expect tables("Report; Amount; 5; 8; Unaudited") == ["A2:A4 down [Amount] 2"]
  expect tables("Staff|||Draft; Name|Town|Role|Team; Ann|Oslo|Chef|Red")
    == ["A2:D3 down [Name|Town|Role|Team] 1"]
  expect tables("Staff; Name|Ann|Bob; Age|31|25; Town|Oslo|Rome")
    == ["A2:C4 across [Name|Age|Town] 2"]
}

test "a merged title doesn't hold two tables together" {
  expect tables("All|All|All|All|All; Item|Count||Task|Done; Nuts|40||Oil|true; Bolts|25")
    == ["A2:B4 down [Item|Count] 2", "D2:E3 down [Task|Done] 1"]
}

test "a heading with a blank corner isn't a title" {
  expect tables("|Sales; North|5; South|8") == ["A1:B3 down [|Sales] 2"]
}

test "a footnote gives itself away by its wording or its place" {
  note = each(
    "Source: ledger",
    "Counted by hand in June",
    "Page 1",
    "Note:|Rounded",
    "|Rounded",
    "Draft|Draft",
  )
  expect tables("Item|Count; Nuts|40; Bolts|25; {note}") == ["A1:B3 down [Item|Count] 2"]
}

test "a last record with only a name stays in its table" {
  expect tables("Item|Count; Nuts|40; Bolts; * Rounded") == ["A1:B3 down [Item|Count] 2"]
  expect tables("Task|Hours; Paint the front door|4; Mend the back gate")
    == ["A1:B3 down [Task|Hours] 2"]
}

test "a sparse column with a heading isn't a side note" {
  expect tables("Item|Count|Remark; Nuts|40; Bolts|25; Pins|9; Tacks|3|low")
    == ["A1:C5 down [Item|Count|Remark] 4"]
}

test "records whose first cell opens as a note does stay in their table" {
  expect tables("Phone|Name; (555) 123|Ann; (555) 456|Bob; (555) 789|Cy")
    == ["A1:B4 down [Phone|Name] 3"]
  expect tables("Code|Meaning; (a)|apple; (b)|banana; (c)|cherry")
    == ["A1:B4 down [Code|Meaning] 3"]
  last = each("Mission: Impossible|De Palma", "(unknown)|Lee", "Page Eight|Hare")
  expect tables("Film|Director; Alien|Scott; Heat|Mann; {last}") == ["A1:B4 down [Film|Director] 3"]
}

test "a prompt and its answer are a title over two columns too" {
  expect summary("Date:|2026-06-30; Item|Count; Nuts|40; Bolts|25")
    == "A2:B4 down [Item|Count] 2, Date:, 2026-06-30"
}

test "a footer in two cells is left over under a table of text" {
  staff = "Name|Town|Role; Ann|Oslo|Cook; Bob|Rome|Clerk; Cy|Lima|Nurse"
  expect summary("{staff}; Printed: 2 May||Page 1 of 2")
    == "A1:C4 down [Name|Town|Role] 3, Printed: 2 May, Page 1 of 2"
  expect summary("Name|Town; Ann|Oslo; Bob|Rome; Cy|Lima; Source: the staff list|Draft")
    == "A1:B4 down [Name|Town] 3, Source: the staff list, Draft"
  expect summary("Film|Director; Alien|Scott; Heat|Mann; Mission: Impossible|De Palma")
    == "A1:B4 down [Film|Director] 3"
}

test "a footer doesn't take a list of pages with it, or head what follows it" {
  expect summary("Part|Where; Cover|Front; Intro|Page 1; Plan|Page 4; Acme|Page 1 of 2")
    == "A1:B4 down [Part|Where] 3, Acme, Page 1 of 2"
  expect summary("Name|Town; Ann|Oslo; Bob|Rome;; Acme|Page 1;; Name|Town; Cy|Lima")
    == "A1:B3+A7:B8 down [Name|Town] 3, Acme, Page 1"
}

test "a footer is left over under a single record, but isn't one itself" {
  expect summary("Name|Town;; Ann|Oslo; Acme|Page 1") == "A1:B3 down [Name|Town] 1, Acme, Page 1"
  expect summary("Part|Where; Intro|Page 1") == "A1:B2 down [Part|Where] 1"
}

// The cell past the spacer looks like one more entry of a list beside the table.
test "a pin mends a table of text that a footer parts at its spacer" {
  grid = sheet("Name|Town||Role; Ann|Oslo||Cook; Bob|Rome||Clerk; Source: the list|||Draft")
  expect outline(find(grid)) == ["A1:B3 down [Name|Town] 2"]
  expect outline(find_with_pins(grid, [Pin { bounds: range("A1:D3") }]))
    == ["A1:D3 down [Name|Town|Role] 2"]
}

test "twelve lines of title that touch a table are left over" {
  lines = List.filled_by(12, line => "Line {line + 1}")
  expect summary("{lines.join(";")}; Item|Count|Price; Nuts|40|2; Bolts|25|3; Pins|9|1")
    == "A13:C16 down [Item|Count|Price] 3, {lines.join(", ")}"
}

test "a tall title is left over from a single column, a table of text or one that runs across" {
  (drawing, table) = each(
    ("Amount; 5; 8; 3", "A13:A16 down [Amount] 3"),
    ("Name|Town;; Ann|Oslo; Bob|Rome", "A13:B16 down [Name|Town] 2"),
    ("Name|Ann|Bob; Age|34|51; Town|Oslo|Rome", "A13:C15 across [Name|Age|Town] 2"),
    ("Name|Born; |year;; NA; 2010|1990; Note:|Rounded", "A13:B17 down [Name|Born; |year] 2"),
    ("|Q1|Q2; Oslo|5|3; Rome|8|1", "A13:C15 down [|Q1|Q2] 2"),
  )
  expect tables("{"Title;".repeat(12)} {drawing}") == [table]
}

test "a tall title may have lines in two cells" {
  title = "Staff|Draft; {"Title;".repeat(9)} Made by:|Ann; Version:|3"
  expect tables("{title}; Item|Count|Price; Nuts|40|2") == ["A13:C14 down [Item|Count|Price] 1"]
}

test "a long list isn't a title for the sake of a remark or a number" {
  (rest, records) = each(
    ("Zed|vegan; Yan|late; Xi; Wu; Vi", 16),
    ("Zed|vegan;; Item|Count; Nuts|4; Pins|9", 12),
    ("Zed; 12", 13),
  )
  expect tables("Guest; {"Ann;".repeat(11)} {rest}")[0]
    == "A1:A{records + 1} down [Guest] {records}"
}

test "lines over a column of figures are left over, but a list over one number is still a table" {
  expect tables("{"Title;".repeat(6)} Amount; 5; 8") == ["A7:A9 down [Amount] 2"]
  expect tables("Guest; Ann; Bob; Cy; Di; Count; 4") == ["A1:A5 down [Guest] 4"]
}
