import sheet_tables { Pin, find_with_pins }
import ./helpers/outlines { outline, summary, tables }
import ./helpers/sheets { range, sheet }

const stock = "Item||Count|Price; Nuts||4|1; Pins||9|2; Tacks||3|4"

test "titles and footnotes don't part a column from its table" {
  years = "Item||2024||2025; Nuts||4||1; Pins||9||2; Tacks||3||4"
  expect summary("Acme Ltd; Stock report; {years}; Source: the count")
    == "A3:E6 down [Item|2024|2025] 3, Acme Ltd, Stock report, Source: the count"
  expect summary("{stock}; Source: the count")
    == "A1:D4 down [Item|Count|Price] 3, Source: the count"
}

test "a repeated heading doesn't part a column from its table" {
  expect summary("North; {stock};; South; Item||Count|Price; Nuts||5|1; Pins||7|2; Tacks||6|4")
    == "A2:D5+A8:D11 down [Item|Count|Price] 6, North, South"
  expect summary("{stock}; Item||Count|Price; Bolts||5|1; Nails||7|2; Hooks||6|4")
    == "A1:D4+A5:D8 down [Item|Count|Price] 6"
}

test "a blank corner and sections don't part a column from its table" {
  income = "Income; Sales||40||50; Fees||9||2; Total income||49||52"
  costs = "Costs; Rent||3||4; Wages||20||22; Total costs||23||26"
  expect summary("Profit and loss;; ||2024||2025; {income};; {costs}")
    == "A3:E12 down [|2024|2025] 8, Profit and loss"
}

test "a list that runs on is a table of its own, and so are two columns" {
  expect summary("Guest||Item|Count; Ann||Nuts|4; Bob||Pins|9; Cy; Di; Ed")
    == "A1:A6 down [Guest] 5, C1:D3 down [Item|Count] 2"
  expect summary("Report; Name|Age||Item|Count; Ann|31||Nuts|4; Bob|25||Pins|9")
    == "A2:B4 down [Name|Age] 2, D2:E4 down [Item|Count] 2, Report"
}

test "a list runs on past a table even beside its footnote, or after a blank row" {
  (drawing, list) = each(
    (
      "Guest||Item|Count; Ann||Nuts|4; Bob||Pins|9; Cy||* Rounded; Di||Page 1",
      "A1:A5 down [Guest] 4",
    ),
    ("Sum||Item|Count; 5||Nuts|4; 8||Pins|9;; 3; 4", "A1:A6 down [Sum] 4"),
    ("Born||Item|Count; 1990||Nuts|4; 1995||Pins|9; 2001; Source: x", "A1:A4 down [Born] 3"),
  )
  expect tables(drawing) == [list, "C1:D3 down [Item|Count] 2"]
  expect tables("Item|Count||Guest; Nuts|4||Ann; Pins|9||Bob; Source: x|||Cy; |||Di")
    == ["A1:B3 down [Item|Count] 2", "D1:D5 down [Guest] 4"]
}

test "a list that only ends where a table does isn't one of its fields" {
  expect tables("Stock|||Sum; Item|Count||5; Nuts|4||8; Pins|9||3")
    == ["D1:D4 down [Sum] 3", "A2:B4 down [Item|Count] 2"]
  expect tables("Name|Town; Ann|Oslo; Bob|Rome||Sum; Cy|Lima||5; Di|Bern||8")
    == ["A1:B5 down [Name|Town] 4", "D3:D5 down [Sum] 2"]
}

test "holes, totals and long labels don't part a column from its table" {
  (drawing, table) = each(
    ("Item||In|Out; Nuts||4|1; Pins;; Tacks||3|4; Caps||2|2", "A1:D6 down [Item|In|Out] 4"),
    ("Id||In|Out; 7||4|1; 8||9|2; 3||1|1; Total||14|4", "A1:D5 down [Id|In|Out] 4"),
    (
      "Item|Unit||Cost; Figs|kg||4; Nuts|kg||9; All of the goods|||13",
      "A1:D4 down [Item|Unit|Cost] 3",
    ),
    ("Item||Sum; Cash at the bank||4; Less: tax||9; All sums in euros", "A1:C4 down [Item|Sum] 3"),
  )
  expect tables(drawing) == [table]
}

test "a single record keeps its label" {
  expect tables("||Q1|Q2; Oslo||5|3") == ["A1:D2 down [|Q1|Q2] 1"]
  expect tables("||Sales; Income; Oslo||5") == ["A1:C3 down [|Sales] 2"]
  expect tables("All||All; Name||Town;; Ann||Oslo") == ["A2:C4 down [Name|Town] 1"]
}

test "a title in two cells doesn't part a column from a table of text" {
  records = "Name|Town||Role; Ann|Oslo||Cook; Bob|Rome||Clerk; Cy|Lima||Nurse"
  expect summary("Staff|Draft;; {records}") == "A3:D6 down [Name|Town|Role] 3, Staff, Draft"

  // With no blank row under it, the title can't be told from the table, with a spacer or without.
  spaced = tables("Staff|Draft; {records}")
  expect spaced.size == 1 and spaced[0].starts_with("A1:D5")
  expect tables("Staff|Draft; {records.replace("||", "|")}") == [spaced[0].replace("D5", "C5")]
}

test "a blank cell under a heading's year doesn't make that year a title" {
  expect tables("|2024||2025; Cash|||558; Stock|905||44") == ["A1:D3 down [|2024|2025] 2"]
}

test "a title in two cells doesn't part the last column from a heading of years" {
  expect tables("Date:|2026-06-30; |2024||2025; Cash|346||71") == ["A2:D3 down [|2024|2025] 1"]
}

test "a pin mends each of the layouts in which a spacer is known to matter" {
  (drawing, bounds, table) = each(
    ("Name||Town; Ann||Oslo; Bob||Rome; Cy", "A1:C4", "[Name|Town] 3"),
    (
      "Name||Town||Role; Ann||Oslo||Cook; Bo||Rome; Cy||||Nurse; Di||Bern||Clerk",
      "A1:E5",
      "[Name|Town|Role] 4",
    ),
    (
      "Id||Born; ||year; 456||1990; Asia; Iran; 43||1990; 434||1990; Asia; Oman; 112||1990",
      "A1:C10",
      "[Id|Born; |year] 8",
    ),
    ("Name||Town||Role|Team; Ann||Oslo||Cook|Red", "A1:F2", "[Name|Town|Role|Team] 1"),
  )
  expect tables(drawing) != ["{bounds} down {table}"]
  expect outline(find_with_pins(sheet(drawing), [Pin { bounds: range(bounds) }]))
    == ["{bounds} down {table}"]
}

test "notes beside a table aren't a field" {
  expect tables("Item|Count||* Rounded; Nuts|4||* In June; Pins|9||Source: x")
    == ["A1:B3 down [Item|Count] 2"]
}

test "a column between two tables goes with the left one, unless the other is bare figures" {
  expect tables("Name|Age||Town||Item|Count; Ann|31||Oslo||Nuts|4; Bob|25||Rome||Pins|9")
    == ["A1:D3 down [Name|Age|Town] 2", "F1:G3 down [Item|Count] 2"]
  expect tables("Item||In|Out||Item||In|Out; Nuts||4|1||Caps||5|2; Pins||9|2||Tacks||7|3")
    == ["A1:D3+F1:I3 down [Item|In|Out] 4"]
  expect tables("Item||Note||In|Out; Nuts||7||4|1; Pins||3||9|2")
    == ["A1:F3 down [Item|Note|In|Out] 2"]
}

test "a pin on the figures or on the spacer keeps the labels out" {
  grid = sheet("{stock}; Caps||2|2")
  expect outline(find_with_pins(grid, [Pin { bounds: range("C1:D5") }]))
    == ["A1:A5 down [Item] 4", "C1:D5 down [Count|Price] 4"]
  expect outline(find_with_pins(grid, [Pin { bounds: range("B3") }]))
    == ["A1:A5 down [Item] 4", "C1:D5 down [Count|Price] 4", "B3:B3 down [] 0"]
}

// A long run of the drawn tables in named_sections.tests found this.
test "a heading's year over a section's year isn't a field of years" {
  (above, bounds) = each(("Note:|Rounded;", "A2:D5"), ("Staff|Draft;;", "A3:D6"))
  expect tables("{above} |2023||2024; 2025; 157|566||535; 400|196||397")
    == ["{bounds} down [|2023|2024] 3"]
}

test "a footer that ends with a sentence doesn't part a column from its table" {
  expect summary("{stock}; Note: rounded|||As of the last day")
    == "A1:D4 down [Item|Count|Price] 3, Note: rounded, As of the last day"
}
