import ./helpers { summary }

const stock = "Item||Count|Price; Nuts||4|1; Pins||9|2; Tacks||3|4"

test "titles and footnotes don't part a column from its table" {
  years = "Item||2024||2025; Nuts||4||1; Pins||9||2; Tacks||3||4"
  expect summary("Acme Ltd; Stock report; {years}; Source: the count")
    == "A3:E6 down [Item|2024|2025] 3, Acme Ltd, Stock report, Source: the count"
  expect summary("{stock}; Source: the count")
    == "A1:D4 down [Item|Count|Price] 3, Source: the count"
}

test "a repeated heading doesn't part a column from its table" {
  expect summary("North; {stock};; South; Item||Count|Price; Nuts||5|1; Pins||7|2; Tacks||6|4")
    == "A2:D5+A8:D11 down [Item|Count|Price] 6, North, South"
  expect summary("{stock}; Item||Count|Price; Bolts||5|1; Nails||7|2; Hooks||6|4")
    == "A1:D4+A5:D8 down [Item|Count|Price] 6"
}

test "a blank corner and sections don't part a column from its table" {
  income = "Income; Sales||40||50; Fees||9||2; Total income||49||52"
  costs = "Costs; Rent||3||4; Wages||20||22; Total costs||23||26"
  expect summary("Profit and loss;; ||2024||2025; {income};; {costs}")
    == "A3:E12 down [|2024|2025] 8, Profit and loss"
}

test "a list that runs on is a table of its own, and so are two columns" {
  expect summary("Guest||Item|Count; Ann||Nuts|4; Bob||Pins|9; Cy; Di; Ed")
    == "A1:A6 down [Guest] 5, C1:D3 down [Item|Count] 2"
  expect summary("Report; Name|Age||Item|Count; Ann|31||Nuts|4; Bob|25||Pins|9")
    == "A2:B4 down [Name|Age] 2, D2:E4 down [Item|Count] 2, Report"
}
