// Records whose figures are missing, straight after a gap.

import sheet_tables { find, find_with_pins }
import ./helpers/outlines { leftovers, outline, summary }
import ./helpers/sheets { sheet }
import ./helpers/statements { statement }

const staff = "Name|City|Pay; Ann|Oslo|10; Bob|Rome|20;;"

test "a table goes on after a blank row if the next record's figure is missing" {
  drawing = "{staff} Cy|Bonn|{each("", "n/a", "#N/A")}; Di|Bari|40; Ed|Cork|50; Total||120"
  expect summary(drawing) == "A1:C8 down [Name|City|Pay] 6"
  expect statement(drawing).totals() == ["8 covers 2 3 5 6 7"]
}

test "that record may be the first, with the blank row under the heading" {
  heading = each("Name|City|Pay|Tax", "Name|City|2024|2025")
  expect summary("{heading};; Ann|Oslo; Bob|Rome|20|2; Cy|Bonn|30|3") == "A1:D5 down [{heading}] 3"
}

test "it may have just a name under it" {
  expect summary("Name|In|Out; Ann|10|1; Bob|20|2;; Cy|n/a|-; Di") == "A1:C6 down [Name|In|Out] 4"
}

test "that record may be the last" {
  drawing = "{staff} Cy|Bonn|{each("", "n/a")}"
  expect summary(drawing) == "A1:C5 down [Name|City|Pay] 3"
  expect summary("{drawing};; Source: x") == "A1:C5 down [Name|City|Pay] 3, Source: x"
  expect summary("Name|Pay|City; Ann|10|Oslo; Bob|20|Rome;; Cy||Bonn; Source: x")
    == "A1:C5 down [Name|Pay|City] 3, Source: x"
}

test "it doesn't hide the heading from a later repeat" {
  expect summary("{staff} Cy|Bonn|; Di|Bari|40;; Ed|Cork|50; Name|City|Pay; Flo|Lyon|60")
    == "A1:C8+A9:C10 down [Name|City|Pay] 6"
}

test "a table that runs across goes on in the same way" {
  expect summary("Name|Ann|Bob||Cy|Di; City|Oslo|Rome||Bonn|Bari; Pay|10|20|||40")
    == "A1:F3 across [Name|City|Pay] 4"
}

test "another table, its title or a footer isn't such a record" {
  first = "A1:C3 down [Name|City|Pay] 2"
  expect summary("{staff} Item|Unit|Qty; Nuts|kg|40; Pins|box|50")
    == "{first}, A5:C7 down [Item|Unit|Qty] 2"
  expect summary("{staff} Team|Coach; Reds|Al; Blues|Bo") == "{first}, A5:B7 down [Team|Coach] 2"
  expect summary("{staff} Stock|Draft;; Item|Unit|Qty; Nuts|kg|40")
    == "{first}, A7:C8 down [Item|Unit|Qty] 1, Stock, Draft"
  page = "Stock|Draft;; Land|Kind|2020; Peru|Dry|33; Chile|Wet|19;;"
  expect summary(page + page) == "A3:C5+A9:C11 down [Land|Kind|2020] 4, Stock, Draft, Stock, Draft"
  footer = each("Prepared by|Cy", "Signed:|Cy", "Acme|Page 1", "Unaudited")
  expect summary("{staff} {footer}").starts_with(first)
}

test "a placeholder doesn't join one table of text to another" {
  expect summary("Name|Town; Ann|Oslo; Bob|Rome;; Team|Coach; Reds|n/a; Blues|Bo")
    == "A1:B3 down [Name|Town] 2, A5:B7 down [Team|Coach] 2"
}

test "such a record goes on in a table that has a spacer" {
  drawing = "Name||City|Pay; Ann||Oslo|10; Bob||Rome|20;; Cy||Bonn|n/a; Di||Bari|40; Ed||Cork|50"
  expect summary(drawing) == "A1:D7 down [Name|City|Pay] 5"
  expect statement(drawing).rows() == [2, 3, 5, 6, 7]
}

test "a footer of two plain texts is taken for such a record, and leaving it out is offered" {
  drawing = "Name|City|Pay; Ann|Oslo|10; Bob|Rome|20; Cy|Bonn|30;; Acme|Confidential"
  expect summary(drawing) == "A1:C6 down [Name|City|Pay] 4"
  expect statement(drawing).rows() == [2, 3, 4, 6]

  grid = sheet(drawing)
  shorter = try find(grid).alternatives.first_where(other => other.difference is :edges)
  taken = find_with_pins(grid, shorter.pins)
  expect outline(taken) == ["A1:C4 down [Name|City|Pay] 3"]
  expect leftovers(taken) == ["Acme", "Confidential"]
}
