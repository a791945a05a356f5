// Titles that touch a table are left over. pages.tests has those that are on every page.

import random
import sheet_tables { find }
import ../helpers/draws { pick }
import ../helpers/outlines { leftovers, outline, summary, tables }
import ../helpers/reports { is_read_well, new_table, report_shapes, with_spacer }
import ../helpers/sheets { drawn, sheet }

test "titles and footnotes that touch a table are left over" {
  reading = find(sheet("""
    Stock
    2026-06-30
    Item|Count|Price
    Nuts|40|0.1
    Bolts|25|0.3|check this
    * Prices exclude tax
    Confidential
    """))
  expect outline(reading) == ["A3:C5 down [Item|Count|Price] 2"]
  expect leftovers(reading)
    == ["Stock", "2026-06-30", "check this", "* Prices exclude tax", "Confidential"]
}

test "a title may be centered, merged or in two cells" {
  title =
    each("|Stock", "Stock|Stock|Stock", "Stock||2026-06-30", "Stock||Draft", "Date:|2026-06-30")
  expect tables("{title}; Item|Count|Price; Nuts|40|0.1; Bolts|25|0.3")
    == ["A2:C4 down [Item|Count|Price] 2"]
}

test "a title is cut from a grouped heading, a single column, text and a table that runs across" {
  expect tables("Report; Town|Sales|; |Q1|Q2; Oslo|5|3") == ["A2:C4 down [Town|Sales|; |Q1|Q2] 1"]
  expect tables("Report; Amount; 5; 8; Unaudited") == ["A2:A4 down [Amount] 2"]
  expect tables("Staff|||Draft; Name|Town|Role|Team; Ann|Oslo|Chef|Red")
    == ["A2:D3 down [Name|Town|Role|Team] 1"]
  expect tables("Staff; Name|Ann|Bob; Age|31|25; Town|Oslo|Rome")
    == ["A2:C4 across [Name|Age|Town] 2"]
}

test "a merged title doesn't hold two tables together" {
  expect tables("All|All|All|All|All; Item|Count||Task|Done; Nuts|40||Oil|true; Bolts|25")
    == ["A2:B4 down [Item|Count] 2", "D2:E3 down [Task|Done] 1"]
}

test "a heading with a blank corner isn't a title" {
  expect tables("|Sales; North|5; South|8") == ["A1:B3 down [|Sales] 2"]
}

test "a prompt and its answer are a title over two columns too" {
  expect summary("Date:|2026-06-30; Item|Count; Nuts|40; Bolts|25")
    == "A2:B4 down [Item|Count] 2, Date:, 2026-06-30"
}

test "twelve lines of title that touch a table are left over" {
  lines = List.filled_by(12, line => "Line {line + 1}")
  expect summary("{lines.join(";")}; Item|Count|Price; Nuts|40|2; Bolts|25|3; Pins|9|1")
    == "A13:C16 down [Item|Count|Price] 3, {lines.join(", ")}"
}

test "a tall title is left over from a single column, a table of text or one that runs across" {
  (drawing, table) = each(
    ("Amount; 5; 8; 3", "A13:A16 down [Amount] 3"),
    ("Name|Town;; Ann|Oslo; Bob|Rome", "A13:B16 down [Name|Town] 2"),
    ("Name|Ann|Bob; Age|34|51; Town|Oslo|Rome", "A13:C15 across [Name|Age|Town] 2"),
    ("Name|Born; |year;; NA; 2010|1990; Note:|Rounded", "A13:B17 down [Name|Born; |year] 2"),
    ("|Q1|Q2; Oslo|5|3; Rome|8|1", "A13:C15 down [|Q1|Q2] 2"),
  )
  expect tables("{"Title;".repeat(12)} {drawing}") == [table]
}

test "a tall title may have lines in two cells" {
  title = "Staff|Draft; {"Title;".repeat(9)} Made by:|Ann; Version:|3"
  expect tables("{title}; Item|Count|Price; Nuts|40|2") == ["A13:C14 down [Item|Count|Price] 1"]
}

test "a long list isn't a title for the sake of a remark or a number" {
  (rest, records) = each(
    ("Zed|vegan; Yan|late; Xi; Wu; Vi", 16),
    ("Zed|vegan;; Item|Count; Nuts|4; Pins|9", 12),
    ("Zed; 12", 13),
  )
  expect tables("Guest; {"Ann;".repeat(11)} {rest}")[0]
    == "A1:A{records + 1} down [Guest] {records}"
}

test "lines over a column of figures are left over, but a list over one number is still a table" {
  expect tables("{"Title;".repeat(6)} Amount; 5; 8") == ["A7:A9 down [Amount] 2"]
  expect tables("Guest; Ann; Bob; Cy; Di; Count; 4") == ["A1:A5 down [Guest] 4"]
}

// Draws reports under titles of many lines. One that's read well under a title of one line has to
// be read well under any number.

test "a title is left over, however many lines it has" (seed: u64) {
  var rng = random.new(seed), tried = 0
  for (heading, figures) in report_shapes {
    var lines = List.filled_by(2 + rng.below(30), line => "Line {line}")
    lines[1 + rng.below(lines.size - 1)] =
      pick(edit rng, ["Draft", "2026-06-30", "Made for the board"])
    (report, is_spaced) = (rng.below(1_000_000), rng.below(3) == 0)
    are_read_well = [lines[..1], lines[..]].map(title => {
      var same = random.new(u64(report))
      var rows = new_table(edit same, heading, figures, ["{title.join(";")};"])
      if is_spaced { rows = with_spacer(edit same, rows, figures.count("|") + 2) }
      (is_read_well(rows, false), drawn(rows.map(row => row.cells)))
    })

    // Under a blank corner, a title may be a list by itself, which touches no other cell.
    if not are_read_well[0].0 or heading.starts_with("|") { continue }
    tried += 1
    (is_well, drawing) = are_read_well[1]
    if not is_well {
      panic("this is only read well under a short title: {drawing}")
    }
  }

  expect tried > 0
}
