// A block is cut where a heading starts again, or another table's does.

import random
import sheet_tables { find }
import ../helpers/draws { filled_in, pick }
import ../helpers/outlines { expect_one_table, summary, tables }
import ../helpers/sheets { range_name, sheet }

fn pieces(drawing: Str) -> Text {
  find(sheet(drawing)).tables.flat_map(table => table.bounds()).map(range_name).join(" ")
}

test "a block is cut where its heading repeats" {
  expect pieces("Name|Age; Ann|31; Bob|25; NAME|Age; Cy|40") == "A1:B3 A4:B5"
  expect pieces("Name|Town; Ann|Oslo; Name|Town; Cy|Lima") == "A1:B2 A3:B4"
  expect pieces("Name|Age|Name|Age; Ann|31|Cy|40; Bob|25") == "A1:B3 C1:D2"
  expect pieces("Name|Ann|Bob|Name|Cy; Age|31|25|Age|40; Town|Oslo|Rome|Town|Lima") == "A1:C3 D1:E3"
}

test "each page's title and footer are left out" {
  expect pieces("Staff; Name|Age; Ann|31; Bob; Staff; Name|Age; Cy|40") == "A2:B4 A6:B7"
  expect pieces("Name|Age; Ann|31; Page 1; Name|Age; Cy|40; Page 2") == "A1:B2 A4:B5"
}

test "a first column that's repeated at the far edge stays in its table" {
  expect pieces("Town|Q1|Q2|Town; Oslo|5|3|Oslo; Rome|8|1|Rome") == "A1:D3"
}

test "a different table may start with no blank row before it" {
  expect tables("Item|Count; Nuts|40; Bolts|25; Task|Done; Oil|true; Paint|false")
    == ["A1:B3 down [Item|Count] 2", "A4:B6 down [Task|Done] 2"]
  expect tables("Item|In|Out; Nuts|4|1; Bolts|2|2; Weather; Town|Low|High; Oslo|1|9; Rome|8|20")
    == ["A1:C3 down [Item|In|Out] 2", "A5:C7 down [Town|Low|High] 2"]
}

test "a row of text isn't a new heading in a table that runs across" {
  drawing = "Name|Ann|Bob; Age|31|25; Height|170|182; Town|Oslo|Rome; Floor|2|5; Room|14|3"
  expect tables(drawing) == ["A1:C6 across [Name|Age|Height|Town|Floor|Room] 2"]
}

test "records with a word in place of a number aren't a new table" {
  expect pieces("Name|Mark; Ann|7; Bob|9; Cy|absent; Di|absent; Ed|absent") == "A1:B6"
}

test "tables that touch side by side are cut if they start on different rows" {
  expect pieces("Name|Age; Ann|31|Item|Cost; Bob|25|Nuts|4; Cy|40|Pins|5") == "A1:B4 C2:D4"
  expect pieces("Name|Age; Ann|31|Oslo|7; Bob|25|Rome|4") == "A1:D3"
}

test "a heading repeats in a block that blank rows have set apart from it" {
  expect tables("Item|In|Out; Nuts|4|1; Bolts|2|2;; Pins|9|1; Tacks|3|3; Item|In|Out; Caps|7|1")
    == ["A1:C6+A7:C8 down [Item|In|Out] 5"]
  expect tables("Name|Age;; Ann|31; Bob|25; Name|Age;; Cy|40; Di|3")
    == ["A1:B4+A5:B8 down [Name|Age] 4"]
  expect tables("Name|Town;; Ann|Oslo; Bob|Rome; Name|Town;; Cy|Lima; Di|Bern")
    == ["A1:B4+A5:B8 down [Name|Town] 4"]
}

// A long run of the drawn tables in sections.tests found this, with more records.
test "a title and a heading repeat straight under a section that's set apart" {
  page = """
    2025
    ||Q1|Q2
    Held at the bank in 0
    2026-01-05||525|204

    Held at the bank in 1
    2026-01-05||977|197
    2026-01-05||429|764
    Note:||Rounded
    """
  expect tables("{page};{page}") == ["A2:D8+A11:D17 down [|Q1|Q2] 10"]
}

test "a repeated heading with a blank row under it keeps its last line and its spacers" {
  page = "Name|Born; |year;; NA; 2026-01-05|1990;;; NA; 2026-01-06|1991"
  expect tables("{page};{page}") == ["A1:B9+A10:B18 down [Name|Born; |year] 8"]
  spaced = "Name||Town||Role;; Ann||Oslo||Chef; Bob||Rome||Cook; Night; Cy||Lima||Boss"
  expect tables("{spaced}; Name||Town||Role;; Night; Di||Bern||Host")
    == ["A1:E6+A7:E10 down [Name|Town|Role] 6"]
}

test "a copy of the first record isn't a heading, even with a blank row over the first" {
  expect summary("Name|Town;; Ann|Oslo; Bob|Rome; Ann|Oslo; Cy|Lima; Di|Bari")
    == "A1:B7 down [Name|Town] 5"
}

// Draws tables whose records are entered more than once. Each copy is a record like any other.

// Each has a heading, and a record in which `N` stands for any number.
const shapes: List<(Text, Text)> = [
  ("Name|Town", "name N|town N"),
  ("Name|Town|Role", "name N|town N|role N"),
  ("Name||Town|Role", "name N||town N|role N"),
  ("Name|Age|Town", "name N|N|town N"),
  ("Item|Count", "nut N|N"),
]

test "a record that's entered again stays a record, on any page" (seed: u64) {
  var rng = random.new(seed)
  for (heading, record) in shapes {
    choices = List.filled_by(3, _ => filled_in(edit rng, record))
    title = pick(edit rng, ["", "", "Staff;"])
    under_heading = pick(edit rng, ["", ";", ";;"])
    var drawing = "", records = List<Text>()
    for _ in 0..1 + rng.below(3) {
      page = List.filled_by(2 + rng.below(6), _ => pick(edit rng, choices))

      // In a table of text, blank rows may only follow rows that stand alone.
      under_first = pick(edit rng, ["", under_heading])
      drawing += "{title}{heading};{under_heading}{page[0]};{under_first}{page[1..].join(";")};"
      drawing += pick(edit rng, ["", ";"])
      records += page
    }

    expect_one_table(drawing, heading, records)
  }
}
