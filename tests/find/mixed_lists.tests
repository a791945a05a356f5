// Unbroken lists in which one field changes its type.

import random
import sheet_tables { find, find_with_pins }
import ../helpers/draws { filled_in, pick }
import ../helpers/outlines { expect_one_table, outline, summary }
import ../helpers/sheets { sheet }

const british = "Ann|Leeds|LS1 4AB; Bob|York|YO1 7HH; Cy|Bath|BA1 1LT"
const foreign = "Di|Bonn|53111; Ed|Rome|10118; Flo|Lyon|69001"
const touching = "Name|Town; Ann|Oslo; Bob|Rome; Item|Qty; Nuts|4; Pins|9"

// Outlines the reading that each offer of a split leads to.
fn splits(drawing: Str) -> List<List<Text>> {
  grid = sheet(drawing)
  offers = find(grid).alternatives.filter(other => other.difference is :split)
  offers.map(other => outline(find_with_pins(grid, other.pins)))
}

test "a list isn't cut where its postcodes turn to numbers, or to text" {
  records = each("{british}; {foreign}", "{foreign}; {british}")
  expect summary("Name|City|Postcode; {records}") == "A1:C7 down [Name|City|Postcode] 6"
}

test "two tables that touch in that way are read as one, and the split is offered" {
  expect summary(touching) == "A1:B6 down [Name|Town] 5"
  expect splits(touching) == [["A1:B3 down [Name|Town] 2", "A4:B6 down [Item|Qty] 2"]]
}

test "the split is offered in a table that goes on after a gap, or over the page" {
  expect summary("{touching};; Tacks|3") == "A1:B8 down [Name|Town] 6"
  expect splits("{touching};; Tacks|3") == [["A1:B3 down [Name|Town] 2", "A4:B8 down [Item|Qty] 3"]]
  expect splits("{touching};; Name|Town; Cy|Lima").any(each => each.has("A4:B6 down [Item|Qty] 2"))
}

test "they're still cut at a title, a repeated heading or a change of width" {
  expect summary("Name|Town; Ann|Oslo; Bob|Rome; Stock; Code|Item; 1|Nuts; 2|Pins")
    == "A1:B3 down [Name|Town] 2, A5:B7 down [Code|Item] 2, Stock"
  expect summary("{touching};; Item|Qty; Tacks|3; Caps|7")
    == "A1:B3 down [Name|Town] 2, A4:B6+A8:B10 down [Item|Qty] 4"
  expect summary("Name|Town|Age; Ann|Oslo|31; Bob|Rome|25; Item|Qty; Nuts|4; Pins|9")
    == "A1:C3 down [Name|Town|Age] 2, A4:B6 down [Item|Qty] 2"
  staff = "Name|Town|Role; Ann|Oslo|Chef; Bob|Rome|Cook"
  expect summary("{staff}; Item|Qty|Unit|Shop; Nuts|4|kg|Quay; Pins|9|box|Hill")
    == "A1:C3 down [Name|Town|Role] 2, A4:D6 down [Item|Qty|Unit|Shop] 2"
}

test "a heading of two lines still starts a table" {
  expect summary("Name|City|Pay; Ann|Oslo|10; Bob|Rome|20; Town|Sales|; |Q1|Q2; Lima|5|3")
    == "A1:C3 down [Name|City|Pay] 2, A4:C6 down [Town|Sales / Q1|Sales / Q2] 1"
}

test "a form of several types still runs across" {
  form = "Name|Ann; Member|true; Born|1990-01-05; Age|31; City|Oslo; Role|Chef; Joined|2020-01-05"
  expect summary(form).starts_with("A1:B7 across")
}

test "prompts stay out of a table that they touch" {
  expect summary("To:|Acme; Ref:|A1; No:|17; Name|Town; Ann|Oslo; Bob|Rome; Cy|Lima; Di|Bonn")
    == "A1:B3 across [To:|Ref:|No:] 1, A4:B8 down [Name|Town] 4"
  expect summary("Item|Count; Nuts|40; Bolts|25; Signed:|Ann; Checked:|Bob; Date:|2026-01-01")
    .starts_with("A1:B3 down [Item|Count] 2,")
}

// Draws unbroken lists in which one field has two types. Each has to be read whole.

// Each has a heading, and a record in which `X` is the field that changes.
const shapes: List<(Text, Text)> = [
  ("Code|Name", "X|name N"),
  ("Name|Code", "name N|X"),
  ("Name|City|Postcode", "name N|town N|X"),
  ("Name|Closed|Owner", "name N|X|owner N"),
  ("Name|Town|Role|Team|Code", "name N|town N|role N|team N|X"),
]

const values: List<Text> = ["N", "2026-01-05", "true"]

test "a list stays whole if it's sorted by the type of one field" (seed: u64) {
  var rng = random.new(seed)
  for (heading, record) in shapes {
    var types: List<Text> = ["code N", pick(edit rng, values)], records = List<Text>()
    rng.shuffle(edit types)
    for cell in types {
      for _ in 0..3 + rng.below(3) * rng.below(8) {
        records.push(filled_in(edit rng, record.replace("X", cell)))
      }
    }

    expect_one_table("{heading};{records.join(";")}", heading, records)
  }
}

test "so does a long one whose codes are mixed at random" (seed: u64) {
  var rng = random.new(seed)
  for (heading, record) in shapes {
    records = List.filled_by(
      30 + rng.below(30),
      _ => filled_in(edit rng, record.replace("X", pick(edit rng, ["code N", "N"]))),
    )
    expect_one_table("{heading};{records.join(";")}", heading, records)
  }
}
