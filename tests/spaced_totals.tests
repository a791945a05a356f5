// Draws tables with totals whose labels are in a later field. Blank rows over those totals may
// change nothing but the coordinates.

import random
import sheet_tables { Cell, Orientation, Records, classify, find }
import ./helpers/draws { filled_in, pick }
import ./helpers/sheets { sheet }

// Each has a heading, a record, and a row with the label `L`. `N` stands for any number.
const shapes: List<(Text, Text, Text)> = [
  ("Item|Qty|Amount", "nut N|N|N", "|L|N"),
  ("Item|Qty|Price|Amount", "nut N|N|N|N", "||L|N"),
  ("Item|Qty|Price|Amount", "nut N|N|N|N", "|L||N"),
  ("Item|Qty|Net|Gross", "nut N|N|N|N", "|L|N|N"),
  ("Qty|Item|Price|Amount", "N|nut N|N|N", "||L|N"),
  ("Date|Payee|Out", "2026-01-05|firm N|N", "|L|N"),
  ("Year|Units|Sales|Note", "2010|N|N|note N", "2010|L|N"),
]

const labels: List<Text> = ["Total", "Subtotal", "TOTAL:", "Grand total", "Total due in euros"]
const later_labels: List<Text> = ["VAT", "Shipping:", "Total", "Total:"]
const titles: List<Text> = ["", "", "Invoice;", "Acme Ltd;;", "Date:|2026-06-30;"]

const endings: List<Text> = [
  "",
  "",
  "Source: the till",
  "Thank you",
  "Paid by|Card",
  "|Paid|true",
  "Note:|Rounded",
  "Task|Done; Oil|true; Paint|false",
]

data Contents {
  tables: List<(Orientation, List<List<Cell>>, List<List<Cell>>)>,
  leftovers: List<Cell>,
  records: List<Records>,
}

fn contents(drawing: Str) -> Contents {
  reading = find(sheet(drawing))
  Contents {
    tables: reading.tables.map(table => (table.orientation, table.heading, table.body)),
    leftovers: reading.leftovers.map(leftover => leftover.cell),
    records: classify(reading),
  }
}

test "totals and the rows under them read the same after a gap as with none" (seed: u64) {
  var rng = random.new(seed)
  for (heading, record, total) in shapes {
    var above = "{pick(edit rng, titles)}{heading};"
    for _ in 0..1 + rng.below(3) * rng.below(7) { above += "{filled_in(edit rng, record)};" }

    var totals = "{filled_in(edit rng, total).replace("L", pick(edit rng, labels))};"
    for _ in 0..rng.below(4) {
      totals += "{filled_in(edit rng, total).replace("L", pick(edit rng, later_labels))};"
    }

    // The last may have a remark that lies outside the table.
    if rng.below(4) == 0 { totals = "{totals.trim_suffix(";")}|EUR;" }
    totals += pick(edit rng, endings)
    expect contents(above + ";".repeat(1 + rng.below(3)) + totals) == contents(above + totals)
  }
}
