// Puts a reading into a few words, so that a test can compare it with what it expects.

import sheet_tables { Reading, Table, find }
import ./sheets { drawn, filled_cells, range_name, sheet }

// Describes each table with its heading as it's drawn.
pub fn outline(reading: Reading) -> List<Text> {
  reading.tables.map(table => describe(table, drawn(table.heading)))
}

// Gives a table's ranges, its orientation, its heading and its number of records.
fn describe(table: Table, heading: Str) -> Text {
  ranges = table.bounds().map(range_name).join("+")
  "{ranges} {table.orientation.name} [{heading}] {table.body.size}"
}

pub fn leftovers(reading: Reading) -> List<Text> {
  reading.leftovers.map(leftover => "{leftover.cell}")
}

// Outlines the tables of a small sheet that's drawn on one line.
pub fn tables(drawing: Str) -> List<Text> { outline(find(sheet(drawing))) }

// Describes each table with its fields' names for a heading, and then gives each leftover.
pub fn summary(drawing: Str) -> Text {
  reading = find(sheet(drawing))
  found = reading.tables.map(table => describe(table, table.names().join("|")))
  (found + leftovers(reading)).join(", ")
}

// Expects just one table, which runs down and has this heading and these records.
pub fn expect_one_table(drawing: Str, heading: Str, records: [Text]) {
  is_whole = find(sheet(drawing)).tables is [table]
    and table.orientation is :down
    and table.heading.map(filled_cells) == sheet(heading).map(filled_cells)
    and table.body.map(filled_cells) == sheet(records.join(";")).map(filled_cells)
  if not is_whole {
    panic("this isn't read as one table: {drawn(sheet(drawing))}")
  }
}
