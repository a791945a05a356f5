// Lets a test draw a sheet as text, and name its ranges as a spreadsheet does.

import random { Rng }
import sheet_tables { Bounds, Cell, Position, Reading, Table, find }
import time

// Reads rows that end at a line break or a semicolon, with `|` between their cells.
pub fn sheet(drawing: Str) -> List<List<Cell>> {
  drawing.replace(";", "\n").lines().map(line => line.split('|').map(text => typed(text.trim())))
}

fn typed(text: Str) -> Cell {
  if text.is_empty() { return :empty }
  if text.to_float() is some(number) { return :number(number) }
  if time.Date.read(text) is some(date) { return :date(date) }
  if text == "true" or text == "false" { return :boolean(text == "true") }
  if text.starts_with("#") { :error(text) } else { :text(text) }
}

// Reads a range such as "B2:D5", which includes both corners.
pub fn range(name: Str) -> Bounds {
  (first, last) = name.cut(':')
  start = position(first)
  end = position(last else first)
  Bounds { top: start.row, left: start.column, bottom: end.row + 1, right: end.column + 1 }
}

pub fn position(name: Str) -> Position {
  number = name[1..].to_int() else panic("a cell's name is a letter and a number")
  Position { row: number - 1, column: name[0] - 'A' }
}

pub fn range_name(bounds: Bounds) -> Text {
  "{letter(bounds.left)}{bounds.top + 1}:{letter(bounds.right - 1)}{bounds.bottom}"
}

fn letter(column: Int) -> Char { Char(u8(column) + 'A') }

pub fn drawn(lines: [List<Cell>]) -> Text {
  lines.map(cells => cells.map(cell => "{cell}").join("|")).join("; ")
}

// Describes each table by its ranges, its orientation, its heading and its number of records.
pub fn outline(reading: Reading) -> List<Text> { reading.tables.map(describe) }

fn describe(table: Table) -> Text {
  ranges = table.bounds().map(range_name).join("+")
  "{ranges} {table.orientation.name} [{drawn(table.heading)}] {table.body.size}"
}

pub fn leftovers(reading: Reading) -> List<Text> {
  reading.leftovers.map(leftover => "{leftover.cell}")
}

// Outlines the tables of a small sheet that's drawn on one line.
pub fn tables(drawing: Str) -> List<Text> { outline(find(sheet(drawing))) }

// Gives each table's ranges, orientation, names and number of records, and then each leftover.
pub fn summary(drawing: Str) -> Text {
  reading = find(sheet(drawing))
  found = reading.tables.map(table => {
    ranges = table.bounds().map(range_name).join("+")
    "{ranges} {table.orientation.name} [{table.names().join("|")}] {table.body.size}"
  })

  (found + reading.leftovers.map(leftover => "{leftover.cell}")).join(", ")
}

pub fn pick(edit rng: Rng, choices: [Text]) -> Text { choices[rng.below(choices.size)] }

// Puts a number that isn't a year in place of each `N` of a row.
pub fn filled_in(edit rng: Rng, record: Str) -> Text {
  record.split('|').map(cell => cell.replace("N", "{rng.below(1000)}")).join("|")
}

pub fn filled_cells(cells: [Cell]) -> List<Cell> { cells.filter(cell => cell != :empty) }

// Expects just one table, which runs down and has this heading and these records.
pub fn expect_one_table(drawing: Str, heading: Str, records: [Text]) {
  is_whole = find(sheet(drawing)).tables is [table]
    and table.orientation is :down
    and table.heading.map(filled_cells) == sheet(heading).map(filled_cells)
    and table.body.map(filled_cells) == sheet(records.join(";")).map(filled_cells)
  if not is_whole {
    panic("this isn't read as one table: {drawn(sheet(drawing))}")
  }
}
