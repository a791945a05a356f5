// Lets a test draw a sheet as text, and name its ranges as a spreadsheet does.

import sheet_tables { Bounds, Cell, Position }
import time

// Reads rows that end at a line break or a semicolon, with `|` between their cells.
pub fn sheet(drawing: Str) -> List<List<Cell>> {
  drawing.replace(";", "\n").lines().map(line => line.split('|').map(text => typed(text.trim())))
}

fn typed(text: Str) -> Cell {
  if text.is_empty() { return :empty }
  if text.to_float() is some(number) { return :number(number) }
  if time.Date.read(text) is some(date) { return :date(date) }
  if text == "true" or text == "false" { return :boolean(text == "true") }
  if text.starts_with("#") { :error(text) } else { :text(text) }
}

// Reads a range such as "B2:D5", which includes both corners.
pub fn range(name: Str) -> Bounds {
  (first, last) = name.cut(':')
  start = position(first)
  end = position(last else first)
  Bounds { top: start.row, left: start.column, bottom: end.row + 1, right: end.column + 1 }
}

pub fn position(name: Str) -> Position {
  number = name[1..].to_int() else panic("a cell's name is a letter and a number")
  Position { row: number - 1, column: name[0] - 'A' }
}

pub fn range_name(bounds: Bounds) -> Text {
  "{letter(bounds.left)}{bounds.top + 1}:{letter(bounds.right - 1)}{bounds.bottom}"
}

fn letter(column: Int) -> Char { Char(u8(column) + 'A') }

pub fn drawn(lines: [List<Cell>]) -> Text {
  lines.map(cells => cells.map(cell => "{cell}").join("|")).join("; ")
}

pub fn filled_cells(cells: [Cell]) -> List<Cell> { cells.filter(cell => cell != :empty) }
