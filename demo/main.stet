// Prints the tables in a CSV file, their rows of data and the totals that disagree. It reads
// sample.csv if it's given no file.

import csv
import io
import sheet_tables { Bounds, Cell, Position, Reading, Records, Table, classify, find }
import time
import unicode

const sample: [u8] = embed "sample.csv"

fn main() -> u8 {
  text = match Env.args() {
    [] => sample.utf8_lossy()
    [path] => io.read_text("{path}")
    else => {
      Log.line("give one CSV file, or none for the sample")
      return 2
    }
  }

  Console.print(report(find(read_grid(text))))
  0
}

// Blank lines are kept, since they're what separates tables.
fn read_grid(text: Str) -> List<List<Cell>> {
  var reader = csv.reader_with_blank_lines(text.trim_prefix("\u{feff}"), ',')
  reader.read_all().map(row => row.map(cell => guess_type(cell)))
}

fn guess_type(text: Str) -> Cell {
  if text.to_float() is some(number) and number.is_finite() { return :number(number) }
  if time.Date.read(text) is some(date) { return :date(date) }
  match text.lower_ascii() {
    "true" => :boolean(true)
    "false" => :boolean(false)
    else => :text(text)
  }
}

fn report(reading: Reading) -> Text {
  var lines = List<Text>()
  for at, records in classify(reading) {
    table = reading.tables[at]
    lines.push("Table {at + 1}: {ranges(table.bounds())}, records run {table.orientation.name}")
    lines.push(laid_out(table))
    lines.push("Rows of table {at + 1}:")
    lines.push(laid_out_rows(table, records))
    lines.append(disagreements(table, records))
  }

  for leftover in reading.leftovers {
    lines.push("Left over at {cell_name(leftover.at)}: {leftover.cell}")
  }

  for other in reading.alternatives {
    tables = other.pins.map(pin => pin.bounds)
    lines.push("Alternative ({other.difference.name}): {ranges(tables)}")
  }

  lines.join("\n")
}

fn laid_out(table: Table) -> Text {
  records = table.body.map(record => record.map(cell => "{cell}"))
  unicode.format_table(
    if table.heading.is_empty() { records } else { [table.names()] + records },
    [],
  )
}

// Records are numbered from 1 here, as the tables are.
fn laid_out_rows(table: Table, records: Records) -> Text {
  rows = records.rows.map(row => {
    titles = row.titles.value.map(title => "{title}").join(" / ")
    section = row.section?.value else :empty
    ["{row.record + 1}", titles, "{section}"] + row.cells.map(cell => "{cell}")
  })

  heading: List<Text> = ["Record", "Titles", "Section"]
  unicode.format_table([heading + table.names()] + rows, [])
}

fn disagreements(table: Table, records: Records) -> List<Text> {
  records.totals.flat_map(total => total.mismatches.map(wrong => {
    at = table.position(total.record, wrong.field) else panic("a figure is a cell of the body")
    "The total at {cell_name(at)} is {wrong.figure}, but its rows add up to {wrong.sum}"
  }))
}

fn ranges(all: [Bounds]) -> Text { all.map(range_name).join(" and ") }

fn range_name(bounds: Bounds) -> Text {
  first = Position { row: bounds.top, column: bounds.left }
  last = Position { row: bounds.bottom - 1, column: bounds.right - 1 }
  "{cell_name(first)}:{cell_name(last)}"
}

fn cell_name(at: Position) -> Text {
  var name = "{at.row + 1}", rest = at.column
  while rest >= 0 {
    name.insert(0, "{Char(u8(rest % 26) + 'A')}")
    rest = rest / 26 - 1
  }

  name
}
