// A slow, plain model of roles, totals, groups, sections and titles, which shares no code with the
// package. It's for sheets of ASCII text, whose numbers are whole thousandths.

import sheet_tables {
  Bounds, Cell, Correction, Mismatch, Reading, Records, Role, Row, Table, Total,
}
import ./sheets { filled_cells }

data Entry { cells: List<Cell>, piece: Size, is_under_blank: Bool, role: Role = :data }

pub fn plain_records(reading: Reading, table: Size, corrections: [Correction]) -> Records {
  own = corrections.filter(each => each.table == table)
  entries = with_roles(reading.tables[table], own)
  pieces = reading.tables[table].bounds()
  var rows = List<Row>(), totals = List<Total>()
  for record, entry in entries {
    if entry.role is :total { totals.push(checked(entries, record)) }
    if entry.role is not :data { continue }
    titles = pieces[..entry.piece + 1]
        .map(piece => own_titles(reading, piece))
        .last_where(each => not each.is_empty())
      else []
    fields = List<Size>.filled_by(entry.cells.size, field => field)
    names = fields.map(field => group_name(entries, rows, record, field))
    rows.push(Row {
      cells: fields.map(field => names[field] else entry.cells[field]),
      filled_fields: fields.filter(field => names[field] is not none),
      record,
      section: section(entries[..record]),
      titles: Frozen.of(titles),
    })
  }

  Records { roles: entries.map(entry => entry.role), rows, totals }
}

fn with_roles(table: Table, corrections: [Correction]) -> List<Entry> {
  var entries = List<Entry>()
  for at, piece in table.pieces {
    lines = piece.heading_lines + piece.record_lines
    for line in piece.record_lines {
      is_under_blank = line > piece.bounds.top and not lines.has(line - 1)
      entries.push(Entry { cells: table.body[entries.size], piece: at, is_under_blank })
    }
  }

  for at in 0..entries.size {
    role: Role = if corrections.last_where(each => each.record == at) is some(correction) {
      correction.role
    } else if table.orientation is :down and names_section(entries, at) {
      :section_name
    } else if is_total(entries, at) {
      :total
    } else {
      :data
    }

    entries[at].role = role
  }

  if entries.any(entry => entry.role is :data) { return entries }
  for at, edit entry in entries {
    if entry.role is :total and not corrections.any(each => each.record == at) {
      entry.role = :data
    }
  }

  entries
}

fn names_section(entries: [Entry], at: Size) -> Bool {
  cells = entries[at].cells
  is_name = cells[0] is :text(_) or is_year(cells[0])
  is_apart = at == 0 or entries[at - 1].role is :total or entries[at].is_under_blank
  is_name
    and filled_cells(cells).size == 1
    and cells.size >= 2
    and at != entries.size - 1
    and (is_apart or entries[0].role is :section_name)
}

fn is_total(entries: [Entry], at: Size) -> Bool {
  cells = entries[at].cells
  if is_label(filled_cells(cells)[0]) {
    return cells.any(cell => cell is :number(_) | :duration(_) | :error(_))
  }

  is_bare = cells[0] is :empty and filled_cells(cells).all(cell => cell is :number(_))
  fields = figure_fields(cells)
  (is_bare or cells.any(is_label))
    and fields.size > 0
    and runs(entries, at)
      .any(run => run.size >= 2 and fields.all(field => distance(entries, at, run, field) < 5))
}

fn between(start: Int, end: Int) -> List<Int> { List.filled_by(end - start, at => start + at) }

fn is_label(cell: Cell) -> Bool {
  :text(text) = cell else return false
  lower = text.lower_ascii()
  words = lower.words().list()
  [words[0], words[words.size - 1]].any(
    word => word.trim_suffix(":") is "total" | "totals" | "subtotal"
  )
}

fn figure_fields(cells: [Cell]) -> List<Int> {
  between(0, cells.size).filter(
    field => cells[field] is :number(_)
      and (cells[..field].any(is_label) or not cells.any(is_label))
  )
}

fn data_between(entries: [Entry], start: Int, end: Int) -> List<Int> {
  between(start, end).filter(at => entries[at].role is :data)
}

fn runs(entries: [Entry], total: Size) -> List<List<Int>> {
  var starts = List<Int>()
  for at in 0..=total {
    if at == 0 or entries[at].piece != entries[at - 1].piece { starts.push(at) }
    if at < total and entries[at].role is not :data { starts.push(at) }
  }

  (starts.last_items(50) + [0])
    .map(start => data_between(entries, start, total))
    .filter(run => run.size > 0)
}

fn thousandths(cell: Cell) -> Int {
  :number(number) = cell else return 0
  (number * 1000.0).round().to_int() else panic("the number is too large for the model")
}

fn sum(entries: [Entry], run: [Int], field: Int) -> Int {
  run.sum(at => thousandths(entries[at].cells[field]))
}

fn distance(entries: [Entry], total: Size, run: [Int], field: Int) -> Int {
  (thousandths(entries[total].cells[field]) - sum(entries, run, field)).abs()
}

fn checked(entries: [Entry], record: Size) -> Total {
  fields = figure_fields(entries[record].cells)
  covered = runs(entries, record).min_by(run => {
    agreed = fields.count(field => distance(entries, record, run, field) < 5)
    off = if agreed == 0 and fields.size > 0 {
      distance(entries, record, run, fields[0])
    } else {
      0
    }

    (-agreed, off, run.size)
  }) else data_between(entries, record, entries.size)

  mismatches = fields
    .filter(field => distance(entries, record, covered, field) >= 5)
    .map(field => Mismatch {
      field,
      figure: F64(thousandths(entries[record].cells[field])) / 1000.0,
      sum: F64(sum(entries, covered, field)) / 1000.0,
    })

  first_row = data_between(entries, 0, covered.first() else 0).size
  Total { record, first_row, end_row: first_row + covered.size, mismatches }
}

// Returns the name that's filled into a field of a record, given the rows above it.
fn group_name(entries: [Entry], above: [Row], record: Size, field: Size) -> Cell? {
  before = try above.last()
  cells = entries[record].cells
  is_leading = filled_cells(cells[..field + 1]).is_empty()
  is_name = before.cells[field] is :text(_) | :date(_) | :moment(_)
    or (before.cells[field] is :number(_) and is_named_by_numbers(entries, before, field))
  is_ended = entries[before.record..record].any(
    entry => entry.role is :section_name
      or (entry.role is :total and entry.cells[..field + 1].any(is_label))
  )
  is_aside = between(0, cells.size).any(
    at => filled_cells(cells[..at]).is_empty()
      and cells[at] is :text(_)
      and before.cells[at] is :number(_)
  )
  if is_leading and is_name and not is_ended and not is_aside { before.cells[field] } else { none }
}

fn is_named_by_numbers(entries: [Entry], before: Row, field: Size) -> Bool {
  numbers = entries.map(entry => entry.cells[field]).filter(cell => cell is :number(_))
  is_before_name = before.cells.get(field + 1) is some(:text(_) | :date(_) | :moment(_))
  (field == 0 or is_before_name or numbers.all(is_year))
    and not entries.any(entry => entry.role is :total and figure_fields(entry.cells).has(field))
}

fn is_year(cell: Cell) -> Bool { between(1900, 2101).any(year => cell == :number(F64(year))) }

fn section(above: [Entry]) -> Frozen<Cell>? {
  at = try above.find_last_where(entry => entry.role is :section_name)
  name = filled_cells(above[at].cells)[0]
  is_ended = above[at..].any(
    entry => entry.role is :total
      and entry.cells.first_where(is_label) is some(label)
      and has_name("{label}".lower_ascii(), "{name}".trim().trim_suffix(":").trim().lower_ascii())
  )
  if is_ended { none } else { Frozen.of(name) }
}

fn has_name(label: Str, name: Str) -> Bool {
  between(0, label.size + 1).any(
    at => label[at..].starts_with(name)
      and not [at - 1, at + name.size].any(
        edge => label.get(edge) is some(byte) and (byte.is_letter() or byte.is_digit())
      )
  )
}

fn own_titles(reading: Reading, piece: Bounds) -> List<Cell> {
  above = reading.leftovers.filter(
    each => each.at.row < piece.top and piece.left <= each.at.column < piece.right
  )
  nearest = above.map(each => each.at.row).max() else return []
  if piece.top - nearest > 3 { return [] }
  var top = nearest
  while above.any(each => each.at.row == top - 1) { top -= 1 }

  tables = reading.tables.flat_map(table => table.bounds())
  above
    .filter(each => each.at.row >= top)
    .filter(each => not tables.any(table => table.overlaps(Bounds {
      ..piece,
      top: each.at.row,
      bottom: piece.top,
    })))
    .map(each => each.cell)
    .filter(
      cell => not ["Source:", "Note:", "*", "Page 1"].any(start => "{cell}".starts_with(start))
    )
}
