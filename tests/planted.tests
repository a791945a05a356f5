// Plants tables of random shapes in a sheet, and expects to get just those back. The rules alone
// would be met by leaving every cell over.

import random { Rng }
import sheet_tables { Bounds, Cell, Orientation, find }

data Planted { bounds: Bounds, orientation: Orientation, lines: List<List<Cell>> }

// The first field has names, and the next two differ in kind, so the orientation can be told.
fn value(edit rng: Rng, field: Int, shift: Int) -> Cell {
  number = rng.below(1000)
  match if field == 0 { 0 } else { (field + shift) % 4 } {
    0 => :text("word{number}")
    1 => :number(F64(number))
    2 => :boolean(number < 500)
    else => :moment(Moment.from_seconds(number))
  }
}

fn new_table(edit rng: Rng, top: Int, left: Int) -> Planted {
  (fields, records, shift) = (3 + rng.below(4), 3 + rng.below(6), rng.below(4))
  var lines: List<List<Cell>> = [
    List.filled_by(fields, field => Cell.text("H{top}.{left}.{field}")),
  ]
  for _ in 0..records {
    lines.push(List.filled_by(fields, field => value(edit rng, field, shift)))
  }

  lines[1 + rng.below(records)][1 + rng.below(fields - 1)] = if rng.below(2) == 0 {
    :empty
  } else {
    :text("n/a")
  }

  orientation: Orientation = if rng.below(3) == 0 { :across } else { :down }
  (height, width) = if orientation is :down { (lines.size, fields) } else { (fields, lines.size) }
  Planted {
    bounds: Bounds { top, left, bottom: top + height, right: left + width },
    orientation,
    lines,
  }
}

fn Planted.draw(self, edit grid: List<List<Cell>>) {
  for line, cells in @lines {
    for field, cell in cells {
      (row, column) = if @orientation is :down { (line, field) } else { (field, line) }
      grid[@bounds.top + row][@bounds.left + column] = cell
    }
  }
}

test "planted tables are found, with titles and footnotes touching them" (seed: u64) {
  var rng = random.new(seed), grid = List.filled(30, List.filled(36, Cell.empty))
  var planted = List<Planted>(), top = 1
  for _ in 0..2 {
    var left = 0, bottom = top
    for _ in 0..1 + rng.below(3) {
      table_top = top + rng.below(2)
      table = new_table(edit rng, table_top, left)
      table.draw(edit grid)
      if rng.below(2) == 0 { grid[table_top - 1][left] = :text("Title") }
      if rng.below(2) == 0 { grid[table.bounds.bottom][left] = :text("Source: a guess") }
      left = table.bounds.right + 1 + rng.below(2)
      bottom = max(bottom, table.bounds.bottom)
      planted.push(table)
    }

    top = bottom + 3
  }

  found = find(grid).tables.map(table => Planted {
    bounds: table.pieces[0].bounds,
    orientation: table.orientation,
    lines: table.heading.first_items(1) + table.body,
  })

  expect found == planted.sorted_by(table => (table.bounds.top, table.bounds.left))
  expect find(grid).tables.all(table => table.heading.size == 1)
}
