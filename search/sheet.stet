// A grid as the search sees it. It's kept both by rows and by columns, so that one piece of code
// can read either way. Empty cells aren't stored, so work follows the cells and not the area.

import ../core/bounds { Bounds, Orientation, Position }
import ../core/cell { Cell }
import ./line { Line, find_mark }
import ./mark { Kind, Mark, Vocabulary, Wording }

pub type Sheet {
  rows: List<List<Mark>>,
  columns: List<List<Mark>>,
  pub readonly spacers: List<Bounds>,
}

// Each spacer is one column wide. They come from left to right, and from the top down.
pub fn Sheet.new(grid: [List<Cell>], take spacers: List<Bounds> = []) -> Sheet {
  var words = Vocabulary.new(), rows = List<List<Mark>>(), columns = List<List<Mark>>()
  for row, cells in grid {
    var marks = List<Mark>()
    columns.grow_to(cells.size, [])
    for column, cell in cells {
      mark = words.mark(cell, column) else continue
      marks.push(mark)
      columns[column].push(Mark { ..mark, at: row })
    }

    rows.push(marks)
  }

  Sheet { rows, columns, spacers }
}

// Returns the first of `spacers` that's in `column` and has any of the rows `top..bottom`.
pub fn find_spacer(spacers: [Bounds], column: Int, top: Int, bottom: Int) -> Bounds? {
  at = spacers.partition_point(each => (each.left, each.bottom) <= (column, top))
  spacer = try spacers.get(at)
  if spacer.left == column and spacer.top < bottom { spacer } else { none }
}

// Returns the column after `column` in a row, passing over a spacer.
pub fn Sheet.next_column(self, row: Int, column: Int) -> Int {
  if find_spacer(@spacers, column + 1, row, row + 1) is none { column + 1 } else { column + 2 }
}

pub fn Sheet.previous_column(self, row: Int, column: Int) -> Int {
  if find_spacer(@spacers, column - 1, row, row + 1) is none { column - 1 } else { column - 2 }
}

// Returns where a heading's corner is if it's blank. Its records, down to `bottom`, may have a
// spacer.
pub fn Sheet.corner_column(self, heading: Bounds, bottom: Int) -> Int {
  is_spaced = find_spacer(@spacers, heading.left - 1, heading.top, bottom) is not none
  heading.left - if is_spaced { 2 } else { 1 }
}

// Returns the width of `bounds`, without the spacers inside it.
pub fn Sheet.width(self, bounds: Bounds) -> Int {
  var width = bounds.width()
  for column in max(bounds.left, 0) + 1..min(bounds.right, @columns.size) - 1 {
    if find_spacer(@spacers, column, bounds.top, bounds.bottom) is not none { width -= 1 }
  }

  width
}

// Turns the cells of `titles` into text. Each is a run along one row.
pub fn Sheet.with_titles(take self, titles: [Bounds]) -> Sheet {
  var sheet = self
  for title in titles {
    for column in sheet.lines(title, :across).map(line => line.at) {
      sheet.change(Position { row: title.top, column }, :text, :title)
    }
  }

  sheet
}

pub fn Sheet.read_year_as(edit self, at: Position, kind: Kind) {
  @change(at, kind, if kind is :number { :plain } else { :year })
}

// Only its row is an absence, so its column just gets a cell of no kind.
pub fn Sheet.read_as_stand_in(edit self, at: Position) {
  change_mark(edit @rows[at.row], at.column, :unknown, :stand_in)
  change_mark(edit @columns[at.column], at.row, :unknown, :plain)
}

fn Sheet.change(edit self, at: Position, kind: Kind, wording: Wording) {
  change_mark(edit @rows[at.row], at.column, kind, wording)
  change_mark(edit @columns[at.column], at.row, kind, wording)
}

fn change_mark(edit marks: List<Mark>, at: Int, kind: Kind, wording: Wording) {
  edit mark = marks[marks.partition_point(each => each.at < at)]
  mark.kind = kind
  mark.wording = wording
}

pub fn Sheet.mark_at(self, row: Int, column: Int) -> Mark? { find_mark(try @rows.get(row), column) }

pub fn Sheet.has_cell(self, row: Int, column: Int) -> Bool { @mark_at(row, column) is not none }

pub fn Sheet.bounds(self) -> Bounds {
  Bounds { top: 0, left: 0, bottom: @rows.size, right: @columns.size }
}

// Returns the lines of `bounds` that aren't blank: its rows for `down`, or its columns for
// `across`.
pub fn Sheet.lines(self, bounds: Bounds, orientation: Orientation) -> List<Line> {
  from self

  all = if orientation is :down { @rows[..] } else { @columns[..] }
  frame = turned(bounds, orientation)
  var lines = List<Line>()
  for at in max(frame.top, 0)..min(frame.bottom, all.size) {
    rest = all[at][all[at].partition_point(mark => mark.at < frame.left)..]
    marks = rest[..rest.partition_point(mark => mark.at < frame.right)]
    if not marks.is_empty() { lines.push(Line { at, marks }) }
  }

  lines
}

pub fn Sheet.cell_count(self, bounds: Bounds) -> Int {
  @lines(bounds, if bounds.height() <= bounds.width() { :down } else { :across })
    .sum(line => line.marks.size)
}

// Swaps rows with columns for `across`, so that `top` and `bottom` always count lines, and `left`
// and `right` count fields. Turning twice gives the original back.
pub fn turned(bounds: Bounds, orientation: Orientation) -> Bounds {
  match orientation {
    :down => bounds
    :across => Bounds {
      top: bounds.left,
      left: bounds.top,
      bottom: bounds.right,
      right: bounds.bottom,
    }
  }
}

// Cuts `bounds` before each of the lines in `starts`.
pub fn strips(bounds: Bounds, runs: Orientation, starts: [Int]) -> List<Bounds> {
  var rest = turned(bounds, runs), found = List<Bounds>()
  for start in starts {
    found.push(turned(Bounds { ..rest, bottom: start }, runs))
    rest.top = start
  }

  found.push(turned(rest, runs))
  found
}
