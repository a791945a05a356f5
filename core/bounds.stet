// Places and rectangles in a grid. Rows and columns count from 0.

pub data Position { row: Int, column: Int }

// A rectangle that includes its top row and left column, and stops short of `bottom` and `right`.
pub data Bounds { top: Int, left: Int, bottom: Int, right: Int }

// The way that a table's records follow one another. If they run down, each is a row, under a
// heading at the top. If they run across, each is a column, after a heading at the left.
pub type Orientation = down | across

pub fn Position.moved(self, offset: Position) -> Position {
  Position { row: @row + offset.row, column: @column + offset.column }
}

pub spec fn Position.is_in_sheet(self) -> Bool { @row >= 0 and @column >= 0 }

// Places are ordered as a page is read: by row, and then by column.
pub spec fn Position.precedes(self, other: Position) -> Bool {
  @row < other.row or (@row == other.row and @column < other.column)
}

// Its top left corner is no later on the page than the other's.
pub spec fn Bounds.starts_by(self, other: Bounds) -> Bool {
  @top < other.top or (@top == other.top and @left <= other.left)
}

// Each `moves_to` says that `other` is the same, but with `offset` added to its coordinates.
pub spec fn Position.moves_to(self, other: Position, offset: Position) -> Bool {
  other.row == @row + offset.row and other.column == @column + offset.column
}

pub spec fn Bounds.moves_to(self, other: Bounds, offset: Position) -> Bool {
  other.top == @top + offset.row
    and other.left == @left + offset.column
    and other.bottom == @bottom + offset.row
    and other.right == @right + offset.column
}

// The position that `offset` moves to this one.
pub spec fn Position.before(self, offset: Position) -> Position {
  require @is_in_sheet(), offset.is_in_sheet()

  Position { row: @row - offset.row, column: @column - offset.column }
}

pub fn Bounds.moved(self, offset: Position) -> Bounds {
  Bounds {
    top: @top + offset.row,
    left: @left + offset.column,
    bottom: @bottom + offset.row,
    right: @right + offset.column,
  }
}

pub fn Bounds.height(self) -> Int { @bottom - @top }
pub fn Bounds.width(self) -> Int { @right - @left }
pub fn Bounds.is_empty(self) -> Bool { @bottom <= @top or @right <= @left }

pub fn Bounds.has(self, at: Position) -> Bool {
  @top <= at.row < @bottom and @left <= at.column < @right
}

pub fn Bounds.intersection(self, other: Bounds) -> Bounds {
  Bounds {
    top: max(@top, other.top),
    left: max(@left, other.left),
    bottom: min(@bottom, other.bottom),
    right: min(@right, other.right),
  }
}

// Returns the smallest rectangle that holds both.
pub fn Bounds.hull(self, other: Bounds) -> Bounds {
  Bounds {
    top: min(@top, other.top),
    left: min(@left, other.left),
    bottom: max(@bottom, other.bottom),
    right: max(@right, other.right),
  }
}

pub fn Bounds.overlaps(self, other: Bounds) -> Bool {
  claim result == any at: Position { @has(at) and other.has(at) }

  shared = @intersection(other)
  spec corner = Position { row: shared.top, column: shared.left }
  prove shared.is_empty() or (@has(corner) and other.has(corner))
  not shared.is_empty()
}

test "rectangles that only share an edge don't overlap" {
  square = Bounds { top: 0, left: 0, bottom: 2, right: 2 }
  expect square.overlaps(square.moved(Position { row: 1, column: 1 }))
  expect not square.overlaps(square.moved(Position { row: 2, column: 0 }))
  expect not square.overlaps(square.moved(Position { row: 0, column: 2 }))
}
