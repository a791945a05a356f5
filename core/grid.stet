// A grid is a list of rows, which may differ in length. All that lies outside it is empty.

import ./bounds { Position }
import ./cell { Cell }

pub spec fn has_value(grid: [List<Cell>], at: Position) -> Bool {
  0 <= at.row < grid.size
    and 0 <= at.column < grid[at.row].size
    and not grid[at.row][at.column].is_empty()
}

pub spec fn value_at(grid: [List<Cell>], row: Int, column: Int) -> Cell {
  is_inside = 0 <= row < grid.size and 0 <= column < grid[row].size
  if is_inside and not grid[row][column].is_empty() { grid[row][column] } else { :empty }
}

fn is_filled(grid: [List<Cell>], row: Int, column: Int) -> Bool {
  0 <= row < grid.size and 0 <= column < grid[row].size and not grid[row][column].is_empty()
}

pub fn cell_at(grid: [List<Cell>], row: Int, column: Int) -> Cell {
  if is_filled(grid, row, column) { grid[row][column] } else { :empty }
}

pub spec fn is_blank(grid: [List<Cell>]) -> Bool {
  every row: Size, column: Size { value_at(grid, row, column) is :empty }
}

spec fn fits_in_grid(at: Position) -> Bool {
  Size.of(at.row) is not none and Size.of(at.column) is not none
}

// `padded` has the cells of `grid`, moved by `offset`, and nothing else but empty ones.
pub spec fn is_padded(padded: [List<Cell>], grid: [List<Cell>], offset: Position) -> Bool {
  fits_in_grid(offset) and every row: Int, column: Int {
    identical(
      value_at(padded, row, column),
      value_at(grid, row - offset.row, column - offset.column),
    )
  }
}

// Nothing lies above `corner`, or to its left.
pub spec fn starts_by(grid: [List<Cell>], corner: Position) -> Bool {
  fits_in_grid(corner) and every row in 0..grid.size {
    every column in 0..grid[row].size {
      grid[row][column].is_empty() or (corner.row <= row and corner.column <= column)
    }
  }
}

pub spec fn is_origin(grid: [List<Cell>], corner: Position) -> Bool {
  starts_by(grid, corner)
    and (any column: Size { value_at(grid, corner.row, column) is not :empty })
    and (any row: Size { value_at(grid, row, corner.column) is not :empty })
}

// The grid ends where its values do, and its empty cells are all `:empty`.
pub spec fn is_tight(grid: [List<Cell>]) -> Bool {
  (grid.size == 0 or grid[grid.size - 1].size > 0) and every cells in grid {
    (cells.size == 0 or not cells[cells.size - 1].is_empty())
      and every cell in cells { cell is :empty or not cell.is_empty() }
  }
}

// Returns the first row and the first column that hold anything, or none if the grid is empty.
pub fn origin(grid: [List<Cell>]) -> Position? {
  claim starts_by(grid, result else Position { row: 0, column: 0 })
  claim if result is some(corner) { is_origin(grid, corner) } else { is_blank(grid) }

  var corner: Position? = none
  for row, cells in grid {
    invariant if corner is some(found) {
      found.row < row
        and starts_by(grid[..row], found)
        and (any column: Size { value_at(grid, found.row, column) is not :empty })
        and (any earlier: Size { value_at(grid, earlier, found.column) is not :empty })
    } else {
      every earlier in 0..row { grid[earlier].all(cell => cell.is_empty()) }
    }

    column = cells.find_where(cell => not cell.is_empty()) else continue
    so_far = corner else Position { row, column }
    corner = Position { row: so_far.row, column: min(so_far.column, column) }
  }

  corner
}

// Returns the grid from `corner` on, with no empty cells at the end of a row and no empty rows at
// the end. Grids that differ only in their margins are identical once cropped at their origins.
pub fn cropped(grid: [List<Cell>], corner: Position) -> List<List<Cell>> {
  proved require starts_by(grid, corner)
  claim is_tight(result)
  claim is_padded(grid, result, corner)
  claim every row: Size, column: Size {
    identical(
      value_at(result, row, column),
      value_at(grid, corner.row + row, corner.column + column),
    )
  }

  claim every at: Position {
    if at.is_in_sheet() { has_value(result, at.before(corner)) == has_value(grid, at) }
  }

  last = grid.find_last_where(cells => used_width(cells) > 0) else return []
  List.filled_by(last + 1 - corner.row, row => cropped_row(grid, corner.row + row, corner.column))
}

fn cropped_row(grid: [List<Cell>], row: Int, left: Int) -> List<Cell> {
  width = max(used_width(grid[row]) - left, 0)
  List.filled_by(width, column => cell_at(grid, row, left + column))
}

fn used_width(cells: [Cell]) -> Size {
  claim result <= cells.size and (result == 0 or not cells[result - 1].is_empty())
  claim every column in result..cells.size { cells[column].is_empty() }

  last = cells.find_last_where(cell => not cell.is_empty()) else return 0
  last + 1
}

test "cropping drops the margins and keeps the gaps" {
  one = Cell.number(1.0)
  grid: List<List<Cell>> = [[], [:empty, :text(" "), one, :empty], [:empty], [:empty, one], []]
  corner = try origin(grid)
  expect corner == Position { row: 1, column: 1 }
  expect cropped(grid, corner) == [[:empty, one], [], [one]]
}

expect origin([[], [:empty, :text("")]]) is none
