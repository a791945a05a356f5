import ../core/cell { Cell }
import ../core/layout { Region }
import ../tests/helpers/sheets { range, range_name }

// Each `x` of the drawing is a cell.
fn blocks_of(drawing: Str, pins: [Str] = []) -> Text {
  grid = drawing.words()
    .map(row => row.bytes.map(c => if c == 'x' { Cell.number(1.0) } else { Cell.empty }))
  var pinned = Layout.new(grid.size)
  for pin in pins {
    expect pinned.offer(Region {
      bounds: range(pin),
      orientation: :down,
      heading_depth: 0,
      score: 0,
    })
  }

  sheet = Sheet.new(grid)
  find_blocks(sheet, sheet.bounds(), pinned).map(range_name).sorted().join(" ")
}

test "blank lines separate blocks, and holes don't" {
  expect blocks_of("xxx.x x...x x.x.. ..... xx...") == "A1:C3 A5:B5 E1:E2"
}

test "blocks may meet at a corner" { expect blocks_of("xx.. xx.. ..xx ..xx") == "A1:B2 C3:D4" }

test "blocks are found when no blank line crosses the whole sheet" {
  expect blocks_of("xxx.x ....x x...x x.... x.xxx") == "A1:C1 A3:A5 C5:E5 E1:E3"
}

test "a block is only cut by a pin that's inside its bounds" {
  expect blocks_of("xxxx xxxx ..xx", ["A1:B2"]) == "C1:D3"
  expect blocks_of("xxx xxx xxx", ["B2"]) == "A1:C1 A2:A2 A3:C3 C2:C2"
}

type Coordinate = Int where 0 <= it < 8

// Merges the first two boxes that have the same cell, or cells that are next to each other.
fn merge_a_pair(edit boxes: List<Bounds>) -> Bool {
  for second in 0..boxes.size {
    for first in 0..second {
      steps = [(0, 0), (0, 1), (0, -1), (1, 0), (-1, 0)]
      if steps.any(
        ((row, column)) => boxes[first].moved(Position { row, column }).overlaps(boxes[second])
      ) {
        other = boxes.remove(second)
        boxes[first] = boxes[first].hull(other)
        return true
      }
    }
  }

  false
}

test "the sweep agrees with merging a pair at a time" (cells: List<(Coordinate, Coordinate)>) {
  var grid = List.filled(8, List.filled(8, Cell.empty))
  for (row, column) in cells { grid[row][column] = :number(1.0) }
  var boxes = cells.map(((top, left)) => Bounds { top, left, bottom: top + 1, right: left + 1 })
  while merge_a_pair(edit boxes) {}

  sheet = Sheet.new(grid)
  blocks = find_blocks(sheet, sheet.bounds(), Layout.new(8))
  expect blocks.map(range_name).sorted() == boxes.map(range_name).sorted()
}
