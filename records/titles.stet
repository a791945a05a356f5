// Finds the leftovers that are each piece's titles.

import ../core/bounds { Bounds }
import ../core/cell { Cell }
import ../core/label { folded }
import ../core/reading { Leftover, Reading }
import ../core/table { Table }
import ../search/mark { cue_of }

const most_blank_rows = 2

pub type Titles = Frozen<List<Cell>>

// A reading's pieces, in order of their bottoms and then their lefts, and its leftovers.
pub type Page { pieces: List<Bounds>, leftovers: [Leftover] }

pub fn Page.new(reading: Reading) -> Page {
  pieces = reading.tables.flat_map(table => table.bounds())
  Page {
    pieces: pieces.sorted_by(piece => (piece.bottom, piece.left)),
    leftovers: reading.leftovers,
  }
}

// Returns the titles of each record's piece.
pub fn Page.titles_of(self, table: Table) -> List<Titles> {
  var all = List<Titles>(), titles = Frozen.of(List<Cell>())
  for piece in table.pieces {
    own = @stack_above(piece.bounds).filter(cell => not is_note(cell))
    if not own.is_empty() { titles = Frozen.of(own) }
    all.grow_by(piece.record_lines.size, titles)
  }

  all
}

// A table ends the search, so no leftover is in the stacks of two pieces.
fn Page.stack_above(self, piece: Bounds) -> List<Cell> {
  var stack = List<[Leftover]>(), row = piece.top - 1
  highest = @leftovers.first()?.at.row else return []
  while row >= highest and not @ends_table(row, piece) {
    line = @leftovers_in(row, piece)
    if not line.is_empty() {
      stack.push(line)
    } else if not stack.is_empty() or piece.top - row > most_blank_rows {
      break
    }

    row -= 1
  }

  stack.reversed().flat_map(line => line.map(leftover => leftover.cell))
}

// Whether `row` is the last of some piece that has one of the columns of `below`.
fn Page.ends_table(self, row: Int, below: Bounds) -> Bool {
  next = @pieces.partition_point(piece => (piece.bottom, piece.right) <= (row + 1, below.left))
  @pieces.get(next) is some(piece) and piece.bottom == row + 1 and piece.left < below.right
}

fn Page.leftovers_in(self, row: Int, below: Bounds) -> [Leftover] {
  start = @leftovers.partition_point(each => (each.at.row, each.at.column) < (row, below.left))
  end = @leftovers.partition_point(each => (each.at.row, each.at.column) < (row, below.right))
  @leftovers[start..end]
}

fn is_note(cell: Cell) -> Bool {
  :text(text) = cell else return false
  plain = folded(text)
  plain.starts_with("*") or cue_of(plain) is not none
}

expect is_note(:text(each("Page 2", "PAGE 1 of 3", "source: us", "Note:", " * Estimated")))
expect not is_note(:text(each("Page views", "Sources", "Notes: 2025", "(EUR)")))
