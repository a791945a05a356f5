// A piece that isn't yet part of a table, with all that decides which others it joins.

import ./bounds { Orientation, Position }
import ./cell { Cell }
import ./label { Label, label_of }
import ./layout { Region, regions_at }
import ./piece { Piece, cells_of, piece_of, value_in }
import ./pin { Pin }

pub data Fragment { piece: Piece, heading: Heading, may_join: Bool }

pub data Heading { orientation: Orientation, labels: List<List<Label>> }

pub fn fragments_of(grid: [List<Cell>], regions: [Region]) -> List<Fragment> {
  claim result.size == regions.size
  claim every at, fragment in result {
    fragment.is_read_from(grid) and fragment.stands_for(regions[at])
  }

  claim every at: Position { fragments_at(result, at) == regions_at(regions, at) }

  regions.map(region => Fragment.new(grid, region))
}

fn Fragment.new(grid: [List<Cell>], region: Region) -> Fragment {
  claim result.is_read_from(grid) and result.stands_for(region)

  piece = piece_of(grid, region)
  cells = cells_of(grid, region.orientation, piece.heading_lines, piece.fields)
  labels = cells.map(line => line.map(cell => label_of(cell)))
  Fragment {
    piece,
    heading: Heading { orientation: region.orientation, labels },
    may_join: region.may_join,
  }
}

pub fn Fragment.is_joinable(self) -> Bool { @may_join and not @heading.labels.is_empty() }

// Its labels are what its heading says in the grid, with one for each field in each line.
pub spec fn Fragment.is_read_from(self, grid: [List<Cell>]) -> Bool {
  (orientation, labels) = (@heading.orientation, @heading.labels)
  @piece.is_listed_from(grid, orientation)
    and labels.size == @piece.heading_lines.size
    and every depth, line in @piece.heading_lines {
      labels[depth].size == @piece.fields.size and every at, field in @piece.fields {
        labels[depth][at] == label_of(value_in(grid, orientation, line, field))
      }
    }
}

spec fn Fragment.stands_for(self, region: Region) -> Bool {
  @piece.bounds == region.bounds
    and @may_join == region.may_join
    and every pin: Pin { not region.follows(pin) or @honors(pin) }
}

pub spec fn Fragment.honors(self, pin: Pin) -> Bool {
  @piece.honors(pin)
    and @may_join == pin.may_join
    and (pin.orientation is none or pin.orientation == @heading.orientation)
}

pub spec fn fragments_at(fragments: [Fragment], at: Position) -> Int {
  fragments.count(fragment => fragment.piece.bounds.has(at))
}
