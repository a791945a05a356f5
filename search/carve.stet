// Cuts blocks into parts, each of which is at most one table, with no text stuck to it.

import ../core/bounds { Bounds, Orientation }
import ../core/layout { Layout }
import ./blocks { find_blocks }
import ./captions { footnote_cuts, side_note_cuts, title_cuts }
import ./sheet { Sheet, turned }

// A cut that runs `down` falls between rows, and one that runs `across` between columns.
table Cut    | runs: Orientation {
  titles     | :down
  footnotes  | :down
  side_notes | :across
}

const stages: List<Cut> = [:titles, :footnotes, :side_notes]

// Returns rectangles that together hold every cell that isn't pinned.
pub fn find_parts(sheet: Sheet, pinned: Layout) -> List<Bounds> {
  var parts = find_blocks(sheet, sheet.bounds(), pinned)
  for cut in stages {
    parts = parts.flat_map(part => {
      starts = cut.starts(sheet, part)
      if starts.is_empty() { return List.filled(1, part) }

      // A strip may fall apart, as two tables do that were only held together by their title.
      strips(part, cut.runs, starts).flat_map(strip => find_blocks(sheet, strip, pinned))
    })
  }

  parts
}

// Returns the lines of `part` before which to cut, in order.
fn Cut.starts(self, sheet: Sheet, part: Bounds) -> List<Int> {
  match self {
    :titles => title_cuts(sheet, part)
    :footnotes => footnote_cuts(sheet, part)
    :side_notes => side_note_cuts(sheet, part)
  }
}

// Cuts `bounds` before each of the lines in `starts`.
pub fn strips(bounds: Bounds, runs: Orientation, starts: [Int]) -> List<Bounds> {
  var rest = turned(bounds, runs), found = List<Bounds>()
  for start in starts {
    found.push(turned(Bounds { ..rest, bottom: start }, runs))
    rest.top = start
  }

  found.push(turned(rest, runs))
  found
}
