// Gathers the parts that follow one another over gaps, and makes one table of each such chain.
// rows.stet and columns.stet decide which parts do.
//
// A sweep goes down the sheet or across it. Its frames are `turned`, so that "below" is always the
// way that it's going.

import ../../core/bounds { Bounds, Orientation }
import ../../core/layout { Layout }
import ../line { Line }
import ../score { Candidate, best_candidate }
import ../sheet { Sheet, turned }

// `frame` is the turned bounds of its parts, and `lead` is how the first one reads. In a sweep down
// the sheet, both stop short of any last rows that may name the next section.
pub data Chain {
  way: Orientation,
  frame: Bounds,
  lead: Candidate,
  has_deep_heading: Bool = false,
  parts: List<Candidate>,
} where parts.size > 0

pub fn Chain.add(edit self, part: Candidate) {
  @frame = @frame.hull(turned(part.region.bounds, @way))
  @parts.push(part)
}

// Returns the lines `top..bottom` of the sheet, over the chain's width.
pub fn Chain.lines(self, sheet: Sheet, top: Int, bottom: Int) -> List<Line> {
  from sheet

  sheet.lines(turned(Bounds { ..@frame, top, bottom }, @way), @way)
}

// Whether its records could run the way that the sweep goes.
pub fn Chain.runs_this_way(self) -> Bool {
  @parts.size > 1 or @lead.could_run(@way) or @parts[0].could_run(@way)
}

fn Chain.bounds(self) -> Bounds {
  var bounds = @parts[0].region.bounds
  for part in @parts { bounds = bounds.hull(part.region.bounds) }
  bounds
}

fn Chain.precedence(self) -> Int {
  if @parts.size > 1 { 1 } else if @parts[0].is_table() { 0 } else { 2 }
}

// The chains so far, and which of them is open to the next part in each field.
pub type Sweep { pub chains: List<Chain> = [], open: Map<Int, Size> = Map() }

pub fn Sweep.new() -> Sweep { Sweep {} }

// Returns the one chain that a part may go on from. It's found by the part's last field, since a
// heading's corner may be blank.
pub fn Sweep.chain_over(self, frame: Bounds) -> Size? { @open.get(frame.right - 1) }

pub fn Sweep.start(edit self, take chain: Chain) -> Size {
  @chains.push(chain)
  @chains.size - 1
}

// Offers the next parts under a chain to it, and not to any that's further up.
pub fn Sweep.keep_open(edit self, id: Size) {
  for field in @chains[id].frame.left..@chains[id].frame.right { @open[field] = id }
}

// Returns the parts, with those of each chain made one if that's a table.
pub fn Sweep.joined_parts(take self, sheet: Sheet, pinned: Layout) -> List<Candidate> {
  var chains = take @chains
  chains.sort_by(chain => chain.precedence())

  // A chain's bounds may swallow scraps, such as a section's name, but not a pin or another table.
  var taken = copy pinned, kept = List<Candidate>()
  for chain in chains {
    if chain.parts.size > 1 {
      whole = best_candidate(sheet, chain.bounds())
      if whole.is_table() and taken.offer(whole.region) {
        kept.push(whole)
        continue
      }
    }

    for part in chain.parts {
      if taken.offer(part.region) { kept.push(part) }
    }
  }

  kept
}
