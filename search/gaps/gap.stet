// What lies on each side of a gap, whichever way the sweep goes.

import ../../core/bounds { Bounds }
import ../distances { sample_lines }
import ../headings { is_clear_heading }
import ../line { Line }
import ../sheet { Sheet }
import ./chain { Chain }

pub data Gap {
  sheet: read Sheet,
  // What's over the gap.
  chain: read Chain,
  // The chain's first line, unless that's blank.
  start: [Line],
  // The frame of the part under the gap.
  next: Bounds,
  // The first one or two lines of that part. A blank cell may have split them into several parts,
  // so they're read over the chain's width.
  opening: [Line],
} where opening.size > 0

pub fn Gap.first(self) -> Line { @opening[0] }

pub fn Gap.lines(self, top: Int, bottom: Int) -> List<Line> { @chain.lines(@sheet, top, bottom) }

pub fn Gap.last_lines_above(self) -> List<Line> {
  frame = @chain.frame
  @lines(max(frame.top, frame.bottom - sample_lines), frame.bottom)
}

// Returns a sample of the part under the gap, from its line `top` on.
pub fn Gap.lines_below(self, top: Int) -> List<Line> {
  @lines(top, min(top + sample_lines, @next.bottom))
}

// Whether the first of `lines` repeats the chain's heading, or plainly heads the second.
pub fn Gap.is_heading(self, lines: [Line]) -> Bool {
  require lines.size > 0

  @start.any(heading => lines[0].says_same(heading))
    or (lines is [first, second, ..] and is_clear_heading(first, second))
}
