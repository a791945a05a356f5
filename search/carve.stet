// Cuts blocks into parts, each of which is at most one table, with no text stuck to it.

import ../core/bounds { Bounds, Orientation }
import ../core/layout { Layout }
import ./blocks { find_blocks }
import ./footnotes { footnote_cuts }
import ./page_titles { without_page_titles }
import ./restarts { EarlierHeadings, cycle_cuts, new_heading_cuts, repeat_cuts, step_cuts }
import ./sheet { Sheet, strips }
import ./side_notes { side_note_cuts }
import ./titles { title_cuts }

// A cut that runs `down` falls between rows, and one that runs `across` between columns.
table Cut          | runs: Orientation {
  titles           | :down
  footnotes        | :down
  side_notes       | :across
  earlier_headings | :down
  repeated_rows    | :down
  repeated_columns | :across
  cycles           | :across
  steps            | :across
  new_headings     | :down
}

// Captions go first to uncover a block's heading, and again for the tables that were cut from it.
// The last line of a heading can read like a footnote, so an earlier heading is looked for before
// those.
const page_stages: List<Cut> = [
  :titles,
  :earlier_headings,
  :footnotes,
  :steps,
  :repeated_rows,
  :repeated_columns,
  :new_headings,
  :titles,
]

// By now each page starts with its heading, and the title of the next is off its end.
const last_stages: List<Cut> = [:footnotes, :side_notes, :cycles]

// Returns rectangles that together hold every cell that isn't pinned or in the title of a page.
pub fn find_parts(sheet: Sheet, pinned: Layout) -> List<Bounds> {
  var earlier = EarlierHeadings.new()
  blocks = find_blocks(sheet, sheet.bounds(), pinned)
  pages = cut_up(sheet, blocks, page_stages, pinned, edit earlier)
  cut_up(sheet, without_page_titles(sheet, pages, pinned), last_stages, pinned, edit earlier)
}

fn cut_up(
  sheet: Sheet,
  take blocks: List<Bounds>,
  stages: [Cut],
  pinned: Layout,
  edit earlier: EarlierHeadings,
) -> List<Bounds> {
  var parts = blocks
  for cut in stages {
    if cut is :earlier_headings { parts.sort_by(part => part.top) }
    parts = parts.flat_map(part => {
      starts = cut.starts(sheet, part, edit earlier)
      if starts.is_empty() { return List.filled(1, part) }

      // A strip may fall apart, as two tables do that were only held together by their title.
      strips(part, cut.runs, starts).flat_map(strip => find_blocks(sheet, strip, pinned))
    })
  }

  parts
}

// Returns the lines of `part` before which to cut, in order.
fn Cut.starts(self, sheet: Sheet, part: Bounds, edit earlier: EarlierHeadings) -> List<Int> {
  match self {
    :titles => title_cuts(sheet, part)
    :footnotes => footnote_cuts(sheet, part, is_headed: not earlier.has_heading_of(part))
    :side_notes => side_note_cuts(sheet, part)
    :repeated_rows if earlier.has_heading_of(part) => []
    :repeated_rows | :repeated_columns => repeat_cuts(sheet, part, @runs)
    :earlier_headings => earlier.cuts(sheet, part)
    :cycles => cycle_cuts(sheet, part)
    :steps => step_cuts(sheet, part)
    :new_headings => new_heading_cuts(sheet, part, earlier)
  }
}
