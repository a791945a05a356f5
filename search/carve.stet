// Cuts blocks into parts, each of which is at most one table, with no text stuck to it.

import ../core/bounds { Bounds, Orientation }
import ../core/layout { Layout }
import ./blocks { find_blocks }
import ./footnotes { footnote_cuts }
import ./page_titles { without_page_titles }
import ./restarts { EarlierHeadings, cycle_cuts, new_heading_cuts, repeat_cuts, step_cuts }
import ./sheet { Sheet, strips }
import ./side_notes { side_note_cuts }
import ./titles { title_cuts }

// A cut that runs `down` falls between rows, and one that runs `across` between columns.
table Cut          | runs: Orientation {
  titles           | :down
  footnotes        | :down
  side_notes       | :across
  repeated_rows    | :down
  repeated_columns | :across
  cycles           | :across
  steps            | :across
  new_headings     | :down
}

// Titles come again at the end, for the tables that were cut from a block.
const page_stages: List<Cut> = [
  :footnotes,
  :steps,
  :repeated_rows,
  :repeated_columns,
  :new_headings,
  :titles,
]

// By now each page starts with its heading, and the title of the next is off its end.
const last_stages: List<Cut> = [:footnotes, :side_notes, :cycles]

// Returns rectangles that together hold every cell that isn't pinned or in the title of a page.
pub fn find_parts(sheet: Sheet, pinned: Layout) -> List<Bounds> {
  // Titles go first, to uncover each block's heading. The last line of a heading can read like a
  // footnote, so earlier headings are looked for before those.
  blocks = find_blocks(sheet, sheet.bounds(), pinned)
  untitled = cut_up(sheet, blocks, [:titles], pinned, EarlierHeadings.new())
  (parts, earlier) = follow_headings(sheet, untitled, pinned)
  pages = cut_up(sheet, parts, page_stages, pinned, earlier)
  cut_up(sheet, without_page_titles(sheet, pages, pinned), last_stages, pinned, earlier)
}

// Goes down the sheet and cuts each block where it repeats a heading from further up. Returns the
// parts, and the headings that were seen.
fn follow_headings(
  sheet: Sheet,
  take blocks: List<Bounds>,
  pinned: Layout,
) -> (List<Bounds>, EarlierHeadings) {
  var parts = List<Bounds>(), earlier = EarlierHeadings.new()
  blocks.sort_by(block => block.top)
  for block in blocks {
    starts = earlier.repeats_in(sheet, block)
    earlier.note(sheet, block, has_repeats: not starts.is_empty())
    parts.append(cut_before(sheet, block, :down, starts, pinned))
  }

  (parts, earlier)
}

fn cut_up(
  sheet: Sheet,
  take blocks: List<Bounds>,
  stages: [Cut],
  pinned: Layout,
  earlier: EarlierHeadings,
) -> List<Bounds> {
  var parts = blocks
  for cut in stages {
    parts = parts.flat_map(
      part => cut_before(sheet, part, cut.runs, cut.starts(sheet, part, earlier), pinned)
    )
  }

  parts
}

fn cut_before(
  sheet: Sheet,
  part: Bounds,
  runs: Orientation,
  starts: [Int],
  pinned: Layout,
) -> List<Bounds> {
  if starts.is_empty() { return [part] }

  // A strip may fall apart, as two tables do that were only held together by their title.
  strips(part, runs, starts).flat_map(strip => find_blocks(sheet, strip, pinned))
}

// Returns the lines of `part` before which to cut, in order.
fn Cut.starts(self, sheet: Sheet, part: Bounds, earlier: EarlierHeadings) -> List<Int> {
  match self {
    :titles => title_cuts(sheet, part)
    :footnotes => footnote_cuts(sheet, part, is_headed: not earlier.has_heading_of(part))
    :side_notes => side_note_cuts(sheet, part)
    :repeated_rows if earlier.has_heading_of(part) => []
    :repeated_rows | :repeated_columns => repeat_cuts(sheet, part, @runs)
    :cycles => cycle_cuts(sheet, part)
    :steps => step_cuts(sheet, part)
    :new_headings => new_heading_cuts(sheet, part, earlier)
  }
}
