// Looks for readings that score nearly as well as the chosen one, or better.

import ../core/layout { Layout, Region }
import ../core/pin { Pin }
import ../core/reading { Alternative, Difference }
import ./captions { is_caption }
import ./score { Candidate, candidates, mean_score, passing_score }
import ./sheet { Sheet }

// How many points a reading may trail by, and still be close.
const close_margin = 8

// What the search chose. `tables` lists each table's pieces, and `scraps` the parts it left over.
pub data Choice {
  sheet: read Sheet,
  pinned: read Layout,
  layout: read Layout,
  tables: [List<Region>],
  scraps: [Candidate],
}

// Returns the alternatives, closest first. A table with a pinned piece has none.
pub fn Choice.alternatives(self) -> List<Alternative> {
  var found = List<Alternative>()
  for table, pieces in @tables {
    if @is_pinned(table) { continue }
    found.append(@rereadings(table))
    if pieces.size > 1 {
      // No score can tell a new page from next year's table, so this is always offered.
      pins = pieces.map(pin_for)
      found.push(Alternative {
        difference: :split,
        replaces: [table],
        pins,
        shortfall: close_margin,
      })
    }
  }

  found.extend(@scraps.filter_map(scrap => @near_miss(scrap)))
  found.retain(alternative => alternative.shortfall <= close_margin)
  found.sorted_by(alternative => alternative.shortfall)
}

fn Choice.is_pinned(self, table: Size) -> Bool {
  @tables[table].any(piece => @pinned.obstacle(piece.bounds) is not none)
}

// The same bounds, with another orientation or heading. A joined table's repeated heading has
// already settled both.
fn Choice.rereadings(self, table: Size) -> List<Alternative> {
  [chosen] = @tables[table] else return []
  var found = List<Alternative>()
  for other in candidates(@sheet, chosen.bounds) {
    region = other.region
    difference: Difference = if region.orientation == chosen.orientation {
      :heading
    } else {
      :orientation
    }

    is_new = match difference {
      :heading => region.heading_depth != chosen.heading_depth
      else => not found.any(earlier => earlier.difference is :orientation)
    }

    if is_new and other.is_table() { found.push(@replacing([table], [region], difference)) }
  }

  found
}

// Fewer cells than this aren't worth asking anyone about.
const fewest_cells = 3

// Leftovers that were nearly a table. If they only lacked size, they're as far off as close can be.
fn Choice.near_miss(self, scrap: Candidate) -> Alternative? {
  region = scrap.region
  if scrap.form is :not_tabular or @sheet.cell_count(region.bounds) < fewest_cells { return none }
  if @sheet.lines(region.bounds, :down) is [row] and is_caption(row) { return none }
  missing = passing_score - region.score
  shortfall = if scrap.form is :too_small { max(missing, close_margin) } else { missing }
  Alternative { difference: :extra_table, replaces: [], pins: [pin_for(region)], shortfall }
}

fn Choice.replacing(self, tables: [Int], regions: [Region], difference: Difference) -> Alternative {
  chosen = tables.flat_map(table => @tables[table])
  shortfall = mean_score(@sheet, chosen) - mean_score(@sheet, regions)
  Alternative { difference, replaces: tables, pins: regions.map(pin_for), shortfall }
}

fn pin_for(region: Region) -> Pin {
  Pin {
    bounds: region.bounds,
    orientation: region.orientation,
    heading_depth: region.heading_depth,
  }
}
