// Looks for readings that score nearly as well as the chosen one, or better.

import ../core/bounds { Bounds, Orientation }
import ../core/layout { Layout, Region }
import ../core/pin { Pin }
import ../core/reading { Alternative, Difference }
import ../core/table { Table }
import ./blocks { merged }
import ./captions { is_caption }
import ./changes { type_changes }
import ./distances { widest_gap }
import ./headings { has_year_heading, without_names }
import ./restarts { possible_headings }
import ./score { Candidate, best_candidate, candidates, mean_score, passing_score }
import ./sheet { Sheet, strips, turned }

// How many points a reading may trail by, and still be close.
const close_margin = 8

// What the search chose. `scraps` are the parts that it left over.
pub data Choice {
  sheet: read Sheet,
  pinned: read Layout,
  layout: read Layout,
  tables: [Table],
  scraps: [Candidate],
}

// Returns the alternatives, closest first. A table with a pinned piece has none.
pub fn Choice.alternatives(self) -> List<Alternative> {
  var found = List<Alternative>()
  for table in 0..@tables.size {
    if @is_pinned(@tables[table]) { continue }
    pieces = regions_of(@tables[table])
    always = @always_offered(table, pieces)
    var scored = @offered_if_close(table, pieces)
    scored.retain(each => not always.any(other => other.pins == each.pins))
    found.append(always + scored)
  }

  for way in Orientation.all { found.append(@merges(way)) }
  found.extend(@scraps.filter_map(scrap => @near_miss(scrap)))
  found.retain(alternative => alternative.shortfall <= close_margin)
  found.sorted_by(alternative => alternative.shortfall)
}

// Returns the readings of a table that no score can rule out. Each counts as close, however far it
// trails.
fn Choice.always_offered(self, table: Size, pieces: [Region]) -> List<Alternative> {
  readings = [
    @year_as_record(table, pieces),
    @split_at_changes(table, pieces),
    pieces_apart(table, pieces),
  ]
  readings.filter_map(reading => {
    other = try reading
    Alternative { ..other, shortfall: min(other.shortfall, close_margin) }
  })
}

// A heading with one year may be a record.
fn Choice.year_as_record(self, table: Size, pieces: [Region]) -> Alternative? {
  first = try pieces.first()
  if first.orientation is :across or first.heading_depth != 1 { return none }
  if not has_year_heading(@sheet.lines(first.bounds, :down)) { return none }
  regions = pieces.map(piece => candidates(@sheet, piece.bounds, :down, 0)[0].region)
  @replacing([table], regions, :heading)
}

// A list whose field changes type may be two tables that touch.
fn Choice.split_at_changes(self, table: Size, pieces: [Region]) -> Alternative? {
  if @tables[table].orientation is :across { return none }
  parts = pieces.flat_map(piece => {
    rows = without_names(@sheet.lines(piece.bounds, :down))
    if type_changes(rows).is_empty() { return List.filled(1, piece) }
    @tables_in(strips(piece.bounds, :down, possible_headings(@sheet, piece.bounds)))
  })

  if parts.size <= pieces.size { return none }
  @replacing([table], parts, :split)
}

// A new page may be next year's table. That scores just the same, so it's put as far off as close
// can be.
fn pieces_apart(table: Size, pieces: [Region]) -> Alternative? {
  if pieces.size == 1 { return none }
  Alternative {
    difference: :split,
    replaces: [table],
    pins: pieces.map(pin_for),
    shortfall: close_margin,
  }
}

// Returns the readings of a table that stand or fall by their scores. One in several pieces has
// none.
fn Choice.offered_if_close(self, table: Size, pieces: [Region]) -> List<Alternative> {
  [chosen] = pieces else return []
  @rereadings(table, chosen)
    + @other_edges(table, chosen)
    + Orientation.all.filter_map(way => @split(table, chosen.bounds, way))
}

fn regions_of(table: Table) -> List<Region> {
  table.pieces.map(piece => Region {
    bounds: piece.bounds,
    orientation: table.orientation,
    heading_depth: piece.heading_lines.size,
    score: piece.score,
  })
}

fn Choice.is_pinned(self, table: Table) -> Bool {
  table.pieces.any(piece => @pinned.obstacle(piece.bounds) is not none)
}

// The same bounds, with another orientation or heading.
fn Choice.rereadings(self, table: Size, chosen: Region) -> List<Alternative> {
  var found = List<Alternative>()
  for other in candidates(@sheet, chosen.bounds) {
    region = other.region
    difference: Difference = if region.orientation == chosen.orientation {
      :heading
    } else {
      :orientation
    }

    is_new = match difference {
      :heading => region.heading_depth != chosen.heading_depth
      else => not found.any(earlier => earlier.difference is :orientation)
    }

    if is_new and other.is_table() { found.push(@replacing([table], [region], difference)) }
  }

  found
}

// A title that isn't at the left edge may name a group of fields, and a last row with a lone word
// may be a footer.
fn Choice.other_edges(self, table: Size, chosen: Region) -> List<Alternative> {
  bounds = chosen.bounds
  var found = List<Candidate>()
  above = Bounds { ..bounds, top: bounds.top - 1, bottom: bounds.top }
  is_indented = @sheet.lines(above, :down).any(row => row.marks[0].at > bounds.left)
  if is_indented and chosen.orientation is :down and @layout.obstacle(above) is none {
    found.append(candidates(@sheet, bounds.hull(above), :down, chosen.heading_depth + 1))
  }

  last_row = Bounds { ..bounds, top: bounds.bottom - 1 }
  if bounds.width() > 1 and @sheet.lines(last_row, :down).any(is_caption) {
    shorter = Bounds { ..bounds, bottom: last_row.top }
    found.append(candidates(@sheet, shorter, chosen.orientation, chosen.heading_depth))
  }

  found.retain(other => other.is_table())
  found.map(other => @replacing([table], [other.region], :edges))
}

// Cuts a table at its blank lines, or if it has none, at the rows that might be headings.
fn Choice.split(self, table: Size, bounds: Bounds, way: Orientation) -> Alternative? {
  lines = @sheet.lines(bounds, way)
  var starts = List<Int>()
  for at in 1..lines.size {
    if lines[at].at > lines[at - 1].at + 1 { starts.extend([lines[at - 1].at + 1, lines[at].at]) }
  }

  if starts.is_empty() and way is :down { starts = possible_headings(@sheet, bounds) }
  if starts.is_empty() { return none }

  parts = @tables_in(strips(bounds, way, starts))
  if parts.is_empty() { return none }
  @replacing([table], parts, if parts.size > 1 { :split } else { :edges })
}

fn Choice.tables_in(self, areas: [Bounds]) -> List<Region> {
  filled = areas.filter(area => @sheet.cell_count(area) > 0)
  parts = filled.map(area => best_candidate(@sheet, area)).filter(part => part.is_table())
  parts.map(part => part.region)
}

// Pairs each table with the next one that lines up with it.
fn Choice.merges(self, way: Orientation) -> List<Alternative> {
  var found = List<Alternative>(), latest = Map<(Int, Int), Size>()
  for table in 0..@tables.size {
    [only] = @tables[table].pieces else continue
    if @is_pinned(@tables[table]) { continue }
    frame = turned(only.bounds, way)
    span = (frame.left, frame.right)
    if latest.get(span) is some(earlier) and @merge(earlier, table, way) is some(merged) {
      found.push(merged)
    }

    latest[span] = table
  }

  found
}

fn Choice.merge(self, first: Size, second: Size, way: Orientation) -> Alternative? {
  (one, other) = (@tables[first], @tables[second])
  ([above], [below]) = (one.pieces[..], other.pieces[..]) else return none
  if one.orientation != other.orientation { return none }
  (upper, lower) = (turned(above.bounds, way), turned(below.bounds, way))
  gap = Bounds { ..upper, top: upper.bottom, bottom: lower.top }
  if gap.height() > widest_gap or @layout.obstacle(turned(gap, way)) is not none { return none }

  whole = best_candidate(@sheet, turned(upper.hull(lower), way))
  if whole.is_table() { @replacing([first, second], [whole.region], :merged) } else { none }
}

// Fewer cells than this aren't worth asking anyone about.
const fewest_cells = 3

// Leftovers that were nearly a table. If they only lacked size, they're as far off as close can be.
fn Choice.near_miss(self, scrap: Candidate) -> Alternative? {
  region = scrap.region
  if @pinned.obstacle(region.bounds) is not none { return none }
  if scrap.form is :not_tabular { return @column_of_notes(region.bounds) }
  if @sheet.cell_count(region.bounds) < fewest_cells { return none }
  if @sheet.lines(region.bounds, :down) is [row] and is_caption(row) { return none }
  missing = passing_score - region.score
  shortfall = if scrap.form is :short | :too_small { max(missing, close_margin) } else { missing }
  Alternative { difference: :extra_table, replaces: [], pins: [pin_for(region)], shortfall }
}

// Fewer notes than this, in one column, aren't offered as a table.
const fewest_notes = 5

// No score can tell notes from a list that reads like them, as phone numbers in brackets do.
fn Choice.column_of_notes(self, bounds: Bounds) -> Alternative? {
  if bounds.width() > 1 or @sheet.cell_count(bounds) < fewest_notes { return none }
  pin = pin_for(candidates(@sheet, bounds, :down)[0].region)
  Alternative { difference: :extra_table, replaces: [], pins: [pin], shortfall: close_margin }
}

fn Choice.replacing(self, tables: [Int], regions: [Region], difference: Difference) -> Alternative {
  chosen = tables.flat_map(table => regions_of(@tables[table]))
  shortfall = mean_score(@sheet, chosen) - mean_score(@sheet, regions)
  Alternative { difference, replaces: tables, pins: regions.map(pin_for), shortfall }
}

fn pin_for(region: Region) -> Pin {
  Pin {
    bounds: region.bounds,
    orientation: region.orientation,
    heading_depth: region.heading_depth,
    is_local: true,
  }
}
