// Runs the stages of the search, from a grid to its reading.

import ../core/bounds { Position }
import ../core/cell { Cell }
import ../core/join { join }
import ../core/layout { Layout, Region }
import ../core/pin { Pin, are_apart }
import ../core/reading { Reading, read_layout }
import ./alternatives { Choice }
import ./carve { find_parts }
import ./gaps { bridge_gaps }
import ./repeats { Repeats }
import ./score { Candidate, best_candidate, candidates }
import ./sheet { Sheet }
import ./spacers { find_spacers }
import ./years { confirmed_titles, possible_titles }

pub fn search(grid: [List<Cell>], pins: [Pin]) -> Reading {
  proved require are_apart(pins)
  claim every at: Position { result.accounts_for(grid, at) }
  claim every pin in pins { result.honors(pin) }

  var sheet = Sheet.new(grid)
  pinned = place_pins(sheet, pins, Repeats.new([]))

  // Only the tables can show which years are titles, so each that may be one is tried as one.
  var years = possible_titles(sheet, pinned)
  sheet = sheet.with_titles(years)
  var parts = stacked_parts(sheet, pinned)

  // Only the parts can show which blank columns are spacers, so they're found again if any is.
  spacers = find_spacers(sheet, parts.map(part => part.region.bounds), pinned)
  if not spacers.is_empty() {
    sheet = Sheet.new(grid).with_spacers(spacers)
    years = possible_titles(sheet, pinned)
    sheet = sheet.with_titles(years)
    parts = stacked_parts(sheet, pinned)
  }

  var draft = lay_out(sheet, parts, pins, pinned)
  titles = confirmed_titles(draft.sheet, years, draft.layout, draft.scraps)
  if titles != years {
    sheet = Sheet.new(grid).with_spacers(spacers).with_titles(titles)
    parts = stacked_parts(sheet, pinned)
    draft = lay_out(sheet, parts, pins, pinned)
  }

  Draft { layout, scraps, .. } = draft
  choice = Choice { sheet: draft.sheet, pinned, layout, tables: join(layout.regions), scraps }
  read_layout(grid, layout, choice.alternatives())
}

// The regions that were found in a sheet, and the parts of it that were left over.
data Draft { sheet: Sheet, layout: Layout, scraps: List<Candidate> }

fn lay_out(take sheet: Sheet, stacked: [Candidate], pins: [Pin], pinned: Layout) -> Draft {
  proved require are_apart(pins)
  claim starts_with_pins(result.layout, pins)

  // Each region is read by itself first, to learn which headings repeat.
  parts = bridge_gaps(sheet, stacked, pinned, :across)
  tables = parts.filter(part => part.is_table()).map(part => part.region)
  repeats = Repeats.new(pinned.regions + tables)

  var layout = place_pins(sheet, pins, repeats)
  for table in tables {
    // The pins went in first, and nothing is ever taken out.
    invariant starts_with_pins(layout, pins)

    _ = layout.offer(repeats.credit(candidates(sheet, table.bounds))[0].region)
  }

  Draft { sheet, layout, scraps: parts.filter(part => not part.is_table()) }
}

// Returns the parts that aren't pinned, carried over blank rows but not yet over blank columns.
fn stacked_parts(sheet: Sheet, pinned: Layout) -> List<Candidate> {
  parts = find_parts(sheet, pinned).map(part => best_candidate(sheet, part))
  bridge_gaps(sheet, parts, pinned, :down)
}

spec fn starts_with_pins(layout: Layout, pins: [Pin]) -> Bool {
  pins.size <= layout.regions.size and every at, pin in pins { layout.regions[at].follows(pin) }
}

fn place_pins(sheet: Sheet, pins: [Pin], repeats: Repeats) -> Layout {
  proved require are_apart(pins)
  claim starts_with_pins(result, pins)

  var layout = Layout.new(sheet.bounds().bottom)
  for done, pin in pins {
    invariant layout.regions.size == done
    invariant starts_with_pins(layout, pins[..done])

    readings = repeats.credit(candidates(sheet, pin.bounds, pin.orientation, pin.heading_depth))
    layout.add(pinned_region(pin, readings[0].region))
  }

  layout
}

// Whatever the pin says is taken from the pin itself, so that no slip in scoring can change it.
fn pinned_region(pin: Pin, guess: Region) -> Region {
  Region {
    ..guess,
    bounds: pin.bounds,
    orientation: pin.orientation else guess.orientation,
    heading_depth: pin.heading_depth else guess.heading_depth,
    may_join: pin.may_join,
  }
}
