// Runs the stages of the search, from a grid to its reading.

import ../core/bounds { Bounds, Position }
import ../core/cell { Cell }
import ../core/layout { Layout, Region }
import ../core/pin { Pin, are_apart }
import ../core/reading { Reading, read_layout }
import ./absences { find_stand_ins }
import ./alternatives { Choice }
import ./carve { find_parts }
import ./gaps/columns { bridge_blank_columns }
import ./gaps/rows { bridge_blank_rows }
import ./repeats { Repeats }
import ./score { Candidate, best_candidate, candidates }
import ./sections { Section, corrected_sections, possible_sections, with_sections }
import ./sheet { Sheet }
import ./spacers { find_spacers }
import ./years { confirmed_titles, possible_titles }

pub fn search(grid: [List<Cell>], pins: [Pin]) -> Reading {
  proved require are_apart(pins)
  claim every at: Position { result.accounts_for(grid, at) }
  claim every pin in pins { result.honors(pin) }
  claim result.is_read_from(grid)
  claim result.joins_repeats(grid, pins)
  claim result.is_in_order()

  Draft { sheet, layout, scraps, .. } = final_draft(grid, pins)
  var reading = read_layout(grid, layout)
  pinned = pinned_areas(grid.size, pins)
  reading.alternatives =
    Choice { sheet, pinned, layout, tables: reading.tables, scraps }.alternatives()
  reading
}

// Any pin can sway how the cells around it are read, so the local ones are only added afterward.
fn final_draft(grid: [List<Cell>], pins: [Pin]) -> Draft {
  proved require are_apart(pins)
  claim starts_with_pins(result.layout, pins)

  if not pins.any(pin => pin.is_local) { return settled_draft(grid, pins) }
  var draft = settled_draft(grid, pins.filter(pin => not pin.is_local))
  draft.layout = place(draft.sheet, pins, draft.repeats, draft.layout.regions)
  draft
}

fn settled_draft(grid: [List<Cell>], pins: [Pin]) -> Draft {
  proved require are_apart(pins)
  claim starts_with_pins(result.layout, pins)

  pinned = pinned_areas(grid.size, pins)
  var sheet = marked_sheet(grid, [], pinned)

  // Only the tables can show what a year is, so each is tried as what it may be.
  var years = Years.possible(edit sheet, pinned)
  var carving = carve(sheet, years, pinned)

  // Only the parts can show which blank columns are spacers, so they're found again if any is.
  spacers = find_spacers(carving.sheet, carving.parts.map(part => part.region.bounds), pinned)
  if not spacers.is_empty() {
    var spaced = marked_sheet(grid, spacers, pinned)
    years = Years.possible(edit spaced, pinned)
    carving = carve(spaced, years, pinned)
  }

  var draft = settle_titles(grid, carving, years, pins, pinned)
  if corrected_sections(draft.sheet, years.sections, draft.layout) is some(sections) {
    years.sections = sections
    carving = carve(marked_sheet(grid, spacers, pinned), years, pinned)
    draft = settle_titles(grid, carving, years, pins, pinned)
  }

  draft
}

fn marked_sheet(grid: [List<Cell>], take spacers: List<Bounds>, pinned: Layout) -> Sheet {
  var sheet = Sheet.new(grid, spacers)
  stand_ins = find_stand_ins(sheet, pinned)
  for at in stand_ins { sheet.read_as_stand_in(at) }
  sheet
}

// The years that are read as titles, and those that otherwise name sections.
data Years { titles: List<Bounds>, sections: List<Section> }

// Each possible section is made a number first, so that how it was typed can't sway the titles.
fn Years.possible(edit sheet: Sheet, pinned: Layout) -> Years {
  sections = possible_sections(sheet)
  for section in sections { sheet.read_year_as(section.at, :number) }
  Years { titles: possible_titles(sheet, pinned), sections }
}

// A sheet and its unpinned parts, which go on over blank rows but not yet over blank columns.
data Carving { sheet: Sheet, parts: List<Candidate> }

fn carve(take typed: Sheet, years: Years, pinned: Layout) -> Carving {
  sheet = with_sections(typed, years.sections).with_titles(years.titles)
  blocks = find_parts(sheet, pinned).map(part => best_candidate(sheet, part))
  parts = bridge_blank_rows(sheet, blocks, pinned)
  Carving { sheet, parts }
}

// The regions that were found in a sheet, and the parts of it that were left over.
data Draft { sheet: Sheet, layout: Layout, scraps: List<Candidate>, repeats: Repeats }

// Lays the sheet out, and does so again if some of the years turn out not to be titles.
fn settle_titles(
  grid: [List<Cell>],
  take carving: Carving,
  years: Years,
  pins: [Pin],
  pinned: Layout,
) -> Draft {
  proved require are_apart(pins)
  claim starts_with_pins(result.layout, pins)

  draft = lay_out(carving, pins, pinned)
  titles = confirmed_titles(draft.sheet, years.titles, draft.layout, draft.scraps)
  if titles == years.titles { return draft }
  sheet = marked_sheet(grid, draft.sheet.spacers, pinned)
  lay_out(carve(sheet, Years { ..years, titles }, pinned), pins, pinned)
}

fn lay_out(take carving: Carving, pins: [Pin], pinned: Layout) -> Draft {
  proved require are_apart(pins)
  claim starts_with_pins(result.layout, pins)

  sheet = take carving.sheet
  parts = bridge_blank_columns(sheet, carving.parts, pinned)

  // Each region is read by itself first, to learn which headings repeat.
  tables = parts.filter(part => part.is_table()).map(part => part.region)
  repeats = Repeats.new(place_pins(sheet, pins, Repeats.new([])).regions + tables)

  credited = parts.map(part => {
    bounds = part.region.bounds
    if bounds.height() == 1 and bounds.width() == 1 { return part }
    best = repeats.credit(candidates(sheet, bounds), is_counted: part.is_table())[0]
    if best.is_table() { best } else { part }
  })

  pieces = credited.filter(part => part.is_table()).map(part => part.region)
  layout = place(sheet, pins, repeats, pieces)
  Draft { sheet, layout, scraps: credited.filter(part => not part.is_table()), repeats }
}

// Returns a layout of the pins, and of each of `tables` that's clear of them.
fn place(sheet: Sheet, pins: [Pin], repeats: Repeats, take tables: List<Region>) -> Layout {
  proved require are_apart(pins)
  claim starts_with_pins(result, pins)

  var layout = place_pins(sheet, pins, repeats)
  for table in take tables {
    // The pins went in first, and nothing is ever taken out.
    invariant starts_with_pins(layout, pins)

    _ = layout.offer(Region { ..table, may_join: true })
  }

  layout
}

// Only the bounds count here, since a pin can't be read until its years have their kinds.
fn pinned_areas(height: Size, pins: [Pin]) -> Layout {
  var areas = Layout.new(height)
  for pin in pins {
    _ = areas.offer(Region { bounds: pin.bounds, orientation: :down, heading_depth: 0, score: 0 })
  }

  areas
}

spec fn starts_with_pins(layout: Layout, pins: [Pin]) -> Bool {
  pins.size <= layout.regions.size
    and (every at, pin in pins { layout.regions[at].follows(pin) })
    and every region in layout.regions[pins.size..] { region.may_join }
}

fn place_pins(sheet: Sheet, pins: [Pin], repeats: Repeats) -> Layout {
  proved require are_apart(pins)
  claim starts_with_pins(result, pins)

  var layout = Layout.new(sheet.bounds().bottom)
  for done, pin in pins {
    invariant layout.regions.size == done
    invariant starts_with_pins(layout, pins[..done])

    readings = repeats.credit(candidates(sheet, pin.bounds, pin.orientation, pin.heading_depth))
    layout.add(pinned_region(pin, readings[0].region))
  }

  layout
}

// Whatever the pin says is taken from the pin itself, so that no slip in scoring can change it.
fn pinned_region(pin: Pin, guess: Region) -> Region {
  Region {
    ..guess,
    bounds: pin.bounds,
    orientation: pin.orientation else guess.orientation,
    heading_depth: pin.heading_depth else guess.heading_depth,
    may_join: pin.may_join,
  }
}
