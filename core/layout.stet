// The regions that have been chosen. The search may propose anything, since only a region that's
// clear of all the others gets in.

import ./bounds { Bounds, Orientation, Position }
import ./pin { Pin }

// A rectangle, with the way to read it.
pub data Region {
  bounds: Bounds,
  orientation: Orientation,
  heading_depth: Size,
  score: Int,
  // The search takes regions with the same key to have the same heading. It's empty if there's
  // none.
  heading_key: List<u64> = [],
  may_join: Bool = true,
}

pub fn Region.is_joinable(self) -> Bool { @may_join and not @heading_key.is_empty() }

pub spec fn Region.follows(self, pin: Pin) -> Bool {
  @bounds == pin.bounds
    and @may_join == pin.may_join
    and (pin.orientation is none or pin.orientation == @orientation)
    and (pin.heading_depth is none or pin.heading_depth == @heading_depth)
}

pub spec fn regions_at(regions: [Region], at: Position) -> Int {
  regions.count(region => region.bounds.has(at))
}

// `by_row` lists the regions that cross each row of the grid, so that a sheet with thousands of
// tables needn't compare each one with all the rest.
pub type Layout { pub readonly regions: List<Region>, by_row: List<List<Bounds>> }
  claim every at: Position { regions_at(@regions, at) <= 1 }
  claim every at: Position {
    if 0 <= at.row < @by_row.size {
      @by_row[at.row].any(bounds => bounds.has(at)) == (regions_at(@regions, at) > 0)
    }
  }

// Every region may be joined, unless a pin with its bounds says that it may not.
pub spec fn Layout.is_only_parted_by(self, pins: [Pin]) -> Bool {
  every region in @regions {
    region.may_join or any pin in pins { not pin.may_join and pin.bounds == region.bounds }
  }
}

pub fn Layout.new(height: Size) -> Layout {
  claim result.regions.is_empty()

  Layout { regions: [], by_row: List.filled(height, List<Bounds>()) }
}

pub fn Layout.covers(self, at: Position) -> Bool {
  claim result == (regions_at(@regions, at) > 0)

  crossing = @by_row.get(at.row) else return @regions.any(region => region.bounds.has(at))
  crossing.any(bounds => bounds.has(at))
}

// Returns the bounds of a region that's in the way of `bounds`, if any is.
pub fn Layout.obstacle(self, bounds: Bounds) -> Bounds? {
  claim if result is some(other) { other.overlaps(bounds) }
  claim if result is none {
    every at: Position {
      if bounds.has(at) { regions_at(@regions, at) == 0 }
    }
  }

  if bounds.top < 0 or bounds.bottom > @by_row.size {
    return @regions.first_where(region => region.bounds.overlaps(bounds))?.bounds
  }

  for row in bounds.top..bounds.bottom {
    if @by_row[row].first_where(other => other.overlaps(bounds)) is some(other) { return other }
  }

  none
}

// Adds a region unless another is in its way, and returns whether it did.
pub fn Layout.offer(edit self, region: Region) -> Bool {
  claim @regions == if result { old @regions + [region] } else { old @regions }

  if @obstacle(region.bounds) is not none { return false }
  @add(region)
  true
}

pub fn Layout.add(edit self, region: Region) {
  proved require every at: Position {
    if region.bounds.has(at) { regions_at(@regions, at) == 0 }
  }

  claim @regions == old @regions + [region]

  bounds = region.bounds
  for row in max(bounds.top, 0)..min(bounds.bottom, @by_row.size) { @by_row[row].push(bounds) }

  @regions.push(region)
}

test "a region is refused where another lies, even outside the grid" {
  bounds = Bounds { top: 0, left: 0, bottom: 2, right: 2 }
  region = Region { bounds, orientation: :down, heading_depth: 1, score: 0 }
  var layout = Layout.new(each(0, 1, 5))
  expect layout.offer(region)
  expect not layout.offer(Region { ..region, bounds: bounds.moved(Position { row: 1, column: 1 }) })
  expect layout.offer(Region { ..region, bounds: bounds.moved(Position { row: 1, column: 2 }) })
  expect layout.covers(Position { row: 2, column: 2 })
  expect not layout.covers(Position { row: 2, column: 1 })
}
