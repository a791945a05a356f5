// Finds the blocks of a sheet. A block is a rectangle around a cluster of cells, grown until it
// neither overlaps another nor shares part of an edge with one. Corners may meet. It may also reach
// over a gap to its totals.

import ../core/bounds { Bounds, Position }
import ../core/layout { Layout }
import ./sheet { Sheet }
import ./totals { extend_to_totals }

// Returns the blocks inside `within`. None of them overlaps a region of `pinned`.
pub fn find_blocks(sheet: Sheet, within: Bounds, pinned: Layout) -> List<Bounds> {
  var blocks = List<Bounds>(), areas: List<Bounds> = [within]
  spec var longest = max(girth(within), 0)
  while not areas.is_empty() {
    // What's left around a pin is smaller than the area that it came from.
    invariant longest >= -1 and every area in areas { girth(area) <= longest }
    invariant areas.is_empty() or longest >= 0
    decreases longest + 1

    var sides = List<Bounds>()
    for area in areas {
      found = blocks_around_pins(sheet, area, pinned)

      // Clipping changes no block, but shows the prover that each is inside its area.
      for block in found.map(each => each.intersection(area)) {
        if middle_pin(block, pinned) is some(pin) {
          sides.extend(around(block, pin))
        } else {
          blocks.push(block)
        }
      }
    }

    areas = sides
    spec longest -= 1
  }

  // The later stages are quicker if they go down the sheet, and not round by round.
  blocks.sort_by(block => block.top)
  blocks
}

spec fn girth(bounds: Bounds) -> Int { bounds.bottom - bounds.top + bounds.right - bounds.left }

// Returns the blocks that the unpinned cells of `area` make, which may still have pins inside them.
fn blocks_around_pins(sheet: Sheet, area: Bounds, pinned: Layout) -> List<Bounds> {
  var blocks = merged(free_runs(sheet, area, pinned))
  if extend_to_totals(sheet, edit blocks, area, pinned) { merged(blocks) } else { blocks }
}

// Returns each unbroken run of cells in a row, leaving out those that are pinned. A spacer doesn't
// break a run.
pub fn free_runs(sheet: Sheet, area: Bounds, pinned: Layout) -> List<Bounds> {
  var runs = List<Bounds>()
  for line in sheet.lines(area, :down) {
    for mark in line.marks {
      if pinned.covers(Position { row: line.at, column: mark.at }) { continue }
      if runs.last() is some(last)
          and last.top == line.at
          and mark.at <= sheet.next_column(line.at, last.right - 1) {
        runs[runs.size - 1].right = mark.at + 1
      } else {
        runs.push(Bounds { top: line.at, left: mark.at, bottom: line.at + 1, right: mark.at + 1 })
      }
    }
  }

  runs
}

// Returns a pin that overlaps `block`, if any does. Always cutting at the first would scan the rest
// of the block again for each pin, so this looks from halfway down, and then ever higher.
fn middle_pin(block: Bounds, pinned: Layout) -> Bounds? {
  claim if result is some(pin) { pin.overlaps(block) }

  first = try pinned.obstacle(block)
  var skipped = block.height() / 2
  while skipped > 0 {
    decreases skipped

    if pinned.obstacle(Bounds { ..block, top: block.top + skipped }) is some(pin) { return pin }
    skipped /= 2
  }

  first
}

// Returns the parts of `block` that are above, below and beside `pin`.
fn around(block: Bounds, pin: Bounds) -> List<Bounds> {
  claim if pin.overlaps(block) {
    every side in result { 0 <= girth(side) < girth(block) }
  }

  hole = block.intersection(pin)
  sides = [
    Bounds { ..block, bottom: hole.top },
    Bounds { ..block, top: hole.bottom },
    Bounds { ..hole, left: block.left, right: hole.left },
    Bounds { ..hole, left: hole.right, right: block.right },
  ]
  sides.filter(side => not side.is_empty())
}

// A box that grows may reach one that the sweep has passed, so this sweeps until nothing merges.
pub fn merged(take runs: List<Bounds>) -> List<Bounds> {
  var boxes = runs
  loop {
    decreases boxes.size

    fewer = sweep(boxes)
    if fewer.size >= boxes.size { return fewer }
    boxes = fewer
  }
}

// Merges each box with the latest one in each column that it touches. The boxes come in order of
// their tops, and leave in that order.
fn sweep(boxes: [Bounds]) -> List<Bounds> {
  var clusters = Clusters {}, latest = Map<Int, Size>()
  for box in boxes {
    id = clusters.add(box)
    for column in box.left - 1..=box.right {
      if latest.get(column) is some(other) { clusters.merge_if_touching(other, id) }
    }

    for column in box.left..box.right { latest[column] = id }
  }

  clusters.roots()
}

// A union-find structure. The root of a cluster is its earliest box, and has the cluster's bounds.
type Clusters { parents: List<Size> = [], bounds: List<Bounds> = [] }
  where parents.size == bounds.size

fn Clusters.add(edit self, box: Bounds) -> Size {
  id = @parents.size
  @parents.push(id)
  @bounds.push(box)
  id
}

fn Clusters.root(edit self, id: Size) -> Size {
  require id < @parents.size
  claim result <= id and @parents.size == (old @parents).size

  var at = id
  while @parents[at] < at {
    decreases at

    parent = @parents[at]
    @parents[at] = @parents[parent]
    at = parent
  }

  at
}

fn Clusters.merge_if_touching(edit self, one: Size, other: Size) {
  (a, b) = (@root(one), @root(other))
  if a == b or not touches(@bounds[a], @bounds[b]) { return }
  @parents[max(a, b)] = min(a, b)
  @bounds[min(a, b)] = @bounds[a].hull(@bounds[b])
}

fn Clusters.roots(self) -> List<Bounds> {
  var roots = List<Bounds>()
  for id, parent in @parents {
    if parent == id { roots.push(@bounds[id]) }
  }

  roots
}

fn touches(a: Bounds, b: Bounds) -> Bool {
  shared = a.intersection(b)
  shared.height() >= 0 and shared.width() >= 0 and shared.height() + shared.width() > 0
}
