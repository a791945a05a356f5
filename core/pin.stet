// What a caller insists on, whatever the sheet looks like.

import ./bounds { Bounds, Orientation, Position }

// Makes `bounds` a table. Whatever is left as none is worked out from its cells.
pub data Pin {
  bounds: Bounds,
  orientation: Orientation? = none,
  // How many of its first lines are the heading, not counting blank ones. 0 means that it has none.
  heading_depth: Size? = none,
  // Lets it be one piece of a longer table, with other regions that have the same heading.
  may_join: Bool = false,
  // Leaves the rest of the sheet as it's read without this pin. The pieces that it overlaps are
  // dropped, and any cells of theirs outside it are left over. An alternative's pins are local.
  is_local: Bool = false,
}

// Each number is a position in the list of pins.
pub type PinError = invalid_bounds(Int) | overlapping(Int, Int)

pub PinError is Shown {
  fn text(self) -> Text {
    match self {
      :invalid_bounds(pin) => "pin {pin} covers no cells, or starts at a negative row or column"
      :overlapping(first, second) => "pins {first} and {second} overlap"
    }
  }
}

pub fn Pin.moved(self, offset: Position) -> Pin { Pin { ..self, bounds: @bounds.moved(offset) } }

// Returns the pins with their coordinates counted from `corner`.
pub fn seen_from(pins: [Pin], corner: Position) -> List<Pin> {
  claim pins_move_to(result, pins, corner)
  claim if are_apart(pins) { are_apart(result) }

  pins.map(pin => pin.moved(Position { row: -corner.row, column: -corner.column }))
}

pub spec fn Pin.moves_to(self, other: Pin, offset: Position) -> Bool {
  other == Pin { ..self, bounds: other.bounds } and @bounds.moves_to(other.bounds, offset)
}

pub spec fn pins_move_to(pins: [Pin], others: [Pin], offset: Position) -> Bool {
  others.size == pins.size and every at, pin in pins { pin.moves_to(others[at], offset) }
}

pub spec fn are_apart(pins: [Pin]) -> Bool {
  every second in 0..pins.size {
    every first in 0..second { not pins[first].bounds.overlaps(pins[second].bounds) }
  }
}

// A pin may reach past the grid's last row or column, or else a margin could make it valid.
pub spec fn can_be_honored(pins: [Pin]) -> Bool {
  are_apart(pins) and every pin in pins {
    0 <= pin.bounds.top < pin.bounds.bottom and 0 <= pin.bounds.left < pin.bounds.right
  }
}

pub fn check_pins(pins: [Pin]) {
  claim succeeds == can_be_honored(pins)

  for at, pin in pins {
    bounds = pin.bounds
    if bounds.is_empty() or bounds.top < 0 or bounds.left < 0 { fail PinError.invalid_bounds(at) }
    if pins[..at].find_where(earlier => earlier.bounds.overlaps(bounds)) is some(first) {
      fail PinError.overlapping(first, at)
    }
  }
}
