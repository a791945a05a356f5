// Draws sheets in which tables and scraps land on top of one another, and pins that land anywhere.

import random { Rng }
import sheet_tables { Bounds, Cell, Pin }
import ./sheets { sheet }

const side = 14

const fragments: List<Text> = [
  "Name|Age; Ann|31; Bob|25",
  "Name|Age",
  "NAME|age; Ed|52",
  "Age|Name; 52|Ed",
  "Name|Age; Ed|52|true; Flo|47|false",
  "Name|Age|Name|Age; Cy|40|Di|28",
  "Name|Ann|Bob; Age|31|25; Member|true|false",
  "Town|2025||2026|; |Q1|Q2|Q1|Q2; Oslo|5|3|8|1; Rome|n/a|2|#REF!|4",
  "Item|In|Out; Nuts|4|1; Bolts|2|2; Town|Low|High; Oslo|1|9; Rome|8|20",
  "Pins|9;; Tacks|3",
  "a||b; c||d; e||f",
  "Stock; ||2024||2025; Nuts||4||1; Pins||9||2; Source: x",
  "2025; Name|Age; Ann|31; 2026|2026; Name|Age; Bob|25",
  "Pupil|In|Out; Al|6|7; Bo|ill|ill;; Cy|n/a|-",
  "Land|2020; Peru|33; Source: x|Page 1",
  "Title; Name|Age; Ann|31; Title;; Name|Age",
  "2026",
  "Month|In; 2025; Jan|4;; 2026",
  "Date:|2026-06-30",
  "Title|Title|Title",
  "* A footnote",
  "7",
]

pub fn messy_sheet(edit rng: Rng) -> List<List<Cell>> {
  var grid = List.filled(side, List<Cell>())
  for _ in 0..rng.below(10) {
    (top, left) = (rng.below(side - 5), rng.below(4) * rng.below(4))
    for row, cells in sheet(fragments[rng.below(fragments.size)]) {
      grid[top + row].grow_to(left + cells.size, :empty)
      for column, cell in cells {
        grid[top + row][left + column] = if rng.below(20) == 0 { :text(" ") } else { cell }
      }
    }
  }

  grid
}

pub fn noise(edit rng: Rng) -> List<List<Cell>> {
  all = sheet("||a|b|c|Note:|* x|n/a|1|2|2025|2026|true|2026-01-01")[0]
    + [:text("2025"), :text("A ")]
  palette = List.filled_by(2 + rng.below(6), _ => all[rng.below(all.size)])
  width = 1 + rng.below(8)
  List.filled_by(rng.below(side), _ => List.filled_by(width, _ => palette[rng.below(palette.size)]))
}

pub fn some_pins(edit rng: Rng) -> List<Pin> {
  var pins = List<Pin>()
  for _ in 0..rng.below(4) {
    (top, left) = (rng.below(side), rng.below(side))
    bounds = Bounds { top, left, bottom: top + 1 + rng.below(5), right: left + 1 + rng.below(5) }
    var pin = Pin { bounds, may_join: rng.below(2) == 0, is_local: rng.below(4) == 0 }
    if rng.below(2) == 0 {
      pin.orientation = if rng.below(2) == 0 { :down } else { :across }
    }

    if rng.below(2) == 0 { pin.heading_depth = rng.below(3) }
    if not pins.any(other => other.bounds.overlaps(bounds)) { pins.push(pin) }
  }

  pins
}
