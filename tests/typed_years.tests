// Puts years in rows of their own, and expects the same reading whether they're numbers or text.
// That has to hold even where the tables aren't the ones that a person would see.

import random { Rng }
import sheet_tables { Cell, find }
import ./helpers/messy { messy_sheet, noise }
import ./helpers/outlines { outline }
import ./helpers/sheets { drawn, range, sheet }

fn is_filled(row: [Cell], column: Int) -> Bool { row.get(column)?.is_empty() == false }

fn is_year(cell: Cell) -> Bool { "{cell}".to_int() is some(number) and 1900 <= number <= 2100 }

fn expect_same_reading(numbers: [List<Cell>], texts: [List<Cell>]) {
  (one, other) = (find(numbers), find(texts))
  is_same = one.tables.map(table => (table.orientation, table.pieces))
      == other.tables.map(table => (table.orientation, table.pieces))
    and one.leftovers.map(each => each.at) == other.leftovers.map(each => each.at)
    and one.alternatives == other.alternatives
  if not is_same {
    panic("this reads differently with its years as text: {drawn(numbers)}")
  }
}

// Each year goes over a row that has a second field, with up to two blank rows between them.
fn try_years_in(edit rng: Rng, grid: [List<Cell>]) {
  var numbers = List<List<Cell>>(), texts = List<List<Cell>>()
  for at, row in grid {
    // Under another year, it could be the end of a list of them.
    is_in_list = at > 0 and grid[at - 1].first() is some(above) and is_year(above)
    if is_filled(row, 1) and not is_in_list and rng.below(3) == 0 {
      blanks = List.filled(rng.below(5) / 2, List<Cell>())
      numbers.push([:number(F64(1950 + at))])
      texts.push([:text("{1950 + at}")])
      numbers.extend(blanks)
      texts.extend(blanks)
    }

    numbers.push(row)
    texts.push(row)
  }

  expect_same_reading(numbers, texts)
}

test "a year over a wider row reads the same as a number and as text, in any sheet" (seed: u64) {
  var rng = random.new(seed)
  for _ in 0..5 {
    (messy, noisy) = (messy_sheet(edit rng), noise(edit rng))
    try_years_in(edit rng, messy)
    try_years_in(edit rng, noisy)
  }
}

test "years don't part a table whose heading has one too" {
  numbers = sheet("Item|2020; 2010; Nuts|342; Pins|56; Tacks|482;; 2011; Nuts|484; Pins|665")
  var texts = copy numbers
  texts[1][0] = :text("2010")
  texts[6][0] = :text("2011")
  expect find(numbers).tables.map(table => table.bounds()) == [[range("A1:B9")]]
  expect_same_reading(numbers, texts)
}

test "a year in text still heads a column" {
  (drawing, column, table) = each(
    ("Report;; x; 5; 8; 3", 0, "A3:A6 down [2025] 3"),
    ("Report;; Item|x; Nuts|4; Pins|9", 1, "A3:B5 down [Item|2025] 2"),
    ("Report;; |x; Nuts|4; Pins|9", 1, "A3:B5 down [|2025] 2"),
  )
  var grid = sheet(drawing)
  grid[2][column] = :text("2025")
  expect outline(find(grid)) == [table]
}
