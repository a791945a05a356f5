// Classifies tables of a million cells, with the totals and names that are likeliest to be slow.

import sheet_tables { Bounds, Cell, Correction, Pin, classify_with_corrections, find_with_pins }
import ./timer { Timer }

const records = 200_000
const fields = 5

fn main() {
  var timer = Timer(slowest_ratio)
  one = Cell.number(1.0)
  check(edit timer, "a total in every 20 records", 190_000, 0, at => if at % 20 < 19 {
    record(:text("Nuts"), one)
  } else {
    record(:text("Total"), :number(19.0))
  })

  check(edit timer, "running totals from the top", 100_000, 0, at => if at % 2 == 0 {
    record(:text("Nuts"), one)
  } else {
    record(:text("Total"), :number(F64(at / 2 + 1)))
  })

  check(edit timer, "totals that agree with no run", 100_000, 100_000, at => if at % 2 == 0 {
    record(:text("Nuts"), :number(if at % 4 == 0 { 1e300 } else { 1e-300 }))
  } else {
    record(:text("Total"), :number(-0.5))
  })

  check(edit timer, "bare numbers that don't add up", 199_900, 100, at => {
    if at < 200 and at % 2 == 1 {
      record(:text("Total"), :number(0.5))
    } else {
      record(:empty, :number(0.75))
    }
  })

  check(edit timer, "totals over all the data", 100_000, 0, at => if at < 100_000 {
    record(:text("Total"), :number(100_000.0))
  } else {
    record(:text("Nuts"), one)
  })

  check(edit timer, "a section's name of a megabyte", 100_000, 0, at => if at == 0 {
    record(:text("Name".repeat(250_000)), :empty)
  } else {
    record(:text(if at % 2 == 1 { "Nuts" } else { "Total" }), one)
  })

  check(edit timer, "a label that nearly has its section's name", 199_998, 0, at => match at {
    0 => record(:text("a".repeat(500_000)), :empty)
    2 => record(:text("Total " + "a".repeat(1_000_000)), one)
    else => record(:text("Nuts"), one)
  })

  names: List<Cell> = [:text("North"), :number(2025.0), :text("Oslo")]
  blanks = List.filled(names.size, Cell.empty)
  check(edit timer, "one group, with totals inside it", 100_000, 0, at => {
    (if at == 0 { names } else { blanks })
      + [:text(if at % 2 == 0 { "Nuts" } else { "Total" }), one]
  }, filled: 3 * 99_999)

  check(edit timer, "one group of all the records", records, 0, at => {
    (if at == 0 { names } else { blanks }) + [:text("Nuts"), one]
  }, filled: 3 * 199_999)

  corrections =
    List.filled_by(records / 2, at => Correction { table: 0, record: 2 * at + 1, role: :total })
  check(edit timer, "100,000 corrections", 100_000, 0, _ => record(:text("Nuts"), one), corrections)
}

fn record(first: Cell, figure: Cell) -> List<Cell> { [first] + List.filled(fields - 1, figure) }

// Work that grows faster than the table takes hundreds of times as long as the first table does.
const slowest_ratio = 100

// `wrong` is how many totals should disagree, and `filled` how many cells should be filled in.
fn check(
  edit timer: Timer,
  name: Str,
  rows: Int,
  wrong: Int,
  record_at: fn(Int) -> List<Cell>,
  corrections: [Correction] = [],
  filled: Int = 0,
) {
  bounds = Bounds { top: 0, left: 0, bottom: records, right: fields }
  pin = Pin { bounds, orientation: :down, heading_depth: 0 }
  reading = find_with_pins(List.filled_by(records, record_at), [pin])

  start = Clock.monotonic()
  found = classify_with_corrections(reading, corrections)[0]
  time = Clock.monotonic() - start
  timer.report("{name}: {found.rows.size} rows and {found.totals.size} totals", time)
  if found.rows.size != rows
      or found.rows.sum(row => row.filled_fields.size) != filled
      or found.totals.count(total => not total.mismatches.is_empty()) != wrong {
    panic("the counts are wrong")
  }
}
