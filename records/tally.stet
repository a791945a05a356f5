// Exact sums of a table's fields. A run's sum is the difference of two tallies, and in floats one
// huge number above the run would round all of its digits away.

import big { Integer }
import ../core/cell { Cell }

// No float prints with more decimal places than this, so each is a whole number of these units.
const places = 324
const powers_of_ten: List<Integer> = List.filled_by(2 * places, n => Integer.from_int(10).pow(n))

// 0.005
const tolerance: Integer = powers_of_ten[places - 3].mul_int(5)

// Returns none for NaN and the infinities.
fn units_of(number: F64) -> Integer? {
  (digits, exponent) = try number.decimal_digits()
  powers_of_ten[places + exponent].mul_int(digits)
}

// Whether the field's numbers are all finite, and add up to within the tolerance of `figure`.
pub spec fn add_up_to(rows: [List<Cell>], field: Int, figure: F64) -> Bool {
  opaque

  units_of(figure) is some(units)
    and non_finite_count(rows, field) == 0
    and -tolerance.value() < exact_sum(rows, field) - units.value() < tolerance.value()
}

spec fn exact_sum(rows: [List<Cell>], field: Int) -> Int { rows.sum(row => units_in(row, field)) }

spec fn non_finite_count(rows: [List<Cell>], field: Int) -> Int {
  rows.count(row => is_non_finite(row, field))
}

spec fn units_in(row: [Cell], field: Int) -> Int {
  if row.get(field) is some(:number(number)) and units_of(number) is some(units) {
    units.value()
  } else {
    0
  }
}

spec fn is_non_finite(row: [Cell], field: Int) -> Bool {
  row.get(field) is some(:number(number)) and units_of(number) is none
}

// A number of a total, and the field that it's in.
pub type Figure { pub readonly field: Size, pub readonly number: F64, units: Integer? }
  claim @units == units_of(@number)

pub fn Figure.new(field: Size, number: F64) -> Figure {
  Figure { field, number, units: units_of(number) }
}

// The sum of each field over a table's first `rows` data records.
pub type Tally { pub readonly rows: Size, sums: List<Sum> }

data Sum { units: Integer, non_finite: Size }

pub spec fn Tally.is_of(self, data: [List<Cell>]) -> Bool {
  @rows <= data.size and every field, sum in @sums {
    sum.units.value() == exact_sum(data[..@rows], field)
      and sum.non_finite == non_finite_count(data[..@rows], field)
  }
}

pub fn Tally.new(fields: Size) -> Tally {
  claim result.rows == 0 and every data: List<List<Cell>> { result.is_of(data) }

  Tally { rows: 0, sums: List.filled(fields, Sum { units: Integer.from_int(0), non_finite: 0 }) }
}

pub fn Tally.add(edit self, row: [Cell]) {
  claim @rows == old @rows + 1
  claim every data: List<List<Cell>> {
    if (old self).is_of(data) and old @rows < data.size and identical(data[old @rows][..], row) {
      @is_of(data)
    }
  }

  for field, cell in row {
    invariant every at, sum in @sums {
      before = (old @sums)[at]
      sum.units.value() == before.units.value() + units_in(row[..field], at)
        and sum.non_finite
          == before.non_finite + if is_non_finite(row[..field], at) { 1 } else { 0 }
    }

    :number(number) = cell else continue
    edit sum = @sums[field]
    if units_of(number) is some(units) {
      sum.units = sum.units.add(units)
    } else {
      sum.non_finite += 1
    }
  }

  @rows += 1
}

// The data records that `end` has added since `start`.
pub data Run { start: read Tally, end: read Tally }

pub spec fn Run.is_of(self, data: [List<Cell>]) -> Bool {
  @start.is_of(data) and @end.is_of(data) and @start.rows <= @end.rows
}

pub fn Run.size(self) -> Int { @end.rows - @start.rows }

pub fn Run.agrees_with(self, figure: Figure) -> Bool {
  claim every data: List<List<Cell>> {
    if @is_of(data) {
      result == add_up_to(data[@start.rows..@end.rows], figure.field, figure.number)
    }
  }

  @distance_from(figure) is some(distance) and distance.compare(tolerance) < 0
}

// Returns none if the figure or one of the run's numbers isn't finite.
pub fn Run.distance_from(self, figure: Figure) -> Integer? {
  (try @units(figure.field)).sub(try figure.units).abs()
}

// Returns the nearest float to a field's sum, or NaN if one of its numbers isn't finite.
pub fn Run.sum(self, field: Size) -> F64 {
  units = @units(field) else return F64.nan()
  units.divide_to_float(powers_of_ten[places]) else F64(units.sign()) * F64.infinity()
}

fn Run.units(self, field: Size) -> Integer? {
  before = @start.sums[field]
  after = @end.sums[field]
  if before.non_finite == after.non_finite { after.units.sub(before.units) } else { none }
}
