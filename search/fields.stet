// Counts the kinds of cell that some lines have in each field. Those of an absence are `unknown`.

import ./line { Line }
import ./mark { Kind, Mark }

// A count for each Kind, in the order of its cases.
type Counts = [Int; 6]

pub type Fields { first: Size, counts: List<Counts> }

pub fn Fields.new(lines: [Line]) -> Fields {
  first = lines.filter_map(line => line.marks.first()?.at).min()
    else return Fields { first: 0, counts: [] }
  var counts = List<Counts>()
  for line in lines {
    is_absence = line.is_absence()
    for mark in line.marks {
      counts.grow_to(mark.at - first + 1, [0; 6])
      counts[mark.at - first][Int(if is_absence { Kind.unknown } else { mark.kind })] += 1
    }
  }

  Fields { first, counts }
}

// Adds to the count of a kind in one of the fields that were filled, or takes from it.
pub fn Fields.adjust(edit self, field: Int, kind: Kind, change: Int) {
  @counts[field - @first][Int(kind)] += change
}

pub fn Fields.value_count_at(self, field: Int) -> Int {
  counts = @counts[field - @first]
  counts.sum() - counts[Int(Kind.text)] - counts[Int(Kind.unknown)]
}

// Returns the fields that hold anything, in order.
pub fn Fields.filled(self) -> List<Int> {
  var filled = List<Int>()
  for offset, counts in @counts {
    if counts.any(count => count > 0) { filled.push(@first + offset) }
  }

  filled
}

// Returns a field's commonest kind, which is only `unknown` if it has no other.
pub fn Fields.kind_at(self, field: Int) -> Kind {
  counts = @counts.get(field - @first) else return :unknown
  commonest(counts)
}

pub fn Fields.has_values_at(self, field: Int) -> Bool { @kind_at(field).is_value() }

// Returns how many different kinds the most mixed field has.
pub fn Fields.most_kinds(self) -> Int {
  @counts.map(counts => counts[..Int(Kind.unknown)].count(count => count > 0)).max() else 0
}

// Whether each cell of `line` is at home in its field.
pub fn Fields.fit(self, line: Line) -> Bool { line.marks.all(mark => @admit(mark)) }

pub fn Fields.fit_all(self, lines: [Line]) -> Bool { lines.all(line => @fit(line)) }

// Returns the one cell of `lines` that isn't at home, if all the others are.
pub fn Fields.only_misfit(self, lines: [Line]) -> Mark? {
  var misfit: Mark? = none
  for line in lines {
    for mark in line.marks {
      if @admit(mark) { continue }
      if misfit is not none { return none }
      misfit = mark
    }
  }

  misfit
}

fn Fields.admit(self, mark: Mark) -> Bool { not mark.kind.clashes_with(@kind_at(mark.at)) }

// Returns the percentage of cells that have their field's commonest kind. A field's first cell
// agrees with itself and shows nothing, so this is none if no field has a second.
pub fn Fields.agreement(self) -> Int? {
  var agreeing = 0, compared = 0
  for counts in @counts {
    kind = commonest(counts)
    if kind is :unknown { continue }
    agreeing += counts[Int(kind)] - 1
    compared += counts.sum() - counts[Int(Kind.unknown)] - 1
  }

  if compared > 0 { 100 * agreeing / compared } else { none }
}

fn commonest(counts: Counts) -> Kind {
  var best = Kind.unknown, most = 0
  for kind in Kind.all {
    if kind is not :unknown and counts[Int(kind)] > most {
      best = kind
      most = counts[Int(kind)]
    }
  }

  best
}
