// Counts the kinds of cell that some lines have in each field. Those of an absence are `unknown`.

import ../core/bounds { Orientation }
import ./line { Line }
import ./mark { Kind, Mark }

// A count for each Kind, in the order of its cases.
type Counts = [Int; 6]

pub type Fields { first: Size, counts: List<Counts> }

pub fn Fields.new(lines: [Line]) -> Fields {
  first = lines.filter_map(line => line.marks.first()?.at).min()
    else return Fields { first: 0, counts: [] }
  var counts = List<Counts>()
  for line in lines {
    is_absence = line.is_absence()
    for mark in line.marks {
      counts.grow_to(mark.at - first + 1, [0; 6])
      counts[mark.at - first][Int(if is_absence { Kind.unknown } else { mark.kind })] += 1
    }
  }

  Fields { first, counts }
}

// Counts the lines under a heading of `depth`. In a column of values, a label such as "Total" that
// starts its row is no evidence, unless it's in the top row, where it suggests a heading.
pub fn Fields.of_records(lines: [Line], depth: Size, runs: Orientation) -> Fields {
  require depth <= lines.size, lines.size > 0

  records = lines[depth..]
  var fields = Fields.new(records)
  if runs is :across { return fields }
  fields.add_groups(records)

  var labels = Map<Int, Int>(), totals = Map<Int, Int>()
  for row in lines[max(depth, 1)..] {
    label = row.marks[0]
    if not row.has_label_at(label.at) { continue }
    labels.increment(label.at)
    if label.is_total_label { totals.increment(label.at) }
  }

  for field, count in labels {
    edit counts = fields.counts[field - fields.first]
    values = counts.sum() - counts[Int(Kind.text)] - counts[Int(Kind.unknown)]

    // Each label needs a value to match it, though one will do for all the totals. The first
    // records may have theirs further up, or on the page before.
    needed = max(count - (totals.get(field) else 0), 1)
    others = records.first_items(max(needed - values, 0))
    if others.all(row => row.marks[0].at > field and row.has_more_than_text_and_years()) {
      counts[Int(Kind.text)] -= count
    }
  }

  fields
}

// A group's date or number may be given once, so it counts again for each of the rows straight
// under it that start further right.
fn Fields.add_groups(edit self, rows: [Line]) {
  // The cells that such rows may be under, from left to right, each with its own row.
  var open = List<(Mark, Int)>()
  for at in 0..=rows.size {
    marks = rows.get(at)?.marks else []
    start = marks.first()?.at else 0
    kept = open.partition_point(((name, _)) => name.at < start)
    for (name, row) in open[kept..] { @counts[name.at - @first][Int(name.kind)] += at - row - 1 }
    open.truncate(kept)
    for mark in marks {
      if mark.kind is :date | :number { open.push((mark, at)) }
    }
  }
}

// Returns the fields that hold anything, in order.
pub fn Fields.filled(self) -> List<Int> {
  var filled = List<Int>()
  for offset, counts in @counts {
    if counts.any(count => count > 0) { filled.push(@first + offset) }
  }

  filled
}

// Returns a field's commonest kind, which is only `unknown` if it has no other.
pub fn Fields.kind_at(self, field: Int) -> Kind {
  counts = @counts.get(field - @first) else return :unknown
  commonest(counts)
}

pub fn Fields.has_values_at(self, field: Int) -> Bool { @kind_at(field).is_value() }

// Returns how many different kinds the most mixed field has.
pub fn Fields.most_kinds(self) -> Int {
  @counts.map(counts => counts[..Int(Kind.unknown)].count(count => count > 0)).max() else 0
}

// Whether each cell of `line` is at home in its field.
pub fn Fields.fit(self, line: Line) -> Bool { line.marks.all(mark => @admit(mark)) }

pub fn Fields.fit_all(self, lines: [Line]) -> Bool { lines.all(line => @fit(line)) }

// Returns the one cell of `lines` that isn't at home, if all the others are.
pub fn Fields.only_misfit(self, lines: [Line]) -> Mark? {
  [misfit] = lines.flat_map(line => line.marks.filter(mark => not @admit(mark))) else return none
  misfit
}

fn Fields.admit(self, mark: Mark) -> Bool { not mark.kind.clashes_with(@kind_at(mark.at)) }

// Returns the percentage of cells that have their field's commonest kind. A field's first cell
// agrees with itself and shows nothing, so this is none if no field has a second.
pub fn Fields.agreement(self) -> Int? {
  var agreeing = 0, compared = 0
  for counts in @counts {
    kind = commonest(counts)
    if kind is :unknown { continue }
    agreeing += counts[Int(kind)] - 1
    compared += counts.sum() - counts[Int(Kind.unknown)] - 1
  }

  if compared > 0 { 100 * agreeing / compared } else { none }
}

fn commonest(counts: Counts) -> Kind {
  var best = Kind.unknown, most = 0
  for kind in Kind.all {
    if kind is not :unknown and counts[Int(kind)] > most {
      best = kind
      most = counts[Int(kind)]
    }
  }

  best
}
