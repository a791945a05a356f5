// Counts the kinds of a table's records as a person would see them, with each group's name on all
// of its rows, and without the texts that start its totals.

import ../core/bounds { Orientation }
import ./fields { Fields }
import ./line { Line }
import ./mark { Mark }
import ./totals { discount_named_sums }

// Counts the lines under a heading of `depth`.
pub fn record_kinds(lines: [Line], depth: Size, runs: Orientation) -> Fields {
  require depth <= lines.size, lines.size > 0

  var fields = Fields.new(lines[depth..])
  if runs is :across { return fields }
  count_groups(edit fields, lines[depth..])
  discount_named_sums(edit fields, lines, depth)
  fields
}

// A group's date or number may be given once, so it counts again for each of the rows straight
// under it that start further right.
fn count_groups(edit fields: Fields, rows: [Line]) {
  // The cells that such rows may be under, from left to right, each with its own row.
  var open = List<(Mark, Int)>()
  for at in 0..=rows.size {
    marks = rows.get(at)?.marks else []
    start = marks.first()?.at else 0
    kept = open.partition_point(((name, _)) => name.at < start)
    for (name, row) in open[kept..] { fields.adjust(name.at, name.kind, at - row - 1) }
    open.truncate(kept)
    for mark in marks {
      if mark.kind is :date | :number { open.push((mark, at)) }
    }
  }
}
