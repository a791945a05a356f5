// What a cell of a heading says. Headings repeat if their labels are equal.

import unicode
import ./cell { Cell }

pub type Label =
  | blank
  | words(Text)
  | number(u64)
  | boolean(Bool)
  | time(Int)
  | duration(Int)
  | error(Text)

pub fn label_of(cell: Cell) -> Label {
  match cell {
    :empty => :blank
    :text(text) => :words(folded(text))
    :number(number) => :number(number.bits())
    :boolean(value) => :boolean(value)
    :date(date) => :time(date.start_of_day().ms())
    :moment(moment) => :time(moment.ms())
    :duration(duration) => :duration(duration.ms())
    :error(text) => :error(folded(text))
  }
}

pub spec fn are_labels_of(labels: [List<Label>], heading: [List<Cell>]) -> Bool {
  labels.size == heading.size and every depth, line in heading {
    labels[depth].size == line.size
      and every at, cell in line { labels[depth][at] == label_of(cell) }
  }
}

pub spec fn say_same(one: [List<Cell>], other: [List<Cell>]) -> Bool {
  one.size == other.size and every depth, line in one {
    line.size == other[depth].size
      and every at, cell in line { label_of(cell) == label_of(other[depth][at]) }
  }
}

pub proof fn labels_match(
  a: [List<Label>],
  one: [List<Cell>],
  b: [List<Label>],
  other: [List<Cell>],
) {
  require are_labels_of(a, one), are_labels_of(b, other), say_same(one, other)
  claim a == b
}

// Returns the same text for all that differ only in case and spacing.
pub fn folded(text: Str) -> Text { unicode.words(unicode.name_key(text)).join(" ") }

expect label_of(:text(each(" UNIT\n price", "unit\u{a0}price"))) == label_of(:text("Unit price"))
