// What a record's own cells say about its role.

import unicode
import ../core/cell { Cell }
import ../core/label { folded }
import ../search/mark { is_total_text, is_year_number }
import ./tally { Figure }

// Returns the field of its first label, such as "Grand total".
pub fn find_label(record: [Cell]) -> Size? { record.find_where(is_label) }

fn is_label(cell: Cell) -> Bool { cell is :text(text) and is_total_text(text) }

// Whether the field has a number, and is after the record's label if it has one.
pub spec fn has_figure(record: [Cell], field: Int) -> Bool {
  opaque

  claim if result { 0 <= field < record.size }

  0 <= field < record.size
    and record[field] is :number(_)
    and (record[..field].any(is_label) or not record.any(is_label))
}

pub spec fn are_figures_of(figures: [Figure], record: [Cell]) -> Bool {
  (every each in figures {
    has_figure(record, each.field) and identical(record[each.field], :number(each.number))
  })
    and every field in 0..record.size {
      not has_figure(record, field) or any each in figures { each.field == field }
    }
}

// Returns its numbers after any label.
pub fn figures_of(record: [Cell]) -> List<Figure> {
  claim are_figures_of(result, record)

  var figures = List<Figure>()
  for field in (find_label(record) else 0)..record.size {
    invariant every earlier in 0..field {
      not has_figure(record, earlier) or any each in figures { each.field == earlier }
    }

    if record[field] is :number(number) { figures.push(Figure.new(field, number)) }
  }

  figures
}

// Whether it's a total whatever its figures add up to.
pub fn is_plain_total(record: [Cell]) -> Bool {
  record.first_where(cell => not cell.is_empty()) is some(first)
    and is_label(first)
    and record.any(cell => cell is :number(_) | :duration(_) | :error(_))
}

// Whether it's a total if its figures add up.
pub fn is_possible_total(record: [Cell]) -> Bool {
  is_bare = record[0].is_empty() and record.all(cell => cell is :number(_) or cell.is_empty())
  is_bare or find_label(record) is not none
}

// Whether it has two or more fields, and just a text or a year in the first.
pub fn is_lone_name(record: [Cell]) -> Bool {
  [first, _, ..] = record else return false
  is_name = first is :text(_) or (first is :number(number) and is_year_number(number))
  is_name and record[1..].all(cell => cell.is_empty())
}

// Returns a section's name, which is its record's first filled cell.
pub fn name_in(record: [Cell]) -> Cell {
  record.first_where(cell => not cell.is_empty()) else panic("no record is wholly blank")
}

// Returns what `is_total_of` looks for, so that a long name is only prepared once.
pub fn section_key(name: Cell) -> Text { with_edges(folded("{name}").trim_suffix(":").trim_end()) }

// Whether a total's label has a section's name, with no letter or digit touching either end.
pub fn is_total_of(record: [Cell], key: Str) -> Bool {
  find_label(record) is some(field) and with_edges(folded("{record[field]}")).contains(key)
}

// Puts a line break, which no folded text has, at each end and around all but letters and digits.
// One search then finds a name that nothing touches. Trying each match could take quadratic time.
fn with_edges(text: Str) -> Text {
  var edged = "\n"
  for char in text.chars {
    if is_part_of_word(char) { edged.push_char(char) } else { edged.add("\n{char}\n") }
  }

  edged + "\n"
}

fn is_part_of_word(char: Char) -> Bool {
  unicode.is_letter(char)
    or unicode.is_digit(char)
    or unicode.category(char) is :nonspacing_mark | :spacing_mark
}

expect is_label(:text(each("Total", "TOTALS:", " subtotal\u{a0}A", "Total: UK", "Grand total :")))
expect not is_label(:text(each("Totally", "Subtotals", "Sub-total", "The total cost", ":")))
expect not is_label(:error("total"))
expect is_plain_total([:empty, :text("Total"), each(Cell.duration(1h), Cell.error("#REF!"))])
expect not is_plain_total([:text("Total"), each(Cell.empty, Cell.text("9"), Cell.boolean(true))])
