// What the search knows of a nonempty cell: its type, its wording, and which cells equal it.

import unicode
import ../core/cell { Cell }
import ../core/label { folded }

// An error, or a placeholder such as "n/a", is `unknown`, and is at home in a field of any kind.
pub type Kind = text | number | boolean | date | duration | unknown

// A prompt is text such as "Customer:". A note opens as a footnote or an aside does. A year is text
// such as "2026". A title is a year, number or text, that stands over a table (years.stet). A
// stand-in takes the place of a figure in a record that has none (absences.stet).
pub type Wording = plain | prompt | note | sentence | year | title | stand_in

pub data Mark {
  // Its position along its line.
  at: Size,
  kind: Kind,
  // Marks of one kind have the same key if they say the same, apart from case and spacing.
  key: u64,
  wording: Wording = :plain,
  is_bracketed: Bool = false,
  // It could introduce a note in the next cell, as "Note:", "*" and "(a)" do.
  is_note_mark: Bool = false,
  // It introduces a signature, as "Prepared by" does.
  is_byline: Bool = false,
  // It has a total's word, as "Grand total" does.
  says_total: Bool = false,
  cue: Cue? = none,
}

// What gives a footer away: a text that opens with "Source:" or "Note:", or a page's number.
pub type Cue = opening | page_number

const placeholders: List<Text> = [
  "-", "--", "–", "—", "?", "..", "...", "…", "n/a", "na", "n.a.", "null", "tbd",
]

const note_openings: List<Text> = [
  "*", "†", "‡", "¹", "²", "³", "(", "[", "note ", "page ", "continued",
]

const total_words: List<Text> = ["total", "totals", "subtotal"]

const sentence_words = 4

// As in "(iii)".
const letters_in_sign = 3

// Gives each different text a number, so that texts are quick to compare.
pub type Vocabulary { keys: Map<Text, u64> }

pub fn Vocabulary.new() -> Vocabulary { Vocabulary { keys: Map() } }

pub fn Vocabulary.mark(edit self, cell: Cell, at: Size) -> Mark? {
  match cell {
    :empty => none
    :text(_) if cell.is_empty() => none
    :text(text) => @text_mark(text, at)
    :number(number) => Mark { at, kind: :number, key: number.bits() }
    :boolean(value) => Mark { at, kind: :boolean, key: if value { 1 } else { 0 } }
    :date(date) => Mark { at, kind: :date, key: u64.wrap(date.start_of_day().ms()) }
    :moment(moment) => Mark { at, kind: :date, key: u64.wrap(moment.ms()) }
    :duration(duration) => Mark { at, kind: :duration, key: u64.wrap(duration.ms()) }
    :error(text) => Mark { ..@text_mark(text, at), kind: :unknown }
  }
}

fn Vocabulary.text_mark(edit self, text: Str, at: Size) -> Mark {
  plain = folded(text)
  kind: Kind = if placeholders.has(plain) { :unknown } else { :text }
  wording: Wording = if kind is :text { wording_of(plain) } else { :plain }

  // A year has its number's key, so that it can be read as either.
  if wording is :year and plain.to_float() is some(year) {
    return Mark { at, kind, key: year.bits(), wording }
  }

  unused = u64(@keys.size)
  is_bracketed = plain.starts_with("(") or plain.starts_with("[")
  is_note_mark = wording is :prompt or (wording is :note and is_bare_mark(plain))
  key = @keys.get_or_insert(plain, unused)
  is_byline = plain.ends_with(" by")
  says_total = plain.contains("total") and is_total_text(text)
  Mark {
    at,
    kind,
    key,
    wording,
    is_bracketed,
    is_note_mark,
    is_byline,
    says_total,
    cue: cue_of(plain),
  }
}

// Whether it starts or ends with a total's word, as "Grand total" does. README.md and records/ call
// such a text a total's label. In the search, a label is always a cell of a heading.
pub fn is_total_text(text: Str) -> Bool {
  words = folded(text.replace(":", " "))
  total_words.has(words.cut(' ').0) or total_words.has(words.cut_last(' ').1 else words)
}

// `text` is already folded.
pub fn cue_of(text: Str) -> Cue? {
  if text.starts_with("source:") or text.starts_with("note:") { return :opening }
  numbers = try text.strip_prefix("page ")
  are_numbers =
    numbers.replace(" of ", "/").split('/').all(each => each.trim().to_u64() is not none)
  if are_numbers { :page_number } else { none }
}

// Whether a note says nothing itself, and is just a sign or the number of a note or a page.
fn is_bare_mark(note: Str) -> Bool {
  number = note.strip_prefix("note ") else note.strip_prefix("page ")
  is_sign = not note.has(' ') and note.char_list().count(unicode.is_letter) <= letters_in_sign
  is_sign or number?.get(0)?.is_digit() == true
}

fn wording_of(text: Str) -> Wording {
  if text.size == 4 and text.to_int() is some(number) and is_year_number(F64(number)) {
    return :year
  }

  if text.ends_with(":") { return :prompt }
  if text.contains(": ") or note_openings.any(opening => text.starts_with(opening)) { return :note }
  if text.count(" ") + 1 >= sentence_words { :sentence } else { :plain }
}

pub fn Mark.says_same(self, other: Mark) -> Bool { @kind == other.kind and @key == other.key }

// Whether it's a number, a boolean, a date or a duration. Text and placeholders are only words.
pub fn Kind.is_value(self) -> Bool { self is not :text | :unknown }

pub fn Mark.is_value(self) -> Bool { @kind.is_value() }

// Whether a total could have it as a figure.
pub fn Mark.is_summable(self) -> Bool { @kind is :number | :duration }

// The values that can't be part of a title, as a date can. A year counts however it was typed,
// until it's taken for a title.
pub fn Mark.is_number_or_boolean(self) -> Bool { @kind is :number | :boolean or @wording is :year }

pub fn Mark.number(self) -> F64? {
  if @kind is :number { F64.from_bits(@key) } else { none }
}

pub fn Mark.is_year(self) -> Bool { @number() is some(number) and is_year_number(number) }

// Whether it's a year as a number or in text.
pub fn Mark.says_year(self) -> Bool { @is_year() or @wording is :year }

pub fn is_year_number(number: F64) -> Bool {
  1900.0 <= number <= 2100.0 and number == number.floor()
}

pub fn Kind.clashes_with(self, other: Kind) -> Bool {
  self != other and self is not :unknown and other is not :unknown
}

test "texts are the same if they differ only in case and spacing" {
  var words = Vocabulary.new()
  price = try words.mark(:text("Unit price"), 0)
  expect price.says_same(try words.mark(:text(each(" UNIT\n price", "unit\u{a0}price")), 1))
  expect not price.says_same(try words.mark(:text("Unit cost"), 2))
  expect words.mark(each(Cell.text("N/A"), Cell.error("#REF!")), 3)?.kind == :unknown
}

expect wording_of(each("* estimated", "source: census", "page 2")) == :note
expect wording_of("all sums in euros") == :sentence
expect wording_of(each("source", "notes", "acme ltd.", "price (eur)")) == :plain
expect wording_of("customer:") == :prompt
expect cue_of(each("page 1", "page 1 of 2", "page 1/2", "page 1 / 2")) == :page_number
expect cue_of(each("page eight", "page 3 girls", "page views 7", "notes: x", "re: plan")) is none
