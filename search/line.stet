// A row or a column, and what can be told from it alone.

import ./mark { Mark }

// The marks that one row or column has within some bounds, in order. A blank one is never a Line.
pub data Line { at: Size, marks: [Mark] } where marks.size > 0

pub fn Line.says_same(self, other: Line) -> Bool {
  @marks.size == other.marks.size
    and @marks.all(mark => other.mark_at(mark.at) is some(twin) and twin.says_same(mark))
}

pub fn Line.keys(self) -> List<u64> { @marks.map(mark => mark.key) }

pub fn Line.has_title(self) -> Bool { @marks.any(mark => mark.wording is :title) }

// Whether it's a record with no figures, which is no evidence about its table.
pub fn Line.is_absence(self) -> Bool { @marks.any(mark => mark.wording is :stand_in) }

// These four ask whether a line could hold figures. They differ in which cells count:
//
//                                 "n/a" or an error   a year   a value in the first cell
//   has_value                     no                  yes      yes
//   has_value_after_first         no                  yes      no
//   not is_all_text               yes                 yes      yes
//   has_more_than_text_and_years  yes                 no       yes
pub fn Line.has_value(self) -> Bool { @marks.any(mark => mark.is_value()) }

// The first cell may be a date or a number that only says which record this is.
pub fn Line.has_value_after_first(self) -> Bool { @marks[1..].any(mark => mark.is_value()) }

// A placeholder stands where a value would, so a line that has one is likelier to be a record.
pub fn Line.is_all_text(self) -> Bool { @marks.all(mark => mark.kind is :text) }

// A line of just text and years could still be a heading, since a year may be a label.
pub fn Line.has_more_than_text_and_years(self) -> Bool {
  @marks.any(mark => mark.kind is not :text and not mark.is_year())
}

pub fn Line.value_count(self) -> Int { @marks.count(mark => mark.is_value()) }

// Whether it says just one year, in one cell or along a merged one, as a title may.
pub fn Line.is_year_throughout(self) -> Bool {
  @marks[0].says_year() and @marks.all(mark => mark.says_same(@marks[0]))
}

// Whether its only cell is a year in `field`, as the name of a section may be.
pub fn Line.is_year_alone_at(self, field: Int) -> Bool {
  @marks is [mark] and mark.at == field and mark.says_year()
}

// Returns its year if that's a number and all the rest is text, as in "Country" and 2020.
pub fn Line.year_among_text(self) -> Mark? {
  if @marks.count(mark => mark.kind is not :text) != 1 { return none }
  @marks.first_where(mark => mark.is_year())
}

// Whether it holds just a text or a year, as the name of a section does.
pub fn Line.is_lone_name(self) -> Bool {
  @marks is [mark] and (not mark.is_value() or mark.says_year())
}

// Whether it's a lone name that's in `field` or before it.
pub fn Line.is_name_by(self, field: Int) -> Bool { @is_lone_name() and @marks[0].at <= field }

// Whether it's a lone name that stands over the start of a wider `record`, or to its left.
pub fn Line.could_name(self, record: Line) -> Bool {
  @is_name_by(record.marks[0].at) and @marks[0].at < record.marks[record.marks.size - 1].at
}

// Whether `test` holds of any of its marks and the one that `other` has in the same field.
pub fn Line.any_pair(self, other: Line, test: fn(Mark, Mark) -> Bool) -> Bool {
  @marks.any(mark => other.mark_at(mark.at) is some(twin) and test(mark, twin))
}

pub fn Line.mark_at(self, field: Int) -> Mark? { find_mark(@marks, field) }

pub fn find_mark(marks: [Mark], at: Int) -> Mark? {
  mark = try marks.get(marks.partition_point(each => each.at < at))
  if mark.at == at { mark } else { none }
}
