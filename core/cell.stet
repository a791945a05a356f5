// The values that a sheet holds.

import time
import unicode

pub type Cell =
  | empty
  | text(Text)
  | number(F64)
  | boolean(Bool)
  | date(time.Date)
  | moment(Moment)
  | duration(Duration)
  | error(Text)  // What a failed formula shows, such as "#DIV/0!".

// Text that's only white space is empty too, since nobody who looks at the sheet can see it.
pub fn Cell.is_empty(self) -> Bool {
  self is :empty or (self is :text(text) and unicode.trim(text).is_empty())
}

pub Cell is Shown {
  fn text(self) -> Text {
    match self {
      :empty => ""
      :text(text) | :error(text) => text
      :number(number) => "{number}"
      :boolean(value) => "{value}"
      :date(date) => "{date}"
      :moment(moment) => "{moment}"
      :duration(duration) => "{duration}"
    }
  }
}

expect Cell.text(each("", " \t", "\u{a0}")).is_empty()
expect not each(Cell.text(" a "), Cell.number(0.0), Cell.boolean(false), Cell.error("")).is_empty()
