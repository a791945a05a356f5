// Tables that give a group's date or number once, and not on each of its records.

import random
import ../helpers/draws { filled_in, pick }
import ../helpers/outlines { summary }
import ../helpers/reports { ReportRow, is_read_well, rows_of }
import ../helpers/statements { statement }

const ledger = "Date|Payee|Out; 2026-01-02|Shop|20; |Cafe|5; Total||25;;"
  + "2026-01-03|Fuel|40; |Bus|2; Total||42;; 2026-01-04|Shop|30; |Cafe|3; Total||33;;"
  + "2026-01-05|Fuel|10; |Bus|2; Total||12"

test "a ledger stays whole with a total and a blank row after each day" {
  var drawing = copy ledger
  if each(false, true) {
    for day in 2..=5 { drawing = drawing.replace("2026-01-0{day}", "{1039 + day}") }
  }

  expect summary(drawing) == "A1:C16 down [Date|Payee|Out] 12"
  found = statement(drawing)
  expect found.records.rows.map(row => row.cells[0])
    == [0, 0, 3, 3, 6, 6, 9, 9].map(record => found.table.body[record][0])
  expect found.totals() == ["4 covers 2 3", "8 covers 6 7", "12 covers 10 11", "16 covers 14 15"]
}

test "a day may have many payments, or go on over the page" {
  day = "2026-01-02|Shop|20; {"|Cafe|5;".repeat(11)} Total||75;;"
  expect summary("Date|Payee|Out; {day.repeat(3)}") == "A1:C42 down [Date|Payee|Out] 39"
  expect summary(ledger.replace("|Bus|2; Total||42", "; Date|Payee|Out; |Bus|2; Total||42"))
    == "A1:C6+A8:C18 down [Date|Payee|Out] 12"
}

test "a day may have one payment, with several blank rows after its total" {
  day = "2026-01-02|Shop|20; Total||20;{each(";;", ";;;")}"
  expect statement("Date|Payee|Out; {day.repeat(6)}").roles() == "dt".repeat(6)
}

test "a short pivot by year runs down" {
  pivot = "Year|Region|Units|Sales; 2025|North|4|40; |South|5|50; 2025 Total||9|90;"
    + "2026|North|3|30; |South|7|70; 2026 Total||10|100; Grand Total||19|190"
  expect summary(pivot) == "A1:D8 down [Year|Region|Units|Sales] 7"
}

test "a footnote under the last total stays out, however long the day is" {
  drawing = "Date|Payee|Out; 2026-01-02|Shop|20; {"|Cafe|5;".repeat(11)}; Total||75; Source: x"
  expect summary(drawing) == "A1:C15 down [Date|Payee|Out] 13, Source: x"
}

// Draws tables whose groups are named by dates or numbers. Each has to be read whole, whether a
// group's name is on all of its records or just on the first.

// Each has a heading, and the rest of a record and of a total. `N` stands for any number.
const shapes: List<(Text, Text, Text)> = [
  ("Key|Sum", "N", "N"),
  ("Key|In|Out", "N|N", "N|N"),
  ("Key|Payee|Sum", "firm N|N", "|N"),
  ("Key|Sum|Payee", "N|firm N", "N"),
  ("Key|Payee|Note|Q1|Q2|Q3", "firm N|note N|N|N|N", "||N|N|N"),
]

fn name_of(kind: Int, group: Int) -> Text {
  match kind {
    0 => "2026-01-{10 + group}"
    1 => "{1041 + group}"
    else => "{2001 + group}"
  }
}

fn blank_rows(count: Int) -> List<ReportRow> {
  List.filled(count, ReportRow { cells: [], purpose: :outside })
}

// Any group may lie inside an outer one, have a total, or go on over the page.
fn grouped_table(seed: u64, shape: Size, is_named_once: Bool) -> List<ReportRow> {
  var rng = random.new(seed)
  (labels, figures, sums) = shapes[shape]
  has_outer = rng.below(4) == 0
  indent = if has_outer { "|" } else { "" }
  heading = rows_of(if has_outer { "Region|{labels}" } else { labels }, :heading)
  (kind, most_records, is_paged) =
    (rng.below(3), 1 + rng.below(4) * rng.below(6), rng.below(4) == 0)
  (label, between_groups) = (pick(edit rng, ["", "Total", "Total", "K total"]), rng.below(4))

  var rows = rows_of(pick(edit rng, ["", "Ledger;", "Ledger;;"]), :outside) + heading
  for group in 0..1 + rng.below(8) {
    name = name_of(kind, group)
    for at in 0..(if group == 0 { 2 } else { 1 }) + rng.below(most_records) {
      if is_paged and at > 1 and rng.below(4) == 0 { rows += blank_rows(1) + heading }
      outer = if has_outer and at == 0 and group % 3 == 0 { "land {group}" } else { "" }
      key = if is_named_once and at > 0 { "" } else { name }
      rows += rows_of("{outer}{indent}{key}|{filled_in(edit rng, figures)}", :record)
    }

    if not label.is_empty() {
      rows += rows_of("{indent}{label.replace("K", name)}|{filled_in(edit rng, sums)}", :record)
    }

    rows += blank_rows(between_groups)
  }

  rows + rows_of(pick(edit rng, ["", "Source: the bank"]), :outside)
}

test "naming each group once doesn't change which tables are found" (seed: u64) {
  for shape in 0..shapes.size {
    expect is_read_well(grouped_table(seed, shape, is_named_once: false), is_pinned: false)
    expect is_read_well(grouped_table(seed, shape, is_named_once: true), is_pinned: false)
  }
}
