// Records that have one word, such as "absent", or just placeholders, for all their figures.

import random { Rng }
import sheet_tables { Cell }
import ../helpers/draws { pick }
import ../helpers/outlines { summary }
import ../helpers/reports {
  ReportRow, is_read_well, new_table, report_shapes, rows_with, with_spacer,
}
import ../helpers/sheets { drawn }

test "a record with no figures doesn't turn its table" {
  records = each(
    "Al|64|71; Bo|absent|absent; Cy|58|80; Di|90|62",
    "Bo|absent|absent; Al|64|71; Cy|58|80; Di|90|62",
    "Al|64|71; Cy|58|80; Di|90|62; Bo|absent|absent",
  )
  expect summary("Pupil|Maths|Art; {records}") == "A1:C5 down [Pupil|Maths|Art] 4"
}

test "a record with no figures doesn't start a table after a blank row" {
  word = each("absent", "n/a")
  expect summary("Pupil|Maths|Art; Al|64|71; Bo|55|60;; Cy|{word}|{word}; Di|90|62; Ed|70|75")
    == "A1:C7 down [Pupil|Maths|Art] 5"
}

test "a field of different words still shows that a table runs across" {
  expect summary("Name|Ann|Bob; Age|34|51; Town|Oslo|Rome; Height|170|182")
    == "A1:C4 across [Name|Age|Town|Height] 2"
}

test "a group's name in each of its cells still starts a heading after a blank row" {
  expect summary(
    "Item|Net|Gross; Nuts|4|5; Pins|6|7;; Region|Sales|Sales; |Q1|Q2; North|1|2; South|3|4"
  ) == "A1:C3 down [Item|Net|Gross] 2, A5:C8 down [Region|Sales / Q1|Sales / Q2] 2"
}

test "a heading that says a word twice is still a heading" {
  (lower, names) = each(
    ("Region|Size|Size; |cm|cm; North|1|2; South|3|4", "Region|Size / cm|Size / cm"),
    ("Region|Qty|Qty|Qty; North|1|2|7; South|3|4|9", "Region|Qty|Qty|Qty"),
    ("Task|Who|Who; Oil|Ann|Bob; Saw|Cy|Di", "Task|Who|Who"),
    ("Task|Done|Done; Oil|true|false; Saw|true|true", "Task|Done|Done"),
  )
  expect summary("Item|Net|Gross; Nuts|4|5; Pins|6|7;; {lower}").ends_with("down [{names}] 2")

  page = "Item|Qty|Qty; Nuts|4|5; Pins|6|7"
  expect summary("{page};; {page}") == "A1:C3+A5:C7 down [Item|Qty|Qty] 4"
  expect summary("Name|Town|Role; Ann|Oslo|Cook; Bo|Rome|Clerk;; {page}")
    == "A1:C3 down [Name|Town|Role] 2, A5:C7 down [Item|Qty|Qty] 2"
}

test "one unit for every field is still a line of the heading" {
  expect summary("Name|Up|Round; |cm|cm; Al|120|60; Bo|130|63")
    == "A1:C4 down [Name|Up / cm|Round / cm] 2"
  expect summary("||Up|Round; ||cm|cm;; Al||120|60; Bo||130|63")
    == "A1:D5 down [|Up / cm|Round / cm] 2"
}

test "a merged footer isn't a record with no figures" {
  expect summary("Item|Net|Gross; Nuts|4|5; Pins|6|7; Draft|Draft|Draft")
    == "A1:C3 down [Item|Net|Gross] 2, Draft, Draft, Draft"
}

test "a table that runs across only turns if all of its fields of text have one value" {
  expect summary("Name|Ann|Bob; Age|34|51; Town|Oslo|Oslo; Role|Cook|Clerk; Height|170|182")
    == "A1:C5 across [Name|Age|Town|Role|Height] 2"
}

test "a record with no figures may have other text, be one of many, or be beside another table" {
  expect summary("Pupil|Class|Maths|Art; Al|4a|64|71; Bo|4b|ill|ill; Cy|4b|58|80")
    == "A1:D4 down [Pupil|Class|Maths|Art] 3"
  many = "Bo|absent|absent;".repeat(30)
  expect summary("Pupil|Maths|Art;; {many} Al|64|71; Cy|58|80;; {many}")
    == "A1:C65 down [Pupil|Maths|Art] 62"
  expect summary("Pupil|Maths|Art||Item|Count; Al|1|2||Nuts|1; Bo|ill|ill||Pins|2; Cy|3|4||Caps|3")
    == "A1:C4 down [Pupil|Maths|Art] 3, E1:F4 down [Item|Count] 3"
}

test "a first record of placeholders isn't a heading" {
  expect summary("Bo|Oslo|n/a|n/a; Al|Rome|64|71; Cy|Lima|58|80") == "A1:D3 down [|||] 3"
}

test "a record with no figures doesn't part a later page at its spacer" {
  page = "Task|Done||Due;; Oil|true||2026-01-05"
  expect summary("{page}; {page}; Saw|n/a||n/a") == "A1:D3+A4:D7 down [Task|Done|Due] 3"
  expect summary("|Q1||Q2;; Al|7||2; Note:|Rounded; |Q1||Q2;; Bo|ill||ill; Cy|4||6; Di|5||1")
    == "A1:D3+A5:D9 down [|Q1|Q2] 4, Note:, Rounded"
}

// Draws reports, and adds records that have no figures. One that was read well without them has to
// read the same with them, and have them among its records.

const words: List<Text> = ["absent", "x", "did not sit the exam", "(sick)", "n/a", "-"]

// Returns a record that has `word` for each figure after its first field.
fn without_figures(record: ReportRow, word: Str) -> ReportRow {
  var cells = copy record.cells
  for edit cell in cells[1..] {
    if cell is not :text(_) | :empty { cell = Cell.text(word) }
  }

  ReportRow { cells, purpose: :record }
}

// Each goes straight over or under another record, so it may start or end a section or a page.
fn with_absences(edit rng: Rng, take rows: List<ReportRow>) -> List<ReportRow> {
  model = rows[rows_with(rows, [:record])[0]]
  for _ in 0..1 + rng.below(3) {
    record = rng.choice(rows_with(rows, [:record])) else panic("a report has records")
    rows.insert(record + rng.below(2), without_figures(model, pick(edit rng, words)))
  }

  rows
}

test "records with no figures don't change how a table is read" (seed: u64) {
  var rng = random.new(seed), tried = 0
  for (heading, figures) in report_shapes.filter(
    shape => shape.1.split('|').filter(cell => not cell.has(' ')).size > 1
  ) {
    var rows = new_table(edit rng, heading, figures)
    if rng.below(2) == 0 { rows.retain(row => row.purpose is not :name) }
    if rng.below(3) == 0 { rows = with_spacer(edit rng, rows, figures.count("|") + 2) }
    is_pinned = rng.below(5) == 0
    if not is_read_well(rows, is_pinned) { continue }
    tried += 1
    rows = with_absences(edit rng, rows)
    if not is_read_well(rows, is_pinned) {
      panic("this is only read well without its absences: {drawn(rows.map(row => row.cells))}")
    }
  }

  expect tried > 0
}
