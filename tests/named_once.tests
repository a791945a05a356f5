// Draws tables whose groups are named by dates or numbers. Each has to be read whole, whether a
// group's name is on all of its records or just on the first.

import random
import ./helpers/draws { filled_in, pick }
import ./helpers/reports { ReportRow, is_read_well, rows_of }

// Each has a heading, and the rest of a record and of a total. `N` stands for any number.
const shapes: List<(Text, Text, Text)> = [
  ("Key|Sum", "N", "N"),
  ("Key|In|Out", "N|N", "N|N"),
  ("Key|Payee|Sum", "firm N|N", "|N"),
  ("Key|Sum|Payee", "N|firm N", "N"),
  ("Key|Payee|Note|Q1|Q2|Q3", "firm N|note N|N|N|N", "||N|N|N"),
]

fn name_of(kind: Int, group: Int) -> Text {
  match kind {
    0 => "2026-01-{10 + group}"
    1 => "{1041 + group}"
    else => "{2001 + group}"
  }
}

fn blank_rows(count: Int) -> List<ReportRow> {
  List.filled(count, ReportRow { cells: [], purpose: :outside })
}

// Any group may lie inside an outer one, have a total, or go on over the page.
fn grouped_table(seed: u64, shape: Size, is_named_once: Bool) -> List<ReportRow> {
  var rng = random.new(seed)
  (labels, figures, sums) = shapes[shape]
  has_outer = rng.below(4) == 0
  indent = if has_outer { "|" } else { "" }
  heading = rows_of(if has_outer { "Region|{labels}" } else { labels }, :heading)
  (kind, most_records, is_paged) =
    (rng.below(3), 1 + rng.below(4) * rng.below(6), rng.below(4) == 0)
  (label, between_groups) = (pick(edit rng, ["", "Total", "Total", "K total"]), rng.below(4))

  var rows = rows_of(pick(edit rng, ["", "Ledger;", "Ledger;;"]), :outside) + heading
  for group in 0..1 + rng.below(8) {
    name = name_of(kind, group)
    for at in 0..(if group == 0 { 2 } else { 1 }) + rng.below(most_records) {
      if is_paged and at > 1 and rng.below(4) == 0 { rows += blank_rows(1) + heading }
      outer = if has_outer and at == 0 and group % 3 == 0 { "land {group}" } else { "" }
      key = if is_named_once and at > 0 { "" } else { name }
      rows += rows_of("{outer}{indent}{key}|{filled_in(edit rng, figures)}", :record)
    }

    if not label.is_empty() {
      rows += rows_of("{indent}{label.replace("K", name)}|{filled_in(edit rng, sums)}", :record)
    }

    rows += blank_rows(between_groups)
  }

  rows + rows_of(pick(edit rng, ["", "Source: the bank"]), :outside)
}

test "naming each group once doesn't change which tables are found" (seed: u64) {
  for shape in 0..shapes.size {
    expect is_read_well(grouped_table(seed, shape, is_named_once: false), is_pinned: false)
    expect is_read_well(grouped_table(seed, shape, is_named_once: true), is_pinned: false)
  }
}
