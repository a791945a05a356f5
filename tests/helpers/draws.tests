// Draws the parts of a sheet at random.

import random { Rng }

pub fn pick(edit rng: Rng, choices: [Text]) -> Text { choices[rng.below(choices.size)] }

// Puts a number that isn't a year in place of each `N` of a row.
pub fn filled_in(edit rng: Rng, record: Str) -> Text {
  record.split('|').map(cell => cell.replace("N", "{rng.below(1000)}")).join("|")
}

// Draws `count` records. Each has one of `first_cells`, and then `rest`.
pub fn records_of(edit rng: Rng, count: Int, first_cells: [Text], rest: Str) -> List<Text> {
  List.filled_by(count, _ => filled_in(edit rng, "{pick(edit rng, first_cells)}|{rest}"))
}

// What the first field of a table of figures may hold. The year differs from the one in
// `report_shapes`, since one year across a row is a merged title.
pub const first_fields: List<Text> = ["name N", "2026-01-05", "N", "2010"]
