// Draws the parts of a sheet at random.

import random { Rng }

pub fn pick(edit rng: Rng, choices: [Text]) -> Text { choices[rng.below(choices.size)] }

// Puts a number that isn't a year in place of each `N` of a row.
pub fn filled_in(edit rng: Rng, record: Str) -> Text {
  record.split('|').map(cell => cell.replace("N", "{rng.below(1000)}")).join("|")
}
