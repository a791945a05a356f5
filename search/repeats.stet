// Gives credit to a reading whose heading is also the heading of another region. That settles
// pieces which are too short to show which way they run.

import ../core/layout { Region }
import ./score { Candidate, rank }

// How many regions have each heading, when each is read on its own.
pub type Repeats { counts: Map<List<u64>, Int> }

pub fn Repeats.new(regions: [Region]) -> Repeats {
  var counts = Map<List<u64>, Int>()
  for region in regions {
    if not region.heading_key.is_empty() { counts.increment(region.heading_key) }
  }

  Repeats { counts }
}

// Takes the readings of one region, best first, and ranks them again. It `is_counted` if it's one
// of the regions that `new` was given.
pub fn Repeats.credit(
  self,
  take readings: List<Candidate>,
  is_counted: Bool = true,
) -> List<Candidate> {
  claim result.size == (old readings).size

  for at, edit reading in readings {
    own = if at == 0 and is_counted { 1 } else { 0 }
    if @counts.get(reading.region.heading_key) is some(count) and count > own {
      // A whole heading seldom repeats by chance, so it removes most of the doubt.
      reading.region.score += (100 - reading.region.score) * 3 / 4
      if reading.form is :short { reading.form = :table }
    }
  }

  rank(edit readings)
  readings
}
