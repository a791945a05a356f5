// Gathers regions into tables.

import ./bounds { Orientation, Position }
import ./layout { Region, regions_at }

pub spec fn could_be_table(group: [Region]) -> Bool {
  group.size > 0 and every region in group {
    region.orientation == group[0].orientation and (region.may_join or group.size == 1)
  }
}

pub spec fn are_in_order(groups: [List<Region>]) -> Bool {
  every second in 0..groups.size {
    every first in 0..second {
      any region in groups[first] {
        every later in groups[second] { region.bounds.starts_by(later.bounds) }
      }
    }
  }
}

// Returns the pieces of each table. Regions belong together if they run the same way, have the same
// heading, and aren't pinned apart.
pub fn join(regions: [Region]) -> List<List<Region>> {
  claim every group in result { could_be_table(group) }
  claim are_in_order(result)
  claim every region in regions {
    any group in result { group.has(region) }
  }

  claim every at: Position {
    result.sum(group => regions_at(group, at)) == regions_at(regions, at)
  }

  var groups = List<List<Region>>(), by_heading = Map<(Orientation, List<u64>), Size>()
  ordered = regions.sorted_by(region => (region.bounds.top, region.bounds.left))
  for done, region in ordered {
    invariant every group in groups { could_be_table(group) }
    invariant every group in groups {
      every later in ordered[done..] { group[0].bounds.starts_by(later.bounds) }
    }

    invariant every second in 0..groups.size {
      every first in 0..second {
        every later in groups[second] { groups[first][0].bounds.starts_by(later.bounds) }
      }
    }

    invariant every heading, group in by_heading {
      group < groups.size
        and groups[group][0].may_join
        and groups[group][0].orientation == heading.0
    }

    invariant every earlier in ordered[..done] {
      any group in groups { group.has(earlier) }
    }

    invariant every at: Position {
      groups.sum(group => regions_at(group, at)) == regions_at(ordered[..done], at)
    }

    key = (region.orientation, region.heading_key)
    if region.is_joinable() and by_heading.get(key) is some(group) {
      groups[group].push(region)
    } else {
      if region.is_joinable() { by_heading[key] = groups.size }
      groups.push([region])
    }
  }

  groups.map(group => in_page_order(group))
}

// Pieces that lie side by side form a band, which is read from left to right even if a title has
// pushed the left one down. `pieces` comes in order of their tops.
fn in_page_order(pieces: [Region]) -> List<Region> {
  claim is_permutation(result, pieces)
  claim every at: Position { regions_at(result, at) == regions_at(pieces, at) }

  var band_tops = List<Int>(), band_bottom = Int.min_value()
  for piece in pieces {
    if piece.bounds.top >= band_bottom { band_tops.push(piece.bounds.top) }
    band_bottom = max(band_bottom, piece.bounds.bottom)
  }

  pieces.sorted_by(
    piece => (band_tops.partition_point(top => top <= piece.bounds.top), piece.bounds.left)
  )
}
