// Gathers fragments into tables.

import ./bounds { Position }
import ./fragment { Fragment, Heading, fragments_at }

pub spec fn could_be_table(group: [Fragment]) -> Bool {
  group.size > 0 and every fragment in group {
    fragment.heading == group[0].heading and (fragment.is_joinable() or group.size == 1)
  }
}

// No two of the groups could be joined.
pub spec fn are_all_different(groups: [List<Fragment>]) -> Bool {
  every second in 0..groups.size {
    every first in 0..second {
      every one in groups[first] {
        every other in groups[second] {
          not (one.is_joinable() and other.is_joinable() and one.heading == other.heading)
        }
      }
    }
  }
}

pub spec fn are_in_order(groups: [List<Fragment>]) -> Bool {
  every second in 0..groups.size {
    every first in 0..second {
      any fragment in groups[first] {
        every later in groups[second] { fragment.piece.bounds.starts_by(later.piece.bounds) }
      }
    }
  }
}

// Returns the pieces of each table. Fragments belong together if they run the same way, have the
// same heading, and aren't pinned apart.
pub fn join(fragments: [Fragment]) -> List<List<Fragment>> {
  claim every group in result { could_be_table(group) }
  claim are_all_different(result)
  claim are_in_order(result)
  claim every group in result {
    every fragment in group { fragments.has(fragment) }
  }

  claim every fragment in fragments {
    any group in result { group.has(fragment) }
  }

  claim every at: Position {
    result.sum(group => fragments_at(group, at)) == fragments_at(fragments, at)
  }

  var groups = List<List<Fragment>>(), by_heading = Map<Heading, Size>()
  ordered = fragments.sorted_by(fragment => (fragment.piece.bounds.top, fragment.piece.bounds.left))
  for done, fragment in ordered {
    invariant every group in groups { could_be_table(group) }
    invariant every group in groups {
      every later in ordered[done..] { group[0].piece.bounds.starts_by(later.piece.bounds) }
    }

    invariant every second in 0..groups.size {
      every first in 0..second {
        every later in groups[second] {
          groups[first][0].piece.bounds.starts_by(later.piece.bounds)
        }
      }
    }

    invariant every heading, group in by_heading {
      group < groups.size and groups[group][0].is_joinable() and groups[group][0].heading == heading
    }

    invariant every at, group in groups {
      if group[0].is_joinable() { by_heading.get(group[0].heading) == at }
    }

    invariant every group in groups {
      every each in group { fragments.has(each) }
    }

    invariant every earlier in ordered[..done] {
      any group in groups { group.has(earlier) }
    }

    invariant every at: Position {
      groups.sum(group => fragments_at(group, at)) == fragments_at(ordered[..done], at)
    }

    if fragment.is_joinable() and by_heading.get(fragment.heading) is some(group) {
      groups[group].push(fragment)
    } else {
      if fragment.is_joinable() { by_heading[fragment.heading] = groups.size }
      groups.push([fragment])
    }
  }

  paged = groups.map(group => in_page_order(group))
  prove every at, group in groups {
    paged[at].has(group[0]) and every each in paged[at] { group.has(each) }
  }

  paged
}

// Pieces that lie side by side form a band, which is read from left to right even if a title has
// pushed the left one down. `fragments` comes in order of their tops.
fn in_page_order(fragments: [Fragment]) -> List<Fragment> {
  claim is_permutation(result, fragments)
  claim every at: Position { fragments_at(result, at) == fragments_at(fragments, at) }

  var band_tops = List<Int>(), band_bottom = Int.min_value()
  for each in fragments {
    if each.piece.bounds.top >= band_bottom { band_tops.push(each.piece.bounds.top) }
    band_bottom = max(band_bottom, each.piece.bounds.bottom)
  }

  fragments.sorted_by(
    each => (band_tops.partition_point(top => top <= each.piece.bounds.top), each.piece.bounds.left)
  )
}
