// Decides what each record of a table is.

import ../core/table { Table }
import ./wording { is_lone_name, is_plain_total }

pub type Role = data | section_name | total

// What lies straight above a record in the sheet.
pub data Place { tops_piece: Bool, is_under_blank: Bool }

pub fn places_of(table: Table) -> List<Place> {
  var places = List<Place>()
  for piece in table.pieces {
    var above = piece.heading_lines.last()
    for at, line in piece.record_lines {
      places.push(Place {
        tops_piece: at == 0,
        is_under_blank: above is some(last) and line - last > 1,
      })

      above = line
    }
  }

  places
}

pub fn roles_of(table: Table, places: [Place]) -> List<Role> {
  var roles = List<Role>()
  for record, cells in table.body {
    may_name = table.orientation is :down
      and record < table.body.size - 1
      and may_open_section(roles, places[record])
    roles.push(
      if may_name and is_lone_name(cells) {
        :section_name
      } else if is_plain_total(cells) {
        :total
      } else {
        :data
      }
    )
  }

  if roles.has(:data) {
    roles
  } else {
    roles.map(role => if role is :total { :data } else { role })
  }
}

// Anywhere else, a name by itself is likelier to be a record whose values are missing.
fn may_open_section(above: [Role], place: Place) -> Bool {
  above.is_empty() or above[0] is :section_name or above.last() == :total or place.is_under_blank
}
