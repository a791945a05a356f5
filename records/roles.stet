// Decides what each record of a table is.

import ../core/cell { Cell }
import ../core/table { Table }
import ./runs { Runs }
import ./wording { figures_of, is_lone_name, is_plain_total, is_possible_total }

pub type Role = data | section_name | total

// What lies straight above a record in the sheet.
pub data Place { tops_piece: Bool, is_under_blank: Bool }

pub fn places_of(table: Table) -> List<Place> {
  var places = List<Place>()
  for piece in table.pieces {
    var above = piece.heading_lines.last()
    for at, line in piece.record_lines {
      places.push(Place {
        tops_piece: at == 0,
        is_under_blank: above is some(last) and line - last > 1,
      })

      above = line
    }
  }

  places
}

// Keeps the roles that are `set`, and works out the others around them.
pub fn roles_of(table: Table, places: [Place], set: [Role?]) -> List<Role> {
  proved require set.size == table.body.size
  claim result.size == table.body.size
  claim every record, role in result { set[record] is none or set[record] == role }

  var roles = List<Role>(), runs = Runs.new(table.body.first()?.size else 0)
  for record, cells in table.body {
    if places[record].tops_piece { runs.add_start() }
    may_name = table.orientation is :down
      and record < table.body.size - 1
      and may_open_section(roles, places[record])
    role = set[record] else guessed_role(cells, may_name, runs)
    if role is :data { runs.add_data(cells) } else { runs.add_start() }
    roles.push(role)
  }

  if roles.has(:data) { return roles }

  // With nothing to add up, what looked like totals are the data.
  List.filled_by(roles.size, at => if roles[at] is :total and set[at] is none {
    :data
  } else {
    roles[at]
  })
}

fn guessed_role(cells: [Cell], may_name: Bool, runs: Runs) -> Role {
  if may_name and is_lone_name(cells) { return :section_name }
  is_total =
    is_plain_total(cells) or (is_possible_total(cells) and runs.add_up_to(figures_of(cells)))
  if is_total { :total } else { :data }
}

// Anywhere else, a name by itself is likelier to be a record whose values are missing.
fn may_open_section(above: [Role], place: Place) -> Bool {
  above.is_empty() or above[0] is :section_name or above.last() == :total or place.is_under_blank
}
