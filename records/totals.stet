// Finds the data that each total covers, and checks its figures.

import ../core/cell { Cell }
import ./roles { Place, Role }
import ./rows { Row }
import ./runs { Runs }
import ./tally { Figure, Run, add_up_to }
import ./wording { are_figures_of, figures_of, has_figure }

pub data Total {
  // Its number in the table's body, from 0.
  record: Size,
  // It covers the table's rows of data from `first_row`, and stops short of `end_row`. Totals may
  // each cover the whole table, so lists of their records could far outgrow it.
  first_row: Size,
  end_row: Size,
  // Its figures that disagree with those rows, in order.
  mismatches: List<Mismatch>,
}

// `sum` is NaN if an infinity or NaN is among the numbers that were added.
pub data Mismatch { field: Size, figure: F64, sum: F64 }

// It covers some of `data`, and its mismatches are just the figures that those don't add up to.
spec fn Total.checks(self, cells: [Cell], data: [List<Cell>]) -> Bool {
  opaque

  @first_row <= @end_row <= data.size
    and (every each in @mismatches {
      has_figure(cells, each.field)
        and identical(cells[each.field], :number(each.figure))
        and not add_up_to(data[@first_row..@end_row], each.field, each.figure)
    })
    and every field, cell in cells {
      not has_figure(cells, field)
        or (cell is :number(figure) and add_up_to(data[@first_row..@end_row], field, figure))
        or any each in @mismatches { each.field == field }
    }
}

// Totals are checked against the rows as a caller gets them, with their names filled in.
pub spec fn are_totals_of(totals: [Total], body: [List<Cell>], roles: [Role], rows: [Row]) -> Bool {
  data = rows.map(row => row.cells)
  (every total in totals {
    total.record < body.size
      and total.record < roles.size
      and roles[total.record] is :total
      and total.checks(body[total.record], data)
  })
    and every record, role in roles {
      role is not :total or any total in totals { total.record == record }
    }
}

pub fn totals_of(body: [List<Cell>], roles: [Role], places: [Place], rows: [Row]) -> List<Total> {
  proved require roles.size == body.size
  claim are_totals_of(result, body, roles, rows)

  if not roles.has(:total) { return [] }
  spec data = rows.map(row => row.cells)
  var runs = Runs.new(body[0].size), leading = List<Size>(), totals = List<Total>()
  for record, cells in body {
    invariant runs.is_of(data)
    invariant every total in totals {
      total.record < record
        and roles[total.record] is :total
        and total.checks(body[total.record], data)
    }

    invariant every each in leading { each < record and roles[each] is :total }
    invariant every each in 0..record {
      roles[each] is not :total or leading.has(each) or any total in totals { total.record == each }
    }

    if places[record].tops_piece { runs.add_start() }
    if roles[record] is :total {
      figures = figures_of(cells)
      if runs.best_for(figures) is some(run) {
        totals.push(checked(record, cells, figures, run))
      } else {
        leading.push(record)
      }
    }

    if roles[record] is :data { runs.add_data(rows[runs.rows()].cells) } else { runs.add_start() }
  }

  // Those with no data above them cover all of it.
  leading.map(record => checked(record, body[record], figures_of(body[record]), runs.whole()))
    + totals
}

fn checked(record: Size, cells: [Cell], figures: [Figure], run: Run) -> Total {
  proved require are_figures_of(figures, cells)
  claim result.record == record
  claim every data: List<List<Cell>> {
    if run.is_of(data) { result.checks(cells, data) }
  }

  var mismatches = List<Mismatch>()
  for done, figure in figures {
    invariant every each in mismatches {
      any given in figures[..done] {
        given.field == each.field and identical(given.number, each.figure)
      }
    }

    invariant every data: List<List<Cell>> {
      if run.is_of(data) {
        covered = data[run.start.rows..run.end.rows]
        (every each in mismatches { not add_up_to(covered, each.field, each.figure) })
          and every given in figures[..done] {
            add_up_to(covered, given.field, given.number)
              or any each in mismatches { each.field == given.field }
          }
      }
    }

    if run.agrees_with(figure) { continue }
    mismatches.push(Mismatch {
      field: figure.field,
      figure: figure.number,
      sum: run.sum(figure.field),
    })
  }

  Total { record, first_row: run.start.rows, end_row: run.end.rows, mismatches }
}
