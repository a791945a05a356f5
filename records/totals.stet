// Finds the data that each total covers, and checks its figures.

import ../core/cell { Cell }
import ./roles { Place, Role }
import ./runs { Runs }
import ./tally { Figure, Run }
import ./wording { figures_of }

pub data Total {
  // Its number in the table's body, from 0.
  record: Size,
  // It covers the table's rows of data from `first_row`, and stops short of `end_row`. Totals may
  // each cover the whole table, so lists of their records could far outgrow it.
  first_row: Size,
  end_row: Size,
  // Its figures that disagree with those rows, in order.
  mismatches: List<Mismatch>,
}

// `sum` is NaN if an infinity or NaN is among the numbers that were added.
pub data Mismatch { field: Size, figure: F64, sum: F64 }

pub fn totals_of(body: [List<Cell>], roles: [Role], places: [Place]) -> List<Total> {
  if not roles.has(:total) { return [] }
  var runs = Runs.new(body[0].size), leading = List<Size>(), totals = List<Total>()
  for record, cells in body {
    if places[record].tops_piece { runs.add_start() }
    if roles[record] is :total {
      figures = figures_of(cells)
      if runs.best_for(figures) is some(run) {
        totals.push(checked(record, figures, run))
      } else {
        leading.push(record)
      }
    }

    if roles[record] is :data { runs.add_data(cells) } else { runs.add_start() }
  }

  // Those with no data above them cover all of it.
  leading.map(record => checked(record, figures_of(body[record]), runs.whole())) + totals
}

fn checked(record: Size, figures: [Figure], run: Run) -> Total {
  mismatches = figures.filter(figure => not run.agrees_with(figure)).map(figure => Mismatch {
    field: figure.field,
    figure: figure.number,
    sum: run.sum(figure.field),
  })

  Total { record, first_row: run.start.rows, end_row: run.end.rows, mismatches }
}
