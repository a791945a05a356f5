// Keeps the runs that could end at a record, as a table is read from the top.

import ../core/cell { Cell }
import ./tally { Figure, Run, Tally }

const nearest_starts = 50

pub type Runs { top: Tally, starts: List<Tally> = [], now: Tally }

pub spec fn Runs.is_of(self, data: [List<Cell>]) -> Bool {
  @top.rows == 0
    and @top.is_of(data)
    and @now.is_of(data)
    and every start in @starts { start.is_of(data) and start.rows <= @now.rows }
}

pub fn Runs.rows(self) -> Size { @now.rows }

pub fn Runs.new(fields: Size) -> Runs { Runs { top: Tally.new(fields), now: Tally.new(fields) } }

pub fn Runs.add_data(edit self, row: [Cell]) { @now.add(row) }

pub fn Runs.add_start(edit self) {
  if @starts.size == nearest_starts { _ = @starts.remove(0) }
  @starts.push(@now)
}

// Returns the run of all the data so far, even if that's none.
pub fn Runs.whole(self) -> Run { Run { start: @top, end: @now } }

// Returns the run that a total with these figures covers, or none if there's no data yet.
pub fn Runs.best_for(self, figures: [Figure]) -> Run? {
  claim every data: List<List<Cell>> {
    if @is_of(data) and result is some(run) { run.is_of(data) }
  }

  runs = @shortest_first()
  best = try runs.max_by(run => figures.count(figure => run.agrees_with(figure)))
  if figures.is_empty() or figures.any(figure => best.agrees_with(figure)) { return best }
  nearest(runs, figures[0])
}

// Whether there are figures, and they all agree with one run. A single record's could be chance.
pub fn Runs.add_up_to(self, figures: [Figure]) -> Bool {
  not figures.is_empty()
    and @shortest_first()
      .any(run => run.size() >= 2 and figures.all(figure => run.agrees_with(figure)))
}

fn Runs.shortest_first(self) -> List<Run> {
  claim every run in result {
    identical(run.end, @now)
      and (identical(run.start, @top) or any start in @starts { identical(run.start, start) })
  }

  var runs = List<Run>()
  for start in reverse @starts { runs.push(Run { start, end: @now }) }
  runs.push(@whole())
  runs.filter(run => run.size() > 0)
}

// A tie goes to the earlier run.
fn nearest(take runs: List<Run>, figure: Figure) -> Run {
  claim any run in old runs { identical(result, run) }

  var best = 0, least = runs[0].distance_from(figure)
  for at, run in runs {
    distance = run.distance_from(figure) else continue
    if least is some(other) and other.compare(distance) <= 0 { continue }
    best = at
    least = distance
  }

  runs[best]
}
