// Scores each way of reading a rectangle as a table, from 0 to 100.

import ../core/bounds { Bounds, Orientation }
import ../core/layout { Region }
import ./changes { type_changes }
import ./fields { Fields }
import ./headings {
  first_record, heading_quality, is_unmistakable_heading, natural_depth, stands_out, without_names,
}
import ./line { Line }
import ./record_kinds { record_kinds }
import ./sheet { Sheet }

// A region that scores less is left over.
pub const passing_score = 50

// Each of these is a percentage.
data Evidence { types: Int, heading: Int, margins: Int, shape: Int, fill: Int }

// This gives at most 90 points. The rest are for a heading that repeats (repeats.stet).
fn Evidence.score(self) -> Int {
  (35 * @types + 20 * @heading + 15 * @margins + 15 * @shape + 5 * @fill) / 100
}

// What a region would be if its score were good enough. A `short` one has records, but too few to
// be a table unless its heading repeats another's.
pub type Form = table | short | too_small | not_tabular

pub data Candidate { region: Region, form: Form }

pub fn Candidate.is_table(self) -> Bool { @form is :table and @region.score >= passing_score }

pub fn Candidate.could_run(self, way: Orientation) -> Bool {
  not @is_table() or @region.orientation == way
}

pub fn best_candidate(sheet: Sheet, bounds: Bounds) -> Candidate { candidates(sheet, bounds)[0] }

// Returns the plausible readings of `bounds` that have the orientation and the heading depth, if
// those are given. There's at least one, and the best is first.
pub fn candidates(
  sheet: Sheet,
  bounds: Bounds,
  only: Orientation? = none,
  depth: Size? = none,
) -> List<Candidate> {
  claim result.size > 0

  margins = blank_margins(sheet, bounds)

  // A row that may name a section is no evidence either way, whether it's a record or a field.
  rows = sheet.lines(bounds, :down)
  plain_rows = without_names(rows, max(natural_depth(rows), depth else 0))
  var found = List<Candidate>()
  for orientation in Orientation.all {
    if only is some(wanted) and wanted != orientation { continue }
    lines = sheet.lines(bounds, orientation)
    fields = Fields.new(lines).filled()
    view = View {
      bounds,
      orientation,
      margins,
      is_prose: is_prose(sheet, bounds),
      is_sparse: 100 * rows.sum(row => row.marks.size) < lines.size * fields.size,
      natural_depth: natural_depth(lines),
      cells: plain_rows.sum(row => row.marks.size),
      lines: if orientation is :down { plain_rows } else { lines },
      fields: if orientation is :down { fields } else { plain_rows.map(row => row.at) },
    }

    depths: List<Size> = if depth is some(pinned) {
      [min(pinned, lines.size)]
    } else {
      plausible_depths(lines)
    }

    for each in depths {
      found.push(view.candidate(each, heading_key(orientation, lines[..each], fields)))
    }
  }

  rank(edit found)
  found
}

pub fn rank(edit found: List<Candidate>) {
  claim found.size == (old found).size

  found.sort_by(candidate => (not candidate.is_table(), -candidate.region.score))
}

// Returns the mean score of some regions, weighted by their cells. They can't all be empty.
pub fn mean_score(sheet: Sheet, regions: [Region]) -> Int {
  weighted = regions.sum(region => region.score * sheet.cell_count(region.bounds))
  weighted / regions.sum(region => sheet.cell_count(region.bounds))
}

fn plausible_depths(lines: [Line]) -> List<Size> {
  claim result.size > 0 and result.all(depth => depth <= lines.size)

  if lines.is_empty() { return [0] }
  natural = natural_depth(lines)
  var depths: List<Size> = [natural, 0]
  depths.push_unique(1)
  if natural + 1 < lines.size
      and is_unmistakable_heading(lines[natural], first_record(lines[natural + 1..])) {
    depths.push(natural + 1)
  }

  depths
}

// A rectangle in one orientation. The rows that name sections aren't among its `cells`, nor among
// its `lines` if it runs down, or its `fields` if it runs across.
data View {
  bounds: Bounds,
  orientation: Orientation,
  margins: Int,
  is_prose: Bool,
  is_sparse: Bool,
  natural_depth: Size,
  cells: Int,
  lines: [Line],
  fields: List<Int>,
}

// The credit for a heading of a depth that its lines' shapes don't suggest.
const odd_depth = 60

fn View.candidate(self, depth: Size, take heading_key: List<u64>) -> Candidate {
  require depth <= @lines.size

  region = Region { bounds: @bounds, orientation: @orientation, heading_depth: depth, score: 0 }
  if @lines.is_empty() { return Candidate { region, form: :not_tabular } }

  records = record_kinds(@lines, depth, @orientation)
  quality = heading_quality(@lines, depth, records, @fields, @orientation)
  evidence = Evidence {
    // Half of the cells would agree by chance.
    types: @agreement(records, depth).map(share => max(2 * share - 100, 0)) else @untested_types(),
    heading: if depth == 0 or depth == @natural_depth {
      quality
    } else {
      quality * odd_depth / 100
    },
    margins: @margins,
    shape: @shape(),
    fill: 100 * @cells / @lines.size / @fields.size,
  }

  Candidate {
    region: Region { ..region, score: evidence.score(), heading_key },
    form: @form(depth, evidence),
  }
}

// A list may change type in one field, so each stretch between such changes is judged by itself.
// With more than two types in a field, it's likelier to be a form.
fn View.agreement(self, records: Fields, depth: Size) -> Int? {
  require depth <= @lines.size

  whole = try records.agreement()
  if whole == 100 or @orientation is :across or records.most_kinds() > 2 { return whole }
  changes = type_changes(@lines).filter(at => at > depth)
  if changes.is_empty() { return whole }
  var start = depth, weighted = 0, counted = 0
  for end in changes + [@lines.size] {
    if record_kinds(@lines[start..end], 0, :down).agreement() is some(share) {
      weighted += share * (end - start)
      counted += end - start
    }

    start = end + 1
  }

  if counted > 0 { max(weighted / counted, whole) } else { whole }
}

// Labels are placed by counting filled fields, so a spacer doesn't make two headings differ.
fn heading_key(orientation: Orientation, heading: [Line], fields: [Int]) -> List<u64> {
  var key = List<u64>()
  for line in heading {
    key.extend([u64(Int(orientation)), u64(fields.size), u64(line.marks.size)])
    for mark in line.marks {
      field = fields.partition_point(each => each < mark.at)
      key.extend([u64(field), u64(Int(mark.kind)), mark.key])
    }
  }

  key
}

// With a single record, nothing shows whether types are consistent. Any list in two columns could
// be read as one record that runs across, so that reading gets less benefit of the doubt.
fn View.untested_types(self) -> Int {
  if @orientation is :across and @fields.size > 2 { 60 } else { 90 }
}

// Most tables run down, and those that run across seldom have many more fields than records.
fn View.shape(self) -> Int {
  if @fields.size == 1 { return 0 }
  if @orientation is :down { return 100 }
  usual_fields = 8 + 2 * @lines.size
  70 * usual_fields / max(@fields.size, usual_fields)
}

fn View.form(self, depth: Size, evidence: Evidence) -> Form {
  has_clear_heading = stands_out(evidence.heading)
  if @is_sparse or @is_prose { return :not_tabular }

  // One row of text is a stray heading, and a few lines of it are a title or an address.
  fewest_records = if @fields.size > 1 { 1 } else if has_clear_heading { 2 } else { 4 }
  is_stray_row = @bounds.height() == 1 and not has_clear_heading
  records = @lines.size - max(depth, 1)
  if is_stray_row or records < 1 { return :too_small }
  if records < fewest_records { :short } else { :table }
}

// More rows of sentences than this are taken to be data, such as comments.
const longest_prose = 20

// Footnotes take one column, or two if their marks have their own.
fn is_prose(sheet: Sheet, bounds: Bounds) -> Bool {
  if sheet.width(bounds) > 2 or bounds.height() > longest_prose { return false }
  rows = sheet.lines(bounds, :down)
  notes = rows.count(row => row.marks.last()?.wording is some(:note | :sentence))
  if bounds.width() == 1 { return 2 * notes >= rows.size }
  notes == rows.size
    and rows.all(row => row.marks[0].kind is :number or row.marks[0].wording is :prompt | :note)
}

// Returns how much of the border around `bounds` is blank, counting each side equally.
fn blank_margins(sheet: Sheet, bounds: Bounds) -> Int {
  inside = bounds.intersection(sheet.bounds())
  if inside.is_empty() { return 100 }
  width = sheet.width(inside)
  sides = [
    (Bounds { ..inside, top: inside.top - 1, bottom: inside.top }, width),
    (Bounds { ..inside, top: inside.bottom, bottom: inside.bottom + 1 }, width),
    (Bounds { ..inside, left: inside.left - 1, right: inside.left }, inside.height()),
    (Bounds { ..inside, left: inside.right, right: inside.right + 1 }, inside.height()),
  ]
  100 - sides.sum(((side, length)) => 25 * sheet.cell_count(side) / length)
}
