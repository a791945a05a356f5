// Finds a page's title where it touches the page before. If blank rows part it from its heading,
// only the title of the first page shows that those rows aren't records.

import ../core/bounds { Bounds, Position }
import ../core/layout { Layout }
import ./blocks { find_blocks }
import ./captions { is_caption, is_title_in_two_cells, is_title_line }
import ./distances { sample_lines, widest_gap }
import ./headings { first_record, has_year_over_figures, is_clear_heading, natural_depth }
import ./line { Line }
import ./sheet { Sheet }

// Returns the parts without such titles, which are then in no part, so that no table takes them.
pub fn without_page_titles(sheet: Sheet, take parts: List<Bounds>, pinned: Layout) -> List<Bounds> {
  pages = parts.filter(part => part.width() > 1)
    + pinned.regions.map(pin => pin.bounds.intersection(sheet.bounds()))
  cells = title_cells(sheet, pages.sorted_by(page => page.top))
  if cells.is_empty() { return parts }

  parts.flat_map(part => {
    // Nothing shows where a single column's own rows end.
    if part.width() == 1 and part.height() > 1 { return List.filled(1, part) }
    rows = sheet.lines(part, :down)
    last = rows.last_where(row => not cells.has(Position { row: row.at, column: row.marks[0].at }))
      else return List<Bounds>()
    if last.at + 1 == part.bottom { return List.filled(1, part) }
    find_blocks(sheet, Bounds { ..part, bottom: last.at + 1 }, pinned)
  })
}

// What a row says, and where. The kinds are left out, since a year may be read as any.
type Words = List<(Size, u64)>

fn words_of(row: Line) -> Words { row.marks.map(mark => (mark.at, mark.key)) }

// Returns the cells of those titles. Any of `pages` may start with a heading.
fn title_cells(sheet: Sheet, pages: [Bounds]) -> Set<Position> {
  var first_pages = Map<Words, Bounds>()
  var titles = Map<Bounds, Set<Words>>()
  var cells = Set<Position>()
  for page in pages {
    [heading] = sheet.lines(Bounds { ..page, bottom: page.top + 1 }, :down) else continue
    first = first_pages.get_or_insert(words_of(heading), page)
    if first == page { continue }
    title = titles.get_or_insert_by(first, () => title_over(sheet, first))
    if title.is_empty() { continue }
    for row in repeated_title(sheet, page, title) {
      for mark in row.marks { cells.add(Position { row: row.at, column: mark.at }) }
    }
  }

  cells
}

// Returns the lines of a page's title. It has none if it doesn't start with a heading.
fn title_over(sheet: Sheet, page: Bounds) -> Set<Words> {
  rows = sheet.lines(Bounds { ..page, bottom: page.top + sample_lines }, :down)
  [first, _, ..] = rows else return Set()
  if first.marks[0].wording is :prompt | :note or (page.height() == 1 and is_caption(first)) {
    return Set()
  }

  depth = natural_depth(rows)
  record = first_record(rows[depth..])
  is_clear = not record.is_all_text() and is_clear_heading(rows[depth - 1], record)
  is_text = first.is_all_text()
  if not (is_clear or is_text or has_year_over_figures(rows)) { return Set() }

  // Two cells over two columns are the heading, unless the page has a clear one of its own. A year
  // may still be a number here, if it wasn't expected to be a title.
  may_have_two = is_clear or sheet.width(page) > 2
  lines = rows_over(sheet, page, row => {
    is_title_line(row)
      or row.is_year_throughout()
      or ((may_have_two or row.marks[0].at < page.left) and is_lone_title_in_two(sheet, row, page))
  })

  Set.of(lines.map(words_of))
}

// Returns the rows over `page`, from the first that repeats a line of `title`, if they touch the
// row above them. A line such as a branch's name may differ from page to page.
fn repeated_title(sheet: Sheet, page: Bounds, title: Set<Words>) -> List<Line> {
  from sheet

  var rows = rows_over(sheet, page, row => is_caption(row) or title.has(words_of(row)))
  top = rows.find_last_where(row => title.has(words_of(row))) else return []
  rows.truncate(top + 1)
  if row_at(sheet, page, rows[top].at - 1) is none { [] } else { rows }
}

// Goes up from `page` for as long as the rows are wanted, and no further apart than a title's are.
fn rows_over(sheet: Sheet, page: Bounds, is_wanted: fn(Line) -> Bool) -> List<Line> {
  from sheet

  var found = List<Line>(), last = page.top
  for at in reverse 0..page.top {
    if last - at > sample_lines { break }
    row = row_at(sheet, page, at) else continue
    if not is_wanted(row) { break }
    found.push(row)
    last = at
  }

  found
}

// A title may start over a blank corner, which a heading by itself doesn't have in its bounds.
fn row_at(sheet: Sheet, page: Bounds, row: Int) -> Line? {
  from sheet

  left = sheet.corner_column(page, page.top + sample_lines)
  sheet.lines(Bounds { ..page, top: row, left, bottom: row + 1 }, :down).first()
}

// Two such cells under two more are a record.
fn is_lone_title_in_two(sheet: Sheet, row: Line, page: Bounds) -> Bool {
  is_title_in_two_cells(row) and not any at in row.at - widest_gap - 1..row.at {
    row_at(sheet, page, at) is some(above) and is_title_in_two_cells(above)
  }
}
