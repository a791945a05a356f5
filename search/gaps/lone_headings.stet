// Decides whether what's over a gap is just a heading, whose records start under the gap.

import ../distances { sample_lines }
import ../fields { Fields }
import ../headings { first_record, has_year_over_figures, is_clear_heading, is_one_answer }
import ./chain { Chain }
import ./gap { Gap }

pub fn heads_columns(gap: Gap) -> Bool {
  has_heading_shape(gap.chain, second_field: gap.next.left + 1)
    and gap.chain.runs_this_way()
    and names_the_records(gap, may_have_year: false)
}

pub fn heads_rows(gap: Gap) -> Bool {
  (chain, next) = (gap.chain, gap.next)
  if chain.has_deep_heading and chain.frame.bottom == chain.lead.region.bounds.bottom {
    return opening_lines_agree(gap)
  }

  // By itself, a row such as "Item, 2024, 2025" reads as a table that runs across.
  is_lone_row = chain.frame.height() == 1
  has_heading_shape(chain, second_field: gap.sheet.next_column(next.top, next.left))
    and (chain.runs_this_way() or (is_lone_row and leads_to_figures(gap)))
    and names_the_records(gap, may_have_year: is_lone_row)
}

// Its corner may be blank, but it has to start by the records' `second_field`. A heading of more
// than two lines is only known by its groups and units, as `is_deep_heading` finds them.
fn has_heading_shape(chain: Chain, second_field: Int) -> Bool {
  chain.frame.height() <= 2 and chain.frame.width() > 1 and chain.frame.left <= second_field
}

// Whether each line of the chain plainly heads the first record. If it `may_have_year`, it can also
// be a row such as "Country" and 2020.
fn names_the_records(gap: Gap, may_have_year: Bool) -> Bool {
  heading = gap.lines(gap.chain.frame.top, gap.chain.frame.bottom)
  record = first_record(gap.lines_below(gap.first().at))

  // Over a line of text, a prompt and its answer are the title, and that line is the heading.
  if heading.all(is_one_answer) and record.is_all_text() { return false }
  is_heading = heading.all(line => is_clear_heading(line, record))
    or (may_have_year
      and has_year_over_figures(heading + gap.lines(gap.first().at, gap.next.bottom)))
  is_heading and opening_lines_agree(gap)
}

// If their kinds differ, the first of them is likelier to be a heading itself.
fn opening_lines_agree(gap: Gap) -> Bool { Fields.new(gap.opening[..1]).fit_all(gap.opening) }

// Whether figures start under the gap, or follow the names that do.
fn leads_to_figures(gap: Gap) -> Bool {
  lines = gap.lines(gap.next.top, gap.next.top + sample_lines)
  start = lines.find_where(line => not line.is_lone_name()) else return false
  first_record(lines[start..]).has_more_than_text_and_years()
}
