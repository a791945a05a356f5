# Notes

## Rules that must always hold
1. None of my cells is lost or counted twice: each nonempty cell is in exactly one table, or else in the leftovers.
2. No two table regions overlap.
3. Bounds that I pin come back exactly as I pinned them. Pins are refused only if they can't be honored.
4. Empty margins around my sheet change nothing but the coordinates.
5. A table's heading and body are my own cells, from the places that it reports.
6. A year that's a title gives the same tables, and leftovers in the same places, whether it's a number or text. One that names a section gives the same tables too, apart from the limits that README.md gives.
7. A spacer between a table and one column of its own changes nothing in my tables and leftovers but the coordinates, apart from the limits that README.md gives.
8. Pieces are joined only if they have the same heading and number of fields, and tables with the same heading are joined unless I pin one apart.
9. Taking an alternative changes only the tables that it says it replaces.
10. Tables and leftovers come in the order of the page.
11. Naming the sections of a table of figures, or adding a record that says "absent" for all its figures, doesn't change which way the table runs, its heading or its other records, apart from the limits that README.md gives.
12. Every record has exactly one role, and my rows are exactly the data records, each once and in order.
13. A total covers only data, and a figure is said to agree just if those rows add up to it, as I get them, with their names filled in.
14. A record has the role that I set for it. Corrections are refused only if one names a record that doesn't exist.
15. Only blanks are filled, and nothing that I typed is changed.
16. A name that's filled in is one that an earlier row of the same table has in that field.
17. Giving a group's date or number once, and not on each of its records, doesn't change which tables are found, apart from the limits that README.md gives.
18. A blank row doesn't part my table from its totals, or from a record whose figure is missing, apart from the limits that README.md gives.

## Other rules
These add to the rules in README.md.

### Tables
- A table that reads equally well both ways runs down. If it's all text, its first line is taken as the heading.
- A single field is a table if it has a heading of another type and two records, or else four records. One record will do under a heading that repeats a table's.
- A heading with no records under it is left over, even if it's a repeat. So is a region with under one cell in a hundred filled, unless it's pinned.
- A pin may reach past the grid's last row or column. One on empty cells gives an empty table.
- Errors and placeholders fit a field of any type.
- A text such as "Total" that starts its row fits a field of dates or numbers, if the row has a duration or a number that isn't a year, and such rows, apart from those with a total's label, don't outnumber the values. A record that leaves its group's date or number blank counts as having it, even if it was given on the page before.

### Repeated headings
- Headings repeat if their cells are the same and in the same order. Cells of different types differ, so the number 2025 doesn't repeat the text "2025". A date is the same as its first moment, and times are compared to the millisecond.
- Pieces with the same heading are joined however far apart they are, from the top down, and from left to right where they're side by side. That holds even under different titles, such as "2025" and "2026", and keeping them apart is offered as an alternative.

### Gaps
- A gap is up to three blank lines. In a table of figures, the names of sections don't count toward it, so long as it has at most ten lines with them.
- A gap may follow a heading of any depth, if figures come next and each line of the heading groups the next or gives its units. In a table of text, the row after the gap under a lone heading is a record, and so is any copy of it.
- Records go on after a gap with no heading, if the types of the first two fit. A record with no figures isn't one of the two. In a table that runs down, one word there may be out of place, as "Total" or "absent" is, unless it makes the first record look like a heading.
- A total fits as either of those two, whichever field its label is in, if a figure follows the label under one of the table's last ten rows' figures. So does a row straight after it that starts with a text in that field and has a figure, as "VAT" does. A duration or a year counts as the total's figure, here and in README.md's rule on totals in a later field. But the row may be a heading if its figures are all years, there's a number under its label, and it has another year or starts with another text.
- A line of text that fits after a gap is a record whose values are missing if it has a placeholder for one, or the next line with a value starts under ten lines on and fits, as do those between. In a table that runs down, it's also one if only titles and notes follow in those lines. That doesn't go for a lone text, a footer, a signature whose first cell ends in "by", or a prompt or note that the last record isn't like.

### Lists that change type
- With no gap or title over it, a row of text doesn't start a table if just one field changes type there, and it has the types of the record straight above or below. A missing value fits any type. The row may still start one if it repeats the heading of a block elsewhere, or starts a heading of several lines, or if it or one of the three rows above starts with a prompt. So may one that brings in a field that the list lacks, or one that's only like the record above and drops a field that the last ten all fill.
- A list that runs down is scored by each stretch between such changes, unless a field has more than two types, as a form's does.

### Titles
- Eight or more lines of title that touch a table must have a clear heading under them, or rows of which at least two, and half, are fuller than a title's.
- A lone text over the second column, such as "Sales", is a title if it has a blank row under it.
- Rows of just a prompt and its answer, such as "Date:" and a date, aren't part of a table of figures whose heading they stand on. After a blank row they aren't records of the table above either, unless its last record is like them.
- Lines that touch the page before, with a blank row under them and a repeated heading after that, are left over from the first one that repeats a line of the first page's title.

### Footnotes and side notes
- A last row with just one text is a record, unless it reads like a note, lies in a field that isn't text, or is a year that's the next table's title.
- A last row of two texts is a footnote in three cases:
  - The first starts with "Source:" or "Note:", or the second is a page's number, such as "Page 1", "Page 1 of 2" or "Page 1/2". That's unless the first record has the like in the same field, or is that row. A row whose page number has another straight under it is a record.
  - It starts with just a mark, such as "Key:", "*", "(a)" or "Page 2", and the first record doesn't start with one too.
  - It starts with a phrase such as "Re: plan", and has text in a field that isn't text.
- A column of nothing but notes or sentences, to the right of a table and a blank column away, isn't one of its fields.

### Years
- A year is a title over a pinned table's heading too, and over a repeated heading that has no records yet. It may name a section whatever the first field holds: text, dates, numbers or nothing else. In a field of numbers it's read as one of them, even if it's typed as text.

### Roles
- A record names a section if it holds only a text or a year, in its first field, and isn't last. It must also be first, or straight under a total or a row that's blank within the table, unless the first record names a section. Only tables that run down, with two or more fields, have sections. "First" and "last" are of the whole body. A piece's first record is straight under the last one of the piece before, and the break between them isn't a blank row.
- A total's label may be in any case, and a colon parts its words as a space does.
- A record that's a total only if it adds up must have figures, and they must all agree with one run of two or more records.
- If a table's totals would leave it no data, those that I set are still totals, and its sections' names stay as they were.
- I may make any record a section's name, in any table. Its first filled cell is then the name.

### Totals
- A run is the data from a start down to the total, across pieces, and is never empty. A start is the top of a piece, a section's name or an earlier total. The nearest 50 are tried, and the table's top. Every start counts among the 50, even one that gives no run of its own.
- A total covers the run that agrees in most fields, or if none agrees in any, the run that's nearest in its first figure. Ties go to the shortest, as does a total with no figures. With no data above it, it covers all the data below, which is none if I've left the table none.
- Nothing agrees with an infinity or NaN, or is near one.

### A row's section and titles
- A data record's section is the nearest name above it, even in an earlier piece. The label that ends a section may differ from its name in case and spacing, and an accent is part of its letter. No earlier section resumes.
- A piece's titles are the nearest unbroken stack of rows of leftovers above its bounds. A row that another table reaches within the piece's columns ends the search, even if it has leftovers too. Page numbers, and texts that start with "Source:", "Note:" or "*" in any case, hold a stack together though they aren't titles.

### Names of groups
- The row before is the nearest data record above, and its name may be its own or filled in. If it has none in that field, the blank stays.
- A moment counts as a date, and "n/a" as a text. A boolean, a duration or an error is no name.
- A field's numbers are all years only if that holds of the whole body. A total that I set keeps numbers out of the fields where it has figures, as any other does. It ends no group if it has no label, even if it says "North sum", and only its first label counts.
- A row that starts with a text under a number gets no names even if that number was filled in, or a total lies between them. An amount that wasn't filled in doesn't count.
- Names are only filled into rows. Roles are guessed from the cells that I typed.
