# Notes

## Rules that must always hold
1. None of my cells is lost or counted twice: each nonempty cell is in exactly one table, or else in the leftovers.
2. No two table regions overlap.
3. Bounds that I pin come back exactly as I pinned them. Pins are refused only if they can't be honored.
4. Empty margins around my sheet change nothing but the coordinates.
5. A table's heading and body are my own cells, from the places that it reports.
6. A year that's a title gives the same tables, and leftovers in the same places, whether it's a number or text.
7. A spacer between a table and one column of its own changes nothing in my tables and leftovers but the coordinates, apart from the limits that README.md gives.
8. A year that names a section gives the same tables, whether it's a number or text, apart from the limits that README.md gives.
9. Pieces are joined only if they have the same heading and number of fields, and tables with the same heading are joined unless I pin one apart.
10. Taking an alternative changes only the tables that it says it replaces.
11. Tables and leftovers come in the order of the page.
12. Naming the sections of a table of figures doesn't change which way it runs, its heading or its other records, apart from the limits that README.md gives.
13. A record that says "absent" for all its figures doesn't change which way my table runs, its heading or its other records, apart from the limits that README.md gives.
14. Every record has exactly one role, and my rows are exactly the data records, each once and in order.
15. A total covers only data, and a figure is said to agree just if those rows add up to it, as I get them, with their names filled in.
16. A record has the role that I set for it. Corrections are refused only if one names a record that doesn't exist.
17. Only blanks are filled, and nothing that I typed is changed.
18. A name that's filled in is one that an earlier row of the same table has in that field.
19. Giving a group's date or number once, and not on each of its records, doesn't change which tables are found, apart from the limits that README.md gives.
20. A blank row doesn't part my table from its totals, or from a record whose figure is missing, apart from the limits that README.md gives.

## Other rules
- A cell that holds only white space is empty.
- A pinned region is joined to others that repeat its heading only if the pin says so. Otherwise a pin is one whole table.
- Blocks with the same heading under different titles, such as "2025" and "2026", are joined, and keeping them apart is offered as an alternative.
- A table that reads equally well both ways runs down. If it's all text, its first line is taken as the heading.
- Headings repeat if their labels are the same and in the same order, apart from case and spacing. Such pieces are joined however far apart they are, from the top down, and from left to right where they're side by side.
- Labels of different types differ, so the number 2025 doesn't repeat the text "2025". A date is the same as its first moment, and times are compared to the millisecond.
- In a table of text, the row after the gap under a lone heading is a record, and so is any copy of it.
- A heading with no records under it is left over, even if it's a repeat.
- Records go on after a gap of up to three lines with no heading, if the types of the first two fit. In a table that runs down, one word there may be out of place, as "Total" or "absent" is, unless it makes the first record look like a heading. A record with no figures isn't one of the two. Totals and the names of sections are records of the body.
- If the first row after such a gap has a total's label in a later field, and then a figure under one of the table's last ten rows' figures, it and the rows straight under it read as they do with no gap. A duration or a year counts as a figure there. But the row may be a heading if its figures are all years, there's a number under its label, and it has another year or starts with another text.
- Such a total also fits as either of the first two records after a gap, whichever field its label is in. So does a row straight after it that starts with a text in that field and has a figure, as "VAT" does.
- A line of text that fits after a gap is a record whose values are missing if it has a placeholder for one, or the next line with a value starts under ten lines on and fits, as do those between. In a table that runs down, it's also one if only titles and notes follow in those lines.
- That doesn't go for a lone text, a footer, a signature whose first cell ends in "by", or a prompt or note that the last record isn't like.
- A text such as "Total" that starts its row fits a field of dates or numbers, if the row has a duration or a number that isn't a year, and such rows, apart from those with a total's label, don't outnumber the values. A record that leaves its group's date or number blank counts as having it, even if it was given on the page before.
- In a table of figures, the names of sections don't count toward a gap, so long as it has at most ten lines with them.
- A gap may follow a heading of any depth, if figures come next and each line of the heading groups the next or gives its units.
- With no gap or title over it, a row of text doesn't start a table if just one field changes type there, and it has the types of the record straight above or below. A missing value fits any type. Splitting the table there is always an alternative.
- That row may still start one if it repeats the heading of a block elsewhere, or starts a heading of several lines, or if it or one of the three rows above starts with a prompt. So may one that brings in a field that the list lacks, or one that's only like the record above and drops a field that the last ten all fill.
- A list that runs down is scored by each stretch between such changes, unless a field has more than two types, as a form's does.
- A single column between two tables of its height is the left one's, unless it's text and the right one is bare figures.
- In a table that's all text, a year after a blank row is the title of a new table.
- A column whose last cell is blank may be parted from its table by a spacer.
- Rows of just a prompt and its answer, such as "Date:" and a date, aren't part of a table of figures whose heading they stand on. After a blank row they aren't records of the table above either, unless its last record is like them.
- A title in two cells straight over a table of text stays in that table, and a list that starts a row below the top of such a table is one of its fields.
- A column of nothing but notes or sentences, to the right of a table and a blank column away, isn't one of its fields.
- Rows and columns that are wholly blank inside a table's bounds, pinned or not, are left out of its heading and body.
- A last row with just one text is a record, unless it reads like a note, lies in a field that isn't text, or is a year that's the next table's title.
- A last row of two texts is a footnote if the first starts with "Source:" or "Note:", or the second is a page's number, such as "Page 1", "Page 1 of 2" or "Page 1/2". That's unless the first record has the like in the same field, or is that row. A row whose page number has another straight under it is a record.
- Any other last row of two texts is a footnote if it starts with just a mark, such as "Key:", "*", "(a)" or "Page 2", unless the first record starts with one too. If it starts with a phrase such as "Re: plan", it's a footnote only if it has text in a field that isn't text.
- A year is a title over a pinned table's heading too, and over a repeated heading that has no records yet.
- A year may name a section whatever the first field holds: text, dates, numbers or nothing else. In a field of numbers it's read as one of them, even if it's typed as text.
- Lines that touch the page before, with a blank row under them and a repeated heading after that, are left over from the first one that repeats a line of the first page's title.
- A year that touches the table above, with a blank row under it, is that table's last record, unless it repeats the first page's title in that way.
- Lines of title that touch a table are left over, however many there are. Eight or more must have a clear heading under them, or rows of which at least two, and half, are fuller than a title's.
- No title is cut off a single column of plain text that stands by itself.
- A single field is a table if it has a heading of another type and two records, or else four records. One record will do under a heading that repeats a table's.
- Errors, and placeholders such as "n/a" and "-", fit a field of any type.
- A region with under one cell in a hundred filled is only a table if it's pinned.
- A pin may reach past the grid's last row or column. One on empty cells gives an empty table.
- A lone text over the second column, such as "Sales", is a title if it has a blank row under it.
- A heading's repeat isn't looked for inside one column of text, or past a blank column in a table that runs across. It's a record there.
- With no heading over it, a first row such as "Bo", "absent", "absent" is the heading.
- A short table that runs across may turn down if one of its records says "absent" for all its figures.
- "Country" and 2020 are a record under a title that's in two cells, or over its last column, and the title is the heading.

### Rows and totals
- A record names a section if it holds only a text or a year, in its first field, and isn't last. It must also be first, or straight under a total or a row that's blank within the table, unless the first record names a section. Only tables that run down, with two or more fields, have sections.
- "First" and "last" are of the whole body. A piece's first record is straight under the last one of the piece before, and the break between them isn't a blank row.
- A label is a text whose first or last word is "total", "totals" or "subtotal", in any case. A colon parts words as a space does. A record's figures are its numbers after its first label, or all of them if it has none.
- A record is a total if its first filled cell is a label, and it has a number, duration or error. It's also one if its label comes later, or it has only numbers after a blank first field, provided that it has figures, and they all agree with one run of two or more records.
- If that leaves a table no data, its totals are data, apart from any that I set. Its sections' names stay as they were.
- A run is the data from a start down to the total, across pieces, and is never empty. A start is the top of a piece, a section's name or an earlier total. The nearest 50 are tried, and the table's top. Every start counts among the 50, even one that gives no run of its own.
- A figure agrees if it's less than 0.005 from the sum of the run's numbers in that field. Numbers are added exactly, as the decimals that they print as. Nothing agrees with an infinity or NaN, or is near one.
- A total covers the run that agrees in most fields, or if none agrees in any, the run that's nearest in its first figure. Ties go to the shortest, as does a total with no figures. With no data above it, it covers all the data below, which is none if I've left the table none.
- A data record's section is the nearest name above it, even in an earlier piece. A total ends the section if its label has that name, apart from case and spacing, with no letter or digit touching either end. An accent is part of its letter, and a colon that closes the name isn't part of the name. No earlier section resumes.
- A piece's titles are the leftovers within its columns, in the nearest unbroken stack of rows above its bounds, if at most two blank rows lie between. A row that another table reaches within those columns ends the search, even if it has leftovers too.
- Page numbers, and texts that start with "Source:", "Note:" or "*" in any case, hold a stack together but aren't titles. A piece that's left with none takes those of the piece before.
- I may make any record a section's name, in any table. Its first filled cell is then the name. If I set a record's role twice, the later one holds.

### Names of groups
- Each blank before a row's first filled cell gets the name that the row before has in that field, whether its own or filled in, even from an earlier piece. If there's none, it stays blank. The row before is the nearest data record above.
- Any text or date is a name, and keeps its type. A moment counts as a date, and "n/a" as a text. A boolean, a duration or an error is no name.
- A number is a name only if it's in the first field, or the row before has a text or a date in the next field, or all of the body's numbers in its field are years. It's never one in a field where any of the table's totals has a figure, even a total that I set.
- A section's name ends every group. A total ends the groups in its first label's field and in later fields. One with no label ends none, even if I made it a total and it says "North sum".
- Nothing is filled into a row that starts with a text where the row before has a number, even if that number was filled in, or a total lies between them. An amount that wasn't filled in doesn't count.
- Names are only filled into rows. Roles are guessed from the cells that I typed.
