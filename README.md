# sheet_tables
People put more than a table in a spreadsheet. A sheet may have a title, two tables side by side, subtotals, footnotes, and a heading that's repeated on every page. This package takes such a sheet as a grid of typed cells and finds the tables in it. It then gives you each table's rows of data, ready to load and sum, and tells you which of the sheet's totals don't add up.

It has to guess, so it also offers the close alternatives, and lets you overrule it. [Limits](#limits) lists where it's known to guess wrong.

## Find tables and get their rows
Add the package to a project with `stet add PATH/TO/THIS/FOLDER local/sheet_tables`. Call `find` to get the tables, and `classify` to get their rows.

```stet
import local/sheet_tables { Cell, classify, find }

fn main() {
  grid: List<List<Cell>> = [
    [:text("Loaves sold")],
    [:text("Town"), :text("Shop"), :text("Loaves")],
    [:text("Oslo"), :text("Quay"), :number(310.0)],
    [:empty, :text("Hill"), :number(120.0)],
    [:text("Total"), :empty, :number(440.0)],
    [:text("Source: the tills")],
  ]

  reading = find(grid)
  for at, records in classify(reading) {
    Console.print(reading.tables[at].names().join(", "))
    for row in records.rows { Console.print(row.cells.map(cell => "{cell}").join(", ")) }
    for total in records.totals {
      for wrong in total.mismatches { Console.print("{wrong.figure} should be {wrong.sum}") }
    }
  }

  for leftover in reading.leftovers { Console.print("Left over: {leftover.cell}") }
}
```

It prints this. The second row has been given its town, and the total isn't a row.

```text
Town, Shop, Loaves
Oslo, Quay, 310
Oslo, Hill, 120
440 should be 430
Left over: Loaves sold
Left over: Source: the tills
```

A `Cell` is empty, text, a number, a boolean, a date, a moment, a duration or an error. Rows may differ in length. Text isn't parsed, so give numbers and dates their types first.

A table's *records* run down the sheet or across it, and each has a cell for each *field*. Its *rows* are the records that are data, and not totals or the names of sections. A table that resumes under the same heading after a break has several *pieces*. If a guess is wrong, you can [*pin* a table's bounds](#tables-alternatives-and-pins), or [*correct* a record's role](#rows-totals-and-corrections).

To try it on a CSV file, build the demo with `stet build demo/main.stet -o tmp/demo`, and run `tmp/demo demo/sample.csv`. It prints the tables, their rows, and the totals that disagree. demo/accounts.csv and demo/pivot.csv are two more samples.

## What's proved
In short, it's proved that no cell is lost or counted twice, and that a total's figure is reported just if the rows that it's taken to cover don't add up to it. Whether the tables are the ones that a person would see is only tested.

Every call of `find` and `find_with_pins` ends. For every one that returns, and doesn't panic:
- No cell is inside two regions, whether of one table or of two.
- Every nonempty cell is inside exactly one table's bounds, or else it's listed exactly once in the leftovers, with its own value and position.
- Each piece lists just the rows and columns that hold something inside its bounds, in order.
- A table's heading and body are the sheet's own cells. The heading is its first piece's, and the body has every piece's records, with none lost or repeated. `position` gives the place of each cell of the body. White space comes back as an empty cell.
- Joined pieces have the same number of fields and the same heading. Two tables that run the same way have the same heading only if a pin keeps one of them apart.
- Tables are in order of where their highest pieces start, and leftovers in order of their positions, by row and then by column.
- Each pin comes back as a piece with exactly its bounds, and is a table by itself unless it may join. It has the orientation that was asked for, and the heading depth if it has that many lines.
- Pins are refused exactly when one covers no cells, starts at a negative row or column, or overlaps another.
- Adding empty margins to a grid that holds anything, and moving the pins along, changes only the coordinates. That includes the scores and the alternatives.

The proofs stop short of the search's guesses. They would still hold if it chose the wrong bounds, orientations or headings, took a repeated heading for a record, or left every unpinned cell over. They also take for granted which cells are empty, and when two cells of a heading say the same thing.

Every call of `classify` and `classify_with_corrections` ends too. For every one that returns:
- Each record has one role. The rows are exactly the data records, each once and in order, with their own cells in every field that isn't in `filled_fields`.
- Only blanks are filled. Each gets a name that was typed in that field of an earlier row of the same table, with its type.
- A cell is filled exactly when the rules under "Names of groups" say so, and it gets what the row before has in that field.
- `totals` has each record whose role is a total, and no other. Each covers only rows of data.
- A total's mismatches are exactly those of its figures that the rows it covers don't add up to. Its figures are its numbers after its first label, or all of them if it has no label, so a number before the label isn't checked. The sums are of the rows' own `cells`, as you get them, and leave out text.
- No number is filled into a field where one of the table's totals has a figure.
- A corrected record has the role that it was last given. Corrections are refused exactly when one names a record that doesn't exist.
- Moving a reading, as empty margins do, changes nothing in the result.

These proofs would still hold if it guessed the wrong roles, sections or titles, or had a total cover the wrong rows. So a mismatch may come from a wrong guess, and a name that's filled in may not be that row's group. They take for granted which cells are empty, where a total's first label is, which numbers are years, each number's decimal value, and that the tolerance is 0.005.

## What's only tested
The rest is tried on examples, and on sheets that the tests draw at random. A *spacer* is a blank column inside a table, and a *gap* is up to three blank rows.

These things are tested of `find`:
- It finds the tables that a person would, in examples and among tables that are planted in random sheets.
- It finds each repeat of a heading and of the first page's title.
- Totals, missing values, copies of a record and records that are worded like notes stay in their table.
- A title that touches its table is left over, however many lines it has. So is a footer in two cells, unless the first record is like it.
- A spacer changes nothing in the tables and leftovers but their coordinates. That's tried with titles, footnotes, sections, pages or a blank cell.
- Naming the sections of a table of figures keeps its orientation, heading and records, and so does adding records that have no figures. That's tried with a first field of text, dates or numbers, headings of up to four lines, titles, footnotes, pages, blank rows, a spacer or a pin.
- A table of figures is found whole whether each group's date or number is given once or on every record. That's tried with outer groups, totals, blank rows and pages.
- A record whose values are missing stays in its table after a gap, and a gap over totals in a later field changes no table, row or mismatch.
- A list stays whole if one field has two types, whether they're sorted or mixed.
- A table still runs across if it has a field with no values.
- A heading with one year is read as one with a word is, and after a gap it needs a footnote over it.
- A year over a table is a title, and one that names a section is a record. Either gives the same reading as a number and as text, which is also tried on messy sheets and noise.
- A column of five texts or more is a table or is offered as one, however it's worded.
- An alternative's pins are accepted, and taking it changes just the tables that it `replaces`.
- A refusal names the right pins, and a local pin leaves the rest of the sheet alone.
- A table's pieces are in page order, the closest alternative is first, and `names()` gives the right names.
- White space is empty, and texts in a heading say the same thing just if they differ only in case and spacing.
- Margins don't matter to a wholly empty grid.
- Time grows in step with the sheet, on large sheets of over thirty shapes.

These things are tested of `classify`:
- It guesses roles, sections, titles and the rows that a total covers as a plain model of the rules does, on drawn statements, pivots, messy sheets and noise. The same goes for the order of totals and of `filled_fields`, and the `sum` in a mismatch. Examples show that `covered_by` returns those rows.
- Numbers are added as the decimals that they print as, however large or small.

Several of these fail in the layouts under [Limits](#limits).

## What's checked at run time
It isn't proved that a call never panics. The indexes, sizes and sums that the compiler couldn't prove safe keep a guard, and `stet review --guards` lists them. Most are sums of coordinates or scores. No test makes one fail, with noise, arbitrary values or pins at the largest row and column. That list also has the loop in search/blocks.stet, since only `stet prove` searches long enough to show that it ends.

## Tables, alternatives and pins
`find` returns a `Reading`.

| In a `Reading` | What it holds |
|-|-|
| `tables` | Each has its `orientation`, its `heading` (zero or more lines) and its `body` (a list of records, whichever way they run in the sheet). `bounds()` gives a rectangle for each of its `pieces`, `names()` a name for each field, and `position(record, field)` the place that a cell came from. |
| `leftovers` | Every other nonempty `cell`, and where it's `at`. |
| `alternatives` | Other orientations, headings and edges, splits, merges, and leftovers that were nearly a table, closest first. Each names the tables that it `replaces`, and has the `pins` to add to yours to get it. |

A `Pin` makes a table of the bounds that you give. To take an alternative, pass its pins to `find_with_pins`.

```stet
import local/sheet_tables { Bounds, Cell, Pin, find, find_with_pins }

fn main() {
  grid: List<List<Cell>> = [
    [:text("Loaves sold")],
    [:text("Shop"), :text("April"), :text("May")],
    [:text("Quay"), :number(310.0), :number(325.0)],
    [:text("Hill"), :number(120.0), :number(180.0)],
    [:text("Source: the tills")],
  ]

  reading = find(grid)
  table = reading.tables[0]
  Console.print(table.names().join(", "))  // Shop, April, May
  Console.print("{table.body[1][2]}")  // 180
  Console.print("{reading.leftovers[0].cell}")  // Loaves sold

  // This table could also run across. To take an alternative, pin it.
  other = find_with_pins(grid, reading.alternatives[0].pins)
  Console.print(other.tables[0].names().join(", "))  // Shop, Quay, Hill

  // Or pin bounds of your own. They count from 0, and stop short of `bottom` and `right`.
  pin = Pin { bounds: Bounds { top: 1, left: 0, bottom: 4, right: 2 } }
  Console.print(find_with_pins(grid, [pin]).tables[0].names().join(", "))  // Shop, April
}
```

A `Pin` can also fix the `orientation` and the `heading_depth`. It's a whole table, unless you set `may_join`. The cells around a pin are read afresh, so other tables may change too, unless it `is_local`. A local pin just takes the place of the pieces that it overlaps, and any cells of theirs outside it are left over. An alternative's pins are local, so taking one changes only the tables that it `replaces`. If you save pins, save that field with them.

## Rows, totals and corrections
A table's body has its totals and sections' names in it, so summing a field of it counts some figures twice. `classify` gives one `Records` for each table of a reading, in the same order.

```stet
import local/sheet_tables { Cell, Correction, classify, classify_with_corrections, find }

fn main() {
  grid: List<List<Cell>> = [
    [:text("Spring accounts")],
    [:text("Item"), :text("Euros")],
    [:text("Costs")],
    [:text("Rent"), :number(3.0)],
    [:text("Wages"), :number(20.0)],
    [:text("Total costs"), :number(24.0)],
    [:text("With tax"), :number(28.0)],
  ]

  reading = find(grid)
  records = classify(reading)[0]
  row = records.rows[0]
  Console.print("{row.cells[0]}, record {row.record}")  // Rent, record 1
  Console.print("{row.section?.value else :empty}")  // Costs
  Console.print("{row.titles.value[0]}")  // Spring accounts

  total = records.totals[0]
  Console.print("{records.covered_by(total).map(each => each.record)}")  // [1, 2]
  for wrong in total.mismatches {
    Console.print("{wrong.figure} against {wrong.sum}")  // 24 against 23
  }

  // Nothing shows that "With tax" is a total, so it's one of three rows until it's corrected.
  correction = Correction { table: 0, record: 4, role: :total }
  Console.print("{classify_with_corrections(reading, [correction])[0].rows.size}")  // 2
}
```

| In a `Records` | What it holds |
|-|-|
| `roles` | `:data`, `:section_name` or `:total`, for each record of the body. |
| `rows` | The data records. Each has its `cells` with its groups' names filled in, the `filled_fields` that got those names, its number in the body as `record`, its `section` if it has one, and its piece's `titles`. Rows share those last two, so read them by `.value`. |
| `totals` | Each has its `record`, and the `mismatches` among its figures, with the `field`, the `figure` and the `sum`. `covered_by(total)` gives the rows that it covers. |

Tables, records and fields count from 0. A correction names a record by its number in one reading, so look at your corrections again if the sheet or the pins change. One for a record that doesn't exist is refused.

A total's *label* is a text whose first or last word is "total", "totals" or "subtotal". A record that starts with one is a total if it has a number, duration or error, unless that leaves the table no data. A record with a label further along, or just numbers after a blank first field, is a total only if it adds up. A total covers the data from the top of a piece, a section's name or an earlier total, whichever agrees best. A figure agrees if it's less than 0.005 from the exact sum. NOTES.md has the finer points.

A row's titles are the leftovers just above its piece, in the piece's columns. A piece with no titles takes those of the piece before.

## Names of groups
A pivot, a ledger or a merged cell gives a group's name once. In your rows, each blank before the first filled cell gets the text, date, moment or number that the row before has in that field, even across pieces. `filled_fields` lists those cells, and the table's `body` stays as it was typed.

| Record | Row's `cells` | `filled_fields` |
|-|-|-|
| North, Oslo, Nuts, 4 | North, Oslo, Nuts, 4 | `[]` |
| blank, blank, Pins, 5 | North, Oslo, Pins, 5 | `[0, 1]` |
| blank, Oslo total, blank, 9 | It's a total, so it has no row. | |
| blank, Bergen, Nuts, 2 | North, Bergen, Nuts, 2 | `[0]` |

A section's name ends every group. A total ends those in its label's field and in later fields, and ends none if it has no label. Nothing is filled into a row that starts with a text where the row before has a number, as "Tax" does under quantities.

A number is filled in only if it's in the first field, or the row before has a text or a date in the next field, or its field's numbers are all years. None is ever filled into a field where one of the table's totals has a figure. The row still gets its other names, so blank, blank, 5 under Nuts, 4, 8 gets "Nuts" but not the 4.

## How it decides
It finds the blocks of touching cells, cuts off their titles and notes, cuts them again where a heading restarts, and carries tables over small gaps. Each way of reading a region then gets a score: up to 35 points for consistent types, 20 for its heading, 15 for blank margins, 15 for its shape and 5 for being full. A heading that another region repeats closes three quarters of the gap to 100. A table needs 50, and an alternative trails by at most 8.

These rules explain most of its answers. A *year* is a whole number from 1900 to 2100, and a *placeholder* is a text such as "n/a" or "-". NOTES.md has the finer points.

**Spacers.** One column that's a blank column away from a table of the same height is one of its fields, and the sheet is read as if that spacer weren't there. Titles and footnotes don't count toward the height. A blank corner, the names of sections, blank rows between sections and a repeated heading don't part the column from its table. A list that runs on past the table, or stops short of it, is a table of its own, and so are two or more columns.

**Gaps.** After a gap of up to three rows, a record goes on with its table, even if its figures are blank, placeholders or errors. So do totals. If the first row there has a total's label in a later field, and then figures under the table's, it and the rows straight under it read as they do with no gap.

**Sections.** A text names a section if it's under a table's heading, in its first column, with nothing else in its row within the table, and records follow it with no new heading. It's a record of the body. In a table of figures, such rows are no evidence about the table, so one that runs down without them does so with them, with the same heading and the same other records. In a table that runs across, such a row is a field with no values.

**Years as titles.** A year that stands above a table's heading is a title, just as the same year in text is. It has to be in the table's first column with nothing else in its row over that table, or be repeated over all of the table's columns, as a merged cell gives. It may have other titles above or below it, and it comes back among the leftovers, still a number. Different years in a row, or one that starts further right, name groups of fields.

**Years among records.** These are records. A year names a section in the same way as a text does. It keeps its type, and the tables are the same whether it's a number or text. A year in a field of numbers is a plain value.

**Years in headings.** A table's first row is its heading if it's all text but for one year, which isn't its first cell, and no more than half of the figures under that year are years. A blank corner counts as the first cell. Reading the row as a record is always an alternative. After a gap under a table that it fits, such a row is a record, as a rent of 2000 must be, unless a footnote lies between them.

**Records with no figures.** Such a record has the same word in each field of figures, as "Bo", "absent", "absent" does, or just placeholders. Its first field may still be a date or a number. It's no evidence about a table that has two or more fields of figures, so one that runs down without it does so with it, with the same heading and the same other records. Lines of units and grouped headings stay in the heading.

**Groups.** A group's date or number may be given once or on each of its records, and the tables are the same.

**Mixed lists.** A list stays whole where just one of its fields changes type, as sorted postcodes do, unless a gap, a title or a repeated heading is there.

## Limits
These are the layouts that it's known to get wrong, grouped by what you'd see. Many look just like another layout that it gets right, so let a person see the alternatives where it matters. Pin a table whose edges, orientation or heading are wrong, and correct a record whose role is wrong. The few words that it knows, such as "n/a" and "Page 2", are English.

### A table runs the wrong way
- A record that has different words in place of its figures, such as "absent" and "none", can turn a short table across.
- A table that runs across may turn if its only field of text has one value throughout, or if one of its own records says "absent" for all its figures.
- A short list may turn across if its types change within two records of either end, or keep changing.
- A form of six or more rows can be read as a list that runs down, if it has no colons, and just text and one other type.
- A first record whose figures all look like years can turn a short table across, under a heading of years.
- A field of figures in which half of the cells say "absent" can turn a table across.
- A title in two cells, straight over a table of text, stays in that table and can turn it across.
- An invoice can turn across if it touches rows that each have two prompts and their answers, such as "Bill to:", "Acme", "Date:" and a date. No alternative is offered.
- A footer that it doesn't know can turn a short table across, and then its pages aren't joined. That happens with "Acme", "Confidential", "Page 1", and with notes that are numbered 1 and 2, though not with "(1)" and "(2)".
- A total in a later field can turn a short table across if its only figure is an error.
- Cards of mostly figures, such as a name, an age and a height, are each read as a table that runs down, so they aren't joined and no alternative is offered. Pinning the first to run across, with `may_join`, mends them all.

### A table is cut in two
- A record that's all text looks like a new heading after a blank row, so another table starts there, and a year over it is a title. That includes one with different words in place of its figures, such as "absent" and "none".
- A section's name over a row that looks like a heading is a title, and another table may start there. That row can be a record that's all text, such as "Cy", "absent", "none", or one whose figures are all years, or a field of text in a table that runs across.
- A section's name is taken for a footnote if it reads like one, has a blank row under it, and is over a record such as "Rent" and 2000. That record then heads another table, unless the first section is named in the same way.
- After a gap, a record whose figures are blank, with no placeholder, needs a record with figures within ten rows, unless it's the last. So two or more such records at a table's end are read as a table of text, and one over the next heading as its title.
- In a table with no figures, a record that leaves its group's date or number blank is all text. After a gap it has the limits of a record whose figures are blank, and a last one that reads like a note is a footnote.
- A record with just one text is read as a title, a note or a section's name is, so the blank rows on both sides of it are one gap.
- Where a field of a list changes type, a record with just one text straight over the change is taken for a title, and the list is cut there. It may also be cut if the change comes straight after a gap, or if another field stops being filled there.
- A table of text is cut at a blank row between its groups, and the next group's first record becomes a heading. Merging the two is offered.
- After a gap, a record is taken for a new heading if its numbers all look like years, as in "Ka", 2008, 1950, or if four or more go up in even steps. Merging the two is offered.
- A field of figures in which half of the cells say "absent" can part a table at a blank row.

### A table is parted from its totals
- A gap parts a table from rows that start with any word but a total's label in a field of figures, such as "VAT", "Discount" or "Sum", even if a total follows them. It also parts a total there whose only figure is an error or "n/a".
- After a gap, "Region", "Total", 2025 is a new heading if there's a number under "Total".
- A total in the first field that's just a prompt and its answer, as "Total:" and 65 is, is a title if the next heading touches it.
- A table is parted from totals in its first field if the row under the first one neither fits nor has a label and a figure, as in a form.

### A column is parted from its table, or joins the wrong one
- Under the last record, a text with nothing beside it makes its column a list that runs on, unless it reads like a note. So "Source: the count" is a footnote there, but "Unaudited" isn't, and nor is a sentence under names that are mostly sentences. A plain cell of a footer, such as "Draft", can do the same in a table of three or more fields of text.
- A blank cell in the last record of a table or a section can make its column stop short. Other blank cells seldom matter, but they can if they leave neighboring columns with no row in common, or are in a record that blank rows set apart from the heading.
- A spacer parts a field from its table if it gives each group's date or number once, since its column stops short.
- The names of sections can bring on these limits. With them, a column may be parted from a table whose corner is blank, or that has a field of years, blank or "n/a" cells, or a gap of more than three rows with its names. A record with no figures can do the same in a table that has a field of years.
- A spacer is known to matter in a few other layouts that have several blank or "n/a" cells.
- A list of plain text that starts above a table, however far, and ends level with it is taken for a field under titles. One that starts a row below the top of a table of text is a field too, since that top row may be a title in two cells.
- A column between two tables of its height goes with the left one. It goes with the right one if it's text and that one is bare figures. Single columns that lead up to bare figures are all fields of one table, but two that lead up to a table with text are a table of their own.
- Two spacer columns side by side can part a table that has a title and a footnote.

### Two tables are read as one
- Tables that touch side by side, with different headings on the same row, are read as one.
- Two tables that touch can look like a list in which one field changes type, as "Item" and "Qty" do straight under a list of names and towns. They're read as one, and splitting them is always an alternative.
- After a gap, a new heading with no label over its figures looks like a record whose figures are missing. If its table has the types of the one above, they're read as one, and splitting them is an alternative.
- A heading such as "Item", "Qty", "Qty" is taken for a record with no figures if it's after a gap under a table that it fits.
- A heading with one year is taken for a record if it touches the table above, or that table's footnote.
- After a gap, a heading or a form is taken for a total if it has a total's label and then a figure, unless that's a year and there's a number under the label.
- Two tables that touch, one under the other, can be read as one that runs across.
- Pieces that run across aren't joined if one is straight under another. They're read as one piece with each field repeated, so a row holds several records. A split is offered, and a blank row between them mends it.

### The heading is wrong
- With no heading over it, a first record such as "Rent" and 2000 is taken for one. So is a first record of words, such as "Bo", "absent", "absent".
- A heading with one year can be taken for a record under a title that's in two cells or over the last column. That title is then the heading.
- A year that names a group of all the fields is taken for a title. To get the other reading, pin the table with the year's row in its bounds, and give its `heading_depth`.
- A text in brackets, straight under a heading that has no line of units, is the first field's unit if that field isn't text. So "(s)" is a line of the heading there, and so is "(Savings)".
- In a single column, the text just over the first figure is the heading, and any above it are titles.
- Nothing shows where the heading of a single column of plain text is, so no title is cut off one that stands by itself.
- One row of two prompts and their answers, straight over a heading, becomes part of it. The fields get names such as "Acme / Qty".
- A field with no group gets the name of the group before it, so "Profit" after the fields of "Costs" is "Costs / Profit".

### A title, a footer or a heading becomes a row
- After a gap, a last row of two or more texts, such as "Acme" and "Confidential", looks like a record whose figures are missing. It's a record if it fits, unless it reads like a footer or a signature, as "Page 1" and "Prepared by" do.
- A year that touches the table above, with a blank row under it, is that table's last record, and not the next one's title, unless it's the first page's title too.
- A page's title that touches the page before, with a blank row under it, is taken for a record if it isn't the first page's title too, or if the table is a single column of text.
- Five or more lines of title that touch no table are a list of their own. Eight or more that do touch one may stay in it, if it has a single record whose figures are all years.
- A repeated heading is taken for a record if it's inside one column of text, or if it touches records past a blank column in a table that runs across.
- A line of dashes is a row.
- A page's bare number becomes a row if it's under a field of numbers, and is given the last record's names.
- A line of units becomes a row if the next page repeats the heading without it.

### Records are left over
- After a gap, a last record with just one text is left over, as a note is.
- A last record with the same word in every field is left over, as a merged footer is.
- A list of eight or more is taken for titles if two or more rows follow it that mostly have other cells.
- A column of up to 20 texts that mostly read like notes or sentences is left over, even if they're phone numbers in brackets. It's offered as an alternative if it has five cells or more.
- Among last records that have just a name, one of four or more words, such as "Bank of New York", is taken for a footnote. It's left over with all those after it, and no alternative is offered.

### A total is taken for data, or data for a total
- "Net profit", "Sum", "Sub-total" and totals in other languages are data, and so are counted twice. So is a total that doesn't start with a label, if it's wrong or covers a single record.
- "Total Recall" is a total, though it will likely disagree. So is a record that happens to equal the sum of two or more above it, if it has a later label, or just numbers after a blank first field.
- That can take a record out of a group that's named once, with no mismatch to warn of it. Under a customer's amounts of 50 and 50, one of 100 has no row.
- If a total with no label covers a single record, it's data, and so the unlabeled totals after it don't add up either. They all become rows, and are given names, until the first is corrected.
- A total is data if its numbers are all to the left of its label, as in 7 and "Total".

### A total is checked wrongly
- Totals are only checked as sums of numbers. An average, a percentage or a sum of rounded figures may disagree, and durations aren't checked. Above about ten trillion, so may a sum that the sheet itself rounded.
- A total that heads its group is checked against the data above it, or the whole table if there's none. One whose run starts more than 50 starts back, and not at the table's top, is checked against another run.
- A number to the left of a total's label isn't checked.

### A row has the wrong section or titles
- A record with just its first field names a section if it's first, or under a total or a blank row, though its values may only be missing. Elsewhere a section's name is data, unless the first record is one too.
- Sections don't nest, and only a total whose label has the name ends one, with no letter or digit touching it. A colon that closes the name doesn't count. So "Total costs" ends "Costs:", but "Subtotal" doesn't end "A", and "Net profit" is still in "Costs" after a plain "Total".
- Titles can't be corrected. One is missed if it's more than two blank rows up, above a gap in the titles, or beside the piece's columns.
- A footnote that's just above a piece is taken for its title, unless it's a page number or starts with "Source:", "Note:" or "*".
- A merged title comes back once for each of its cells.

### A row gets a name that isn't its own, or lacks one
The sheet can't show whether a leading blank stands for a group's name, so it's always taken to.
- A value that's just missing is filled too. "Online" with no region, straight under North's towns, gets North.
- An amount can be taken for a name, if no total has a figure in its field. That happens if it's in the first field, or is followed by a date or a text, even "n/a" or "-", or if its field's amounts are all whole numbers from 1900 to 2100. So blank, blank, Refund under a date, 20, Shop gets the 20. **When you sum a field that has no total, skip the rows that have it in `filled_fields`.**
- A number that is a name can be left blank. That happens to an order's number in a later field if a number or a blank follows it, as a line's number does. It also happens in any field where a total has a figure, even if that's a count of the orders, or the total is a wrong guess.
- A record that's wrongly taken for a total, as "Total Recall" is, ends its groups until you correct it. One that you make a total ends none unless it has a label.
- A name that's a text, such as "A17" or "n/a", gets no outer names if it starts a row under a name that's a number.
- "Page total" ends a group as any total does, so a record that goes on with it over the page gets no name. Under "Brought forward", the record gets that for its name.
- "Tax" in a later field gets the item of the record above, if that record has no number in the same field.

### A change that shouldn't matter does
- Where no heading is found under a year, the sheet may read differently with that year as a number and as text.
- In a table that's misread anyway, how a section's year was typed can still matter in two cases: if it's straight under another year, or if the next four rows have nothing in their second and third fields.
- A table that's misread without the names of its sections, as one headed by just "Sales" over its second column is if a blank row follows, may be misread in another way with them.
- The names of sections are known to matter in a few other layouts, mostly with a title in two cells or with pages.
- A table that's misread with a group's name on every record may be misread in another way with it given once.

### It's slow, or takes much memory
- A million cells take one to four seconds, or ten to thirty if thousands of tables or spacers share each row. A sheet is read again if it has a spacer, or if a year in it looks like a title or a section's name and turns out not to be one.
- `classify` takes a quarter of a second for a million cells, or up to two seconds if half of the records are totals.
- Each row has its own copy of a name that's filled in, so one of a thousand letters over 200,000 rows takes about 200 MB.
- A long run of lone texts straight over a table of many pages takes quadratic time. 8,000 such lines over 8,000 pages take about 5 seconds, and 16,000 of each take about 20.

### The demo gives a cell the wrong type
The demo's way of typing cells is too simple to copy for real files.
- It reads any code that looks like a number as one. So it prints 01234 as 1234, 12E3 as 12000, and 12345678901234567891 as 12345678901234567000.
- It reads "#DIV/0!" and "#N/A" as text, so a row with both can turn a short table across.
- It reads a number with a space before it as text, so no total is found in a file that has a space after each comma.
