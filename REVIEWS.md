# Reviews

## 2027-01-09, after "Fill in the names of groups"
Sheets are written as in the ticket: rows end at `;` and cells at `|`, and `;;` leaves a blank row. Give one to `tables` or `summary` in tests/helpers.tests, or to the demo as a CSV file.

I tried about a hundred hand-made pivots, ledgers, invoices and statements, some with pins, alternatives, corrections or extreme numbers. I also tried 6,000 pivots built from known rows, 8,000 sheets of noise, and 19 large shapes at two sizes. Nothing panicked, and time grew in step with the sheet. I found no fault in the filling of names itself. The three bugs are in finding the table, and so give wrong rows or totals.

### Bugs
**1. A ledger falls apart if it gives each date once, and has a total and a blank row after each day.**

`Date|Payee|Out; 2026-01-02|Shop|20; |Cafe|5; Total||25;; 2026-01-03|Fuel|40; |Bus|2; Total||42;; 2026-01-04|Shop|30; |Cafe|3; Total||33;; 2026-01-05|Fuel|10; |Bus|2; Total||12`

- Right: one table, A1:C16, with eight rows and four totals that agree. NOTES.md says that records go on after a gap if their types fit, and that "Total" fits a first field of dates if such rows are at most half of the records. It's read that way if the date is on every record.
- Got: A1:C12, and a second table, A14:C16, whose heading is `2026-01-05|Fuel|10`. That payment is in no row, Bus gets no date, and the last total is said to disagree: 12 against 2.
- With 28 days of three payments, there are 26 tables, 25 payments taken for headings and 25 false mismatches. The alternatives only merge two tables at a time. With 12 payments a day, it breaks at the first gap. Pivots grouped by a year or an order's number break too, but none did whose groups were all named by text.

**2. A short pivot by year, with subtotals, is turned on its side.**

`Year|Region|Units|Sales; 2025|North|4|40; |South|5|50; 2025 Total||9|90; 2026|North|3|30; |South|7|70; 2026 Total||10|100; Grand Total||19|190`

- Right: it runs down, with four rows and three totals that agree. Its first row names its fields, and its totals are three of seven records, so they fit the first field by NOTES.md. It's read that way if the year is on every record, or if the groups are "Y25" and "Y26".
- Got: it runs across, with two rows, "Units" and "Sales". "2025 Total" and "Grand Total" are fields, so no total is found or checked. The right reading is only an alternative.
- It also happens with dates, and with up to five years of two records each, under two or three fields of figures.

**3. After a blank row, a total is dropped from its table if its label is in a later field of figures.**

`Item|Qty|Amount; Nuts|4|8; Pins|3|15;; |Total|99`

- Right: one table, A1:C5, whose total disagrees: 99 against 23. NOTES.md lets one word after a gap be out of place, "as 'Total' or 'absent' is". It's read that way with `Total||99`.
- Got: A1:C3, with "Total" and 99 left over. The wrong total isn't reported, and no alternative takes it in.
- The ticket's invoice has two such words after the gap if it's given a blank row, so that rule doesn't cover it, but it fares worse. In `Item|Qty|Amount; Nuts|4|8; Pins|3|15;; |Subtotal|23; |Tax|4; |Total|27`, B5:C7 is a second table, and both of its correct totals are said to disagree, against 4.

### For the owner to decide
Each of these follows a rule or a limit in NOTES.md or README.md, but could hurt a user. The first five give no mismatch to warn of it.
1. **A group's record vanishes if it happens to equal those above it.** In `Customer|Amount; Acme|50; |50; |100; Bolt|7; |8`, the 100 is a total with no label, so it has no row. In `Order|Line|Qty; 1041|1|1; |2|1; |3|2; 1042|1|5; |2|3`, so is line 3. Such records are ordinary now that groups are filled in.
2. **One group of a single record spoils the unlabeled totals after it.** In `Region|Town|Sales; North|Oslo|4; |Bergen|5; ||9; South|Rome|3; ||3; West|Cork|2; |Bray|2; ||4; ||16`, the last three totals are rows, and are given towns: `South|Rome|3`, `West|Bray|4` and `West|Bray|16`. The rows add up to 39, not 16. README.md's limit covers only the first, and correcting that one mends the rest.
3. **A figure is copied as if it were a name,** which is the open question in NOTES.md. In `Region|Town|Sales|Note; North|Oslo|4|; |||late; |Bergen|5|`, the note's row gets the 4, so Sales adds up to 13, not 9.
4. **Numbers to the left of a total's label aren't checked.** `Qty|Item|Amount; 4|Nuts|8; 3|Pins|15; 99|Total|23` has no mismatch. In `Qty|Item; 4|Nuts; 3|Pins; 7|Total`, the total is a row.
5. **A total from 1900 to 2100 is taken for a year.** In `Date|Payee|Out; 2026-01-02|Shop|1500; 2026-01-03|Rent|500;; Total||2000`, it's left over and isn't checked. One of 2200 stays in its table.
6. **A page's foot ends or replaces a group.** In `Region|Town|Sales; North|Oslo|4; |Bergen|5; Page total||9;; Region|Town|Sales; |Bodo|2; South|Rome|3; Page total||5`, Bodo gets no region. Under a row of `Brought forward||9`, it gets the region "Brought forward".
7. **"Tax" is given an item if the record above has no quantity or price.** In `Item|Qty|Price|Amount; Nuts|4|2|8; Pins|3|5|15; Fitting|||10; ||Tax|4; ||Total|37`, its row is `Fitting||Tax|4`.
8. **A table of text is split at a blank row between its groups.** In `Dept|Name|Role; Sales|Ann|Rep; |Bob|Lead;; Ops|Di|Rep; |Ed|Lead`, Di's record heads a second table, and Ed gets no department. Merging them is offered. README.md only mentions this among the limits on years and sections' names.
9. **The demo drops a code's leading zeros,** so it prints the zip code 01234 as 1234. README.md points to the demo as the way to give cells their types.

## 2027-01-09, a second look
The review above tried groups and totals, and its bugs aren't repeated here. This one tried the edges and headings of plain tables, pins, alternatives and the demo's input. Sheets are written as above.

I tried about 150 hand-made sheets, and about 30,000 built from known tables: side by side, stacked, paged, running across, with gaps, with missing values or with a field of mixed types. Tables that are side by side or stacked were always found. On 20,000 messy sheets, some with pins, I took up to four alternatives in a row, and each changed only what it said. I also timed 43 large shapes at two sizes. Nothing panicked.

### Bugs
**1. An unbroken list is cut in two where one field changes type, and a record becomes the heading.**

`Name|City|Postcode; Ann|Leeds|LS1 4AB; Bob|York|YO1 7HH; Cy|Bath|BA1 1LT; Di|Bonn|53111; Ed|Rome|10118; Flo|Lyon|69001`

- Right: one table, A1:C7, with six rows. It has one heading and no gap, title or repeat. Sorting a field of mixed codes gives this sheet, and no limit in README.md covers it.
- Got: A1:C3, and a second table, A4:C7, whose heading is `Cy|Bath|BA1 1LT`. Cy is in no row, and no alternative merges the two.
- It also happens with 1,000 records, with the numbers first, and with a field that says "open" and then has dates. Under `Sku|Name`, with codes such as A100 and 104 mixed at random, 49 of 200 lists of 20 records were misread, and one list of 1,000 gave 160 tables. None was misread if it also had a field of quantities.

**2. A table ends at a blank row if the next record's figure is missing.**

`Name|City|Pay; Ann|Oslo|10; Bob|Rome|20;; Cy|Bonn|; Di|Bari|40; Ed|Cork|50; Total||120`

- Right: one table, A1:C8, with five rows and a total that agrees. NOTES.md says that records go on after a gap if the types of the first two fit, and here no cell is out of place. Without the total, it's read as one table if Di comes before Cy.
- Got: A1:C3, and a second table, A5:C8, whose heading is `Cy|Bonn|`. Cy is in no row, and the total is said to disagree: 120 against 90. Merging them is offered.
- It also happens with "n/a" for the blank, though NOTES.md says that it fits any field. Of 200 lists of 100 records, with a blank row after every five and one figure in ten missing, 171 were misread. README.md's limits on years do say that a record that's all text looks like a heading, but not that a missing value is enough.

**3. A table ends at a blank row if the next record's figures look like years or go up in even steps.**

`Model|Year|Price; Golf|2012|4500; Polo|2015|5200;; Ka|2008|1950; Focus|2016|6100; Fiesta|2014|3900`

- Right: one table, A1:C7, with five rows, by the same rule in NOTES.md. It's read that way if the Ka costs 1850.
- Got: A1:C3, and a second table, A5:C7, whose heading is `Ka|2008|1950`. That car is in no row. Merging them is offered.
- It also happens to `Cy|1935|2011` over `Di|1850|1899` under `Name|Born|Died`, and to `Rods|10|20|30|40` under `Item|Q1|Q2|Q3|Q4`.

**4. Pieces that run across aren't joined if one is straight under another, so a row holds several records.**

`Name|Ann|Bob; Age|31|42; City|Oslo|Rome; Name|Cy|Di; Age|50|28; City|Bonn|Bari`

- Right: A1:C3 and A4:C6, joined, with three fields and four rows, since the heading repeats. It's read that way with a blank row between them, and so is the same sheet turned on its side. README.md's limits on repeats don't cover it.
- Got: one piece with six fields, `Name|Age|City|Name|Age|City`, and two rows, such as `Ann|31|Oslo|Cy|50|Bonn`. A split is offered, but not the joined table.
- `Name:|Ann; Age:|31; City:|Oslo; Name:|Bob; Age:|42; City:|Rome; Name:|Cy; Age:|50; City:|Bonn` gives one row of nine fields, and offers only a split.

**5. An invoice's prompts are taken into its table if there are two to a row.**

`Bill to:|Acme||Date:|2026-01-02; Ship to:|Oslo||No:|17; Item|Qty|Price|Tax|Amount; Nuts|4|2|1|9; Pins|3|5|1|16`

- Right: A3:E5 runs down, with two rows, and the prompts are outside it. NOTES.md says that lines of title that touch a table are left over, and that a row of a prompt and its answer isn't part of it.
- Got: A1:E5 runs across, with the fields `Bill to:|Ship to:|Item|Nuts|Pins` and rows such as `Acme|Oslo|Qty|4|3`. There are no alternatives.
- Without the second row it runs down, but its fields have names such as "Acme / Qty" and "Date: / Tax".

### For the owner to decide
Each of these follows a rule or a limit, or is a guess that could fairly go either way, but could hurt a user.
1. **A page's bare number becomes a row, and is given the last record's cells.** `Name|Age|Pay; Ann|31|100; Bob|42|200;; ||1;; Name|Age|Pay; Cy|50|300; Di|20|400;; ||2` has the rows `Bob|42|1` and `Di|20|2`.
2. **A footer that it doesn't know turns a short table across.** Under `Name|Age|Pay; Ann|31|100; Bob|42|200; Cy|28|150`, the notes `1|Before tax was taken off; 2|Age at the year end` become fields, with no alternative. With "(1)" and "(2)" they're left over. A footer of `Acme|Confidential|Page 1` turns each page of up to eight records, so the pages aren't joined.
3. **Cards of mostly figures aren't joined.** `Name|Ann; Age|31; Height|170;; Name|Bob; Age|42; Height|180;; Name|Cy; Age|50; Height|160` is three tables that run down, with no alternatives. Pinning the first to run across, with `may_join`, mends them all.
4. **One long name takes the records after it out of the table, if their values are missing.** In `Name|Score; Ann|5; Bob|7; Bank of New York|; Cy|; Di|`, the last three are left over, with no alternative.
5. **A field with no group gets the name of the group before it.** Under `|Sales||Costs||; Region|Q1|Q2|Q1|Q2|Profit`, the last field is "Costs / Profit".
6. **A line of units becomes a row if the next page doesn't repeat it,** as `|kg|EUR` does in `Item|Weight|Price; |kg|EUR; Nuts|4|2; Pins|3|5; Item|Weight|Price; Rods|4|2; Bars|3|5`.
7. **A long run of lone texts straight over a paged table takes quadratic time.** 8,000 such lines over 8,000 pages of three rows take 5 seconds, and 16,000 of each take 23, though that's only 112,000 cells. Few real sheets are like this.
8. **The demo guesses some types badly.** It reads "#DIV/0!" and "#N/A" as text, so a row with both turns a short table across. It reads " 1" after a comma as text, so no total is found in such a file. It prints the code 12E3 as 12000, and 12345678901234567891 as 12345678901234567000.
