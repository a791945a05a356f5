# Reviews

## 2027-01-09, after "Fill in the names of groups"
Sheets are written as in the ticket: rows end at `;` and cells at `|`, and `;;` leaves a blank row. Give one to `tables` or `summary` in tests/helpers.tests, or to the demo as a CSV file.

I tried about a hundred hand-made pivots, ledgers, invoices and statements, some with pins, alternatives, corrections or extreme numbers. I also tried 6,000 pivots built from known rows, 8,000 sheets of noise, and 19 large shapes at two sizes. Nothing panicked, and time grew in step with the sheet. I found no fault in the filling of names itself. The three bugs are in finding the table, and so give wrong rows or totals.

### Bugs
**1. A ledger falls apart if it gives each date once, and has a total and a blank row after each day.**

`Date|Payee|Out; 2026-01-02|Shop|20; |Cafe|5; Total||25;; 2026-01-03|Fuel|40; |Bus|2; Total||42;; 2026-01-04|Shop|30; |Cafe|3; Total||33;; 2026-01-05|Fuel|10; |Bus|2; Total||12`

- Right: one table, A1:C16, with eight rows and four totals that agree. NOTES.md says that records go on after a gap if their types fit, and that "Total" fits a first field of dates if such rows are at most half of the records. It's read that way if the date is on every record.
- Got: A1:C12, and a second table, A14:C16, whose heading is `2026-01-05|Fuel|10`. That payment is in no row, Bus gets no date, and the last total is said to disagree: 12 against 2.
- With 28 days of three payments, there are 26 tables, 25 payments taken for headings and 25 false mismatches. The alternatives only merge two tables at a time. With 12 payments a day, it breaks at the first gap. Pivots grouped by a year or an order's number break too, but none did whose groups were all named by text.

**2. A short pivot by year, with subtotals, is turned on its side.**

`Year|Region|Units|Sales; 2025|North|4|40; |South|5|50; 2025 Total||9|90; 2026|North|3|30; |South|7|70; 2026 Total||10|100; Grand Total||19|190`

- Right: it runs down, with four rows and three totals that agree. Its first row names its fields, and its totals are three of seven records, so they fit the first field by NOTES.md. It's read that way if the year is on every record, or if the groups are "Y25" and "Y26".
- Got: it runs across, with two rows, "Units" and "Sales". "2025 Total" and "Grand Total" are fields, so no total is found or checked. The right reading is only an alternative.
- It also happens with dates, and with up to five years of two records each, under two or three fields of figures.

**3. After a blank row, a total is dropped from its table if its label is in a later field of figures.**

`Item|Qty|Amount; Nuts|4|8; Pins|3|15;; |Total|99`

- Right: one table, A1:C5, whose total disagrees: 99 against 23. NOTES.md lets one word after a gap be out of place, "as 'Total' or 'absent' is". It's read that way with `Total||99`.
- Got: A1:C3, with "Total" and 99 left over. The wrong total isn't reported, and no alternative takes it in.
- The ticket's invoice has two such words after the gap if it's given a blank row, so that rule doesn't cover it, but it fares worse. In `Item|Qty|Amount; Nuts|4|8; Pins|3|15;; |Subtotal|23; |Tax|4; |Total|27`, B5:C7 is a second table, and both of its correct totals are said to disagree, against 4.

### For the owner to decide
Each of these follows a rule or a limit in NOTES.md or README.md, but could hurt a user. The first five give no mismatch to warn of it.
1. **A group's record vanishes if it happens to equal those above it.** In `Customer|Amount; Acme|50; |50; |100; Bolt|7; |8`, the 100 is a total with no label, so it has no row. In `Order|Line|Qty; 1041|1|1; |2|1; |3|2; 1042|1|5; |2|3`, so is line 3. Such records are ordinary now that groups are filled in.
2. **One group of a single record spoils the unlabeled totals after it.** In `Region|Town|Sales; North|Oslo|4; |Bergen|5; ||9; South|Rome|3; ||3; West|Cork|2; |Bray|2; ||4; ||16`, the last three totals are rows, and are given towns: `South|Rome|3`, `West|Bray|4` and `West|Bray|16`. The rows add up to 39, not 16. README.md's limit covers only the first, and correcting that one mends the rest.
3. **A figure is copied as if it were a name,** which is the open question in NOTES.md. In `Region|Town|Sales|Note; North|Oslo|4|; |||late; |Bergen|5|`, the note's row gets the 4, so Sales adds up to 13, not 9.
4. **Numbers to the left of a total's label aren't checked.** `Qty|Item|Amount; 4|Nuts|8; 3|Pins|15; 99|Total|23` has no mismatch. In `Qty|Item; 4|Nuts; 3|Pins; 7|Total`, the total is a row.
5. **A total from 1900 to 2100 is taken for a year.** In `Date|Payee|Out; 2026-01-02|Shop|1500; 2026-01-03|Rent|500;; Total||2000`, it's left over and isn't checked. One of 2200 stays in its table.
6. **A page's foot ends or replaces a group.** In `Region|Town|Sales; North|Oslo|4; |Bergen|5; Page total||9;; Region|Town|Sales; |Bodo|2; South|Rome|3; Page total||5`, Bodo gets no region. Under a row of `Brought forward||9`, it gets the region "Brought forward".
7. **"Tax" is given an item if the record above has no quantity or price.** In `Item|Qty|Price|Amount; Nuts|4|2|8; Pins|3|5|15; Fitting|||10; ||Tax|4; ||Total|37`, its row is `Fitting||Tax|4`.
8. **A table of text is split at a blank row between its groups.** In `Dept|Name|Role; Sales|Ann|Rep; |Bob|Lead;; Ops|Di|Rep; |Ed|Lead`, Di's record heads a second table, and Ed gets no department. Merging them is offered. README.md only mentions this among the limits on years and sections' names.
9. **The demo drops a code's leading zeros,** so it prints the zip code 01234 as 1234. README.md points to the demo as the way to give cells their types.
