# Notes

## Open questions
- May a pinned region be joined to others that repeat its heading? Only if the pin says so. Otherwise a pin is one whole table.
- Is a cell that holds only white space empty? It's taken to be, since nobody can see it.
- Do blocks with the same heading under different titles, such as "2025" and "2026", continue one another? They're joined, as the spec says, and keeping them apart is offered as an alternative.

## Rules that must always hold
1. None of my cells is lost or counted twice: each nonempty cell is in exactly one table, or else in the leftovers.
2. No two table regions overlap.
3. Bounds that I pin come back exactly as I pinned them. Pins are refused only if they can't be honored.
4. Empty margins around my sheet change nothing but the coordinates.
5. A table's heading and body are my own cells, from the places that it reports.
