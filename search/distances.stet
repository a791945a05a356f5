// How far the search looks. Every stage shares these, so that they agree on what's near.

// The most blank lines that a table goes on over. The names of sections don't count toward this, in
// a table of figures.
pub const widest_gap = 3

// How many lines are read on each side of a place, for the kinds of its fields and the names of its
// sections. Reading them all would take quadratic time in a table that has many gaps.
pub const sample_lines = 10

// More sparse rows than this may be data. They're only a title if a table plainly follows them.
pub const tallest_title = 8

// How many rows are read to get past a heading, and any names of sections under it, to its first
// record. It's only by chance that this is as many as the tallest title has.
pub const heading_reach = 8

// With no gap to show it, a table is only thought to end or start if it has this many records. One
// odd row is no evidence, since a single record can't show that its types are usual.
pub const records_per_strip = 2

// So each strip that a block is cut into has this many rows or more, with its heading.
pub const shortest_strip = 1 + records_per_strip
