// How far the search looks. Every stage shares these, so that they agree on what's near.

// The most blank lines that a table goes on over. The names of sections don't count toward this, in
// a table of figures.
pub const widest_gap = 3

// How many lines are read on each side of a place, for the kinds of its fields and the names of its
// sections. Reading them all would take quadratic time in a table that has many gaps.
pub const sample_lines = 10

// More sparse rows than this may be data. They're only a title if a table plainly follows them.
pub const tallest_title = 8
