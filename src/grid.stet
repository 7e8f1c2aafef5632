// Lays answers in a Hebrew grid, whose rows count from the top and columns from the right.

// A number in a puzzle file. The limit only keeps sums from overflowing.
pub type Number = Int where 1 <= it <= 1_000_000_000

pub type Direction = across | down
