// Places and directions in a Hebrew crossword. Rows count from the top, and columns from the right.

const max_number = 1_000_000_000  // This limit only keeps sums from overflowing.

// A number in a puzzle file.
pub type Number = Int where 1 <= it <= max_number

pub type Direction = across | down
pub data Square { row: Int, column: Int }

// The square of an answer's first letter, as a puzzle file gives it.
pub type Start = Square where 1 <= it.row <= max_number and 1 <= it.column <= max_number

// A negative number of steps goes backward. This and `steps_to` are inline so that the search for
// clashes, which starts from a Start, needs no overflow guards.
pub inline fn Square.moved(self, direction: Direction, steps: Int) -> Square {
  match direction {
    :across => Square { row: @row, column: @column + steps }
    :down => Square { row: @row + steps, column: @column }
  }
}

// How far `moved` has to go forward to reach the other square, or none if it never does.
pub inline fn Square.steps_to(self, direction: Direction, other: Square) -> Int? {
  if other.row < @row or other.column < @column { return none }
  match direction {
    :across => if other.row == @row { other.column - @column } else { none }
    :down => if other.column == @column { other.row - @row } else { none }
  }
}

// Reading order is row by row from the top, each from column 1.
pub spec fn is_before(a: Square, b: Square) -> Bool {
  a.row < b.row or (a.row == b.row and a.column < b.column)
}
