// Lays answers in a Hebrew grid, whose rows count from the top and columns from the right.

const max_number = 1_000_000_000  // This limit only keeps sums from overflowing.

// A number in a puzzle file.
pub type Number = Int where 1 <= it <= max_number

pub type Direction = across | down
pub data Square { row: Int, column: Int }

// The square of an answer's first letter, as a puzzle file gives it.
pub type Start = Square where 1 <= it.row <= max_number and 1 <= it.column <= max_number

// An answer in the grid. Its contents are Chars and not Letters, because the old helper puts final
// forms and points in squares too.
pub data Placed { start: Start, direction: Direction, contents: List<Char> }

// A square in which two answers put different things. The answers are given by their positions.
pub data Clash { first: Size, second: Size, square: Square }

// A negative number of steps goes backward.
pub fn Square.moved(self, direction: Direction, steps: Int) -> Square {
  match direction {
    :across => Square { row: @row, column: @column + steps }
    :down => Square { row: @row + steps, column: @column }
  }
}

// The inverse of `moved`. It's none if the other square isn't in line with this one.
pub fn Square.steps_to(self, direction: Direction, other: Square) -> Int? {
  match direction {
    :across => if other.row == @row { other.column - @column } else { none }
    :down => if other.column == @column { other.row - @row } else { none }
  }
}

// Returns what the answer puts in the square, or none if it doesn't pass through it.
pub fn Placed.at(self, square: Square) -> Char? {
  claim result == held(self, square)

  @contents.get(try @start.steps_to(@direction, square))
}

// Trying every pair is quick enough, since even a giant crossword has only hundreds of answers.
pub fn clashes(answers: [Placed]) -> List<Clash> {
  claim every clash: Clash { result.has(clash) == is_clash(answers, clash) }

  var found = List<Clash>()
  for first in 0..answers.size {
    // Every clash of the earlier answers has been found, and nothing else.
    invariant every clash: Clash {
      found.has(clash) == (clash.first < first and is_clash(answers, clash))
    }

    for second in first + 1..answers.size {
      invariant every clash: Clash {
        found.has(clash)
          == ((clash.first < first or (clash.first == first and clash.second < second))
            and is_clash(answers, clash))
      }

      found.append(clashes_between(answers, first, second))
    }
  }

  found
}

fn clashes_between(answers: [Placed], first: Size, second: Size) -> List<Clash> {
  require first < second < answers.size
  claim every clash: Clash {
    result.has(clash)
      == (clash.first == first and clash.second == second and is_clash(answers, clash))
  }

  disputed_squares(answers[first], answers[second]).map(square => Clash { first, second, square })
}

fn disputed_squares(a: Placed, b: Placed) -> List<Square> {
  claim every square: Square { result.has(square) == is_disputed(a, b, square) }

  var found = List<Square>()
  for step, content in a.contents {
    square = a.start.moved(a.direction, step)
    if b.at(square) is some(other) and other != content { found.push(square) }
  }

  found
}

pub spec fn is_clash(answers: [Placed], clash: Clash) -> Bool {
  clash.first < clash.second < answers.size
    and is_disputed(answers[clash.first], answers[clash.second], clash.square)
}

spec fn is_disputed(a: Placed, b: Placed, square: Square) -> Bool {
  held(a, square) is some(one) and held(b, square) is some(other) and one != other
}

pub spec fn held(answer: Placed, square: Square) -> Char? {
  below = square.row - answer.start.row
  leftward = square.column - answer.start.column
  (along, aside) = if answer.direction == :across { (leftward, below) } else { (below, leftward) }
  if aside == 0 and 0 <= along < answer.contents.size { answer.contents[along] } else { none }
}

// Reading order is row by row from the top, each from column 1.
pub spec fn is_before(a: Square, b: Square) -> Bool {
  a.row < b.row or (a.row == b.row and a.column < b.column)
}
