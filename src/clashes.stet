// Finds the squares in which two answers disagree.
import ./geometry { Direction, Square, Start }

// An answer in the grid. Its contents are Chars and not Letters, because the old helper puts final
// forms and points in squares too.
pub data Placed { start: Start, direction: Direction, contents: List<Char> }

// A square in which two answers put different things. The answers are given by their positions.
pub data Clash { first: Size, second: Size, square: Square }

// Returns what the answer puts in the square, or none if it doesn't pass through it.
pub fn Placed.at(self, square: Square) -> Char? {
  claim result == held(self, square)

  @contents.get(try @start.steps_to(@direction, square))
}

// Trying every pair is quick enough, since even a giant crossword has only hundreds of answers.
pub fn among(answers: [Placed]) -> List<Clash> {
  claim every clash: Clash { result.has(clash) == is_clash(answers, clash) }

  var found = List<Clash>()
  for first in 0..answers.size {
    // Every clash of the earlier answers has been found, and nothing else.
    invariant every clash: Clash {
      found.has(clash) == (clash.first < first and is_clash(answers, clash))
    }

    for second in first + 1..answers.size {
      invariant every clash: Clash {
        found.has(clash)
          == ((clash.first < first or (clash.first == first and clash.second < second))
            and is_clash(answers, clash))
      }

      found.append(between(answers, first, second))
    }
  }

  found
}

fn between(answers: [Placed], first: Size, second: Size) -> List<Clash> {
  require first < second < answers.size
  claim every clash: Clash {
    result.has(clash)
      == (clash.first == first and clash.second == second and is_clash(answers, clash))
  }

  disputed_squares(answers[first], answers[second]).map(square => Clash { first, second, square })
}

fn disputed_squares(a: Placed, b: Placed) -> List<Square> {
  claim every square: Square { result.has(square) == is_disputed(a, b, square) }

  var found = List<Square>()
  for step, content in a.contents {
    square = a.start.moved(a.direction, step)
    if b.at(square) is some(other) and other != content { found.push(square) }
  }

  found
}

pub spec fn is_clash(answers: [Placed], clash: Clash) -> Bool {
  clash.first < clash.second < answers.size
    and is_disputed(answers[clash.first], answers[clash.second], clash.square)
}

spec fn is_disputed(a: Placed, b: Placed, square: Square) -> Bool {
  held(a, square) is some(one) and held(b, square) is some(other) and one != other
}

pub spec fn held(answer: Placed, square: Square) -> Char? {
  below = square.row - answer.start.row
  leftward = square.column - answer.start.column
  (along, aside) = if answer.direction == :across { (leftward, below) } else { (below, leftward) }
  if aside == 0 and 0 <= along < answer.contents.size { answer.contents[along] } else { none }
}
