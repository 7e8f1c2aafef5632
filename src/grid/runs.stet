// Finds the runs: unbroken lines of white squares, with a black square or the edge at each end.
import ./board { Board }
import ../geometry { Direction, Square }
import ../recheck { Counted }

pub data Run { start: Square, direction: Direction, length: Int }

// A white square with no white neighbor in this direction is a run by itself.
pub fn through(laid: Board, square: Square, direction: Direction) -> Run {
  require laid.is_white(square)
  claim is_run(laid.puzzle, result) and result.direction == direction and has(result, square)

  var start = square
  while laid.is_white(start.moved(direction, -1)) {
    invariant steps(start, direction, square) is some(back)
      and back >= 0
      and is_white_for(laid.puzzle, start, direction, back + 1)
    decreases start.row + start.column

    start = start.moved(direction, -1)
  }

  var length = 1
  while laid.is_white(start.moved(direction, length)) {
    invariant length >= 1 and is_white_for(laid.puzzle, start, direction, length)
    decreases laid.rows + laid.columns - length

    length += 1
  }

  Run { start, direction, length }
}

// They're in reading order of their first squares, across before down.
pub fn all_in(laid: Board) -> List<Run> {
  claim every run: Run { result.has(run) == is_run(laid.puzzle, run) }

  laid.white_squares().flat_map(square => starting_at(laid, square))
}

fn starting_at(laid: Board, square: Square) -> List<Run> {
  require laid.is_white(square)
  claim every run: Run {
    result.has(run) == (is_run(laid.puzzle, run) and run.start == square)
  }

  var found = List<Run>()
  for direction in [Direction.across, Direction.down] {
    if not laid.is_white(square.moved(direction, -1)) {
      found.push(through(laid, square, direction))
    }
  }

  prove every run: Run {
    if is_run(laid.puzzle, run) and run.start == square { found.has(run) }
  } by {
    runs_never_overlap(laid, run, through(laid, square, run.direction), square)
  }

  found
}

// Its squares are filled, and the one before it and the one after it aren't.
pub spec fn is_run(puzzle: [Counted], run: Run) -> Bool {
  run.length >= 1 and board.is_filled(puzzle, run.start) and every square: Square {
    if steps(run.start, run.direction, square) is some(count) and -1 <= count <= run.length {
      board.is_filled(puzzle, square) == has(run, square)
    }
  }
}

pub spec fn has(run: Run, square: Square) -> Bool {
  steps(run.start, run.direction, square) is some(count) and 0 <= count < run.length
}

spec fn is_white_for(puzzle: [Counted], start: Square, direction: Direction, length: Int) -> Bool {
  every square: Square {
    if steps(start, direction, square) is some(count) and 0 <= count < length {
      board.is_filled(puzzle, square)
    }
  }
}

// How far the square is from the start, if it's in line with it.
spec fn steps(start: Square, direction: Direction, square: Square) -> Int? {
  match direction {
    :across if square.row == start.row => square.column - start.column
    :down if square.column == start.column => square.row - start.row
    else => none
  }
}

pub proof fn runs_never_overlap(laid: Board, a: Run, b: Run, square: Square) {
  require is_run(laid.puzzle, a) and is_run(laid.puzzle, b)
  require a.direction == b.direction and has(a, square) and has(b, square)
  claim a == b

  // A run is too short for the steps below to overflow.
  prove not has(a, a.start.moved(a.direction, 100))

  // Neither has the black square before the other,
  prove not has(a, b.start.moved(b.direction, -1))
  prove not has(b, a.start.moved(a.direction, -1))

  // or the one after it.
  prove not has(b, a.start.moved(a.direction, a.length))
  prove not has(a, b.start.moved(b.direction, b.length))
}
