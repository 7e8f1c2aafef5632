// Finds the runs: unbroken lines of white squares, with a black square or the edge at each end.
import ./board { Board }
import ./grid { Direction, Square }

pub data Run { start: Square, direction: Direction, length: Int }

// A white square with no white neighbor in this direction is a run by itself.
pub fn through(laid: Board, square: Square, direction: Direction) -> Run {
  require laid.is_white(square)

  var start = square
  while laid.is_white(start.moved(direction, -1)) { start = start.moved(direction, -1) }

  var length = 1
  while laid.is_white(start.moved(direction, length)) { length += 1 }

  Run { start, direction, length }
}

// They're in reading order of their first squares, across before down.
pub fn all_in(laid: Board) -> List<Run> {
  var found = List<Run>()
  for square in laid.white_squares() {
    for direction in Direction.all {
      if not laid.is_white(square.moved(direction, -1)) {
        found.push(through(laid, square, direction))
      }
    }
  }

  found
}
