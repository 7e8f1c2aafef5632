// Fills in the grid that's drawn for a puzzle, square by square.
import ../clashes { Clash }
import ../geometry { Square }
import ../letters { Letter }
import ../puzzles { Clue, Entry }
import ../recheck { Counted }

const max_side = 100  // This limit comes from the columnist.

pub type Content = black | letter(Letter) | clash

// The grid, from row 1 and column 1 to the last row and column that an answer fills.
pub type Board {
  pub readonly puzzle: List<Counted>,
  pub readonly rows: Size,
  pub readonly columns: Size,
  white: Map<Square, Content>,
}
  claim every square: Square { holds(@puzzle, square, @white.get(square) else :black) }
  claim every square: Square { @white.has(square) == is_filled(@puzzle, square) }
  claim every counted in @puzzle { counted.entry.answer.squares.size > 0 }
  claim ends_at(@puzzle, @rows, @columns) and @rows <= max_side and @columns <= max_side

pub data TooBig { clue: Clue }

pub TooBig is Shown {
  fn text(self) -> Text {
    "too big to draw: {@clue.label()} goes past row or column {max_side}"
  }
}

pub fn lay_out(take puzzle: List<Counted>) -> Board {
  require every counted in puzzle { counted.entry.answer.squares.size > 0 }
  claim if succeeds { result.puzzle == old puzzle }
  claim fails == is_too_big(old puzzle)

  var rows = 0, columns = 0, white = Map<Square, Content>()
  for at, counted in puzzle {
    invariant every square: Square { holds(puzzle[..at], square, white.get(square) else :black) }
    invariant ends_at(puzzle[..at], rows, columns) and rows <= max_side and columns <= max_side

    entry = counted.entry
    last = entry.square(entry.answer.squares.size - 1)
    prove recheck.letter_in(entry, last) is not none
    if last.row > max_side or last.column > max_side { fail TooBig { clue: entry.clue } }
    rows = max(rows, last.row)
    columns = max(columns, last.column)
    spec before = white
    write_in(edit white, entry)
    prove every square: Square {
      holds(puzzle[..at + 1], square, white.get(square) else :black)
    } by {
      one_more_answer(puzzle[..at + 1], square, before.get(square))
    }
  }

  Board { puzzle, rows, columns, white }
}

fn write_in(edit white: Map<Square, Content>, entry: Entry) {
  claim every square: Square {
    white.get(square) == overlaid((old white).get(square), recheck.letter_in(entry, square))
  }

  for at, letter in entry.answer.squares {
    invariant every square: Square {
      is_done = square.row - entry.start.row + square.column - entry.start.column < at
      added = if is_done { recheck.letter_in(entry, square) } else { none }
      white.get(square) == overlaid((old white).get(square), added)
    }

    edit content = white.get_or_insert(entry.square(at), :letter(letter))
    if content != :letter(letter) { content = :clash }
  }
}

// Past the edge, every square is black.
pub fn Board.at(self, square: Square) -> Content {
  claim holds(@puzzle, square, result)

  @white.get(square) else :black
}

pub fn Board.is_white(self, square: Square) -> Bool {
  claim result == is_filled(@puzzle, square)

  @at(square) != :black
}

pub fn Board.white_squares(self) -> List<Square> {
  claim every square: Square { result.has(square) == is_filled(@puzzle, square) }
  claim every at, square in result {
    every earlier in 0..at { geometry.is_before(result[earlier], square) }
  }

  @white.keys().sorted_by(square => (square.row, square.column))
}

// These definitions start from the entries, as the one of a real clash does.
pub spec fn is_filled(puzzle: [Counted], square: Square) -> Bool {
  any counted in puzzle { recheck.letter_in(counted.entry, square) is not none }
}

pub spec fn is_too_big(puzzle: [Counted]) -> Bool {
  any square: Square {
    is_filled(puzzle, square) and (square.row > 100 or square.column > 100)
  }
}

pub spec fn has_clash(puzzle: [Counted], square: Square) -> Bool {
  any clash: Clash {
    clash.square == square and recheck.is_real_clash(puzzle, clash)
  }
}

pub spec fn holds(puzzle: [Counted], square: Square, content: Content) -> Bool {
  match content {
    :black => not is_filled(puzzle, square)
    :clash => has_clash(puzzle, square)
    :letter(letter) => is_filled(puzzle, square) and every counted in puzzle {
      if recheck.letter_in(counted.entry, square) is some(own) { own == letter }
    }
  }
}

// These are the last row and the last column that an answer fills.
pub spec fn ends_at(puzzle: [Counted], rows: Int, columns: Int) -> Bool {
  (every square: Square {
    if is_filled(puzzle, square) { 1 <= square.row <= rows and 1 <= square.column <= columns }
  })
    and (rows == 0 or any square: Square { is_filled(puzzle, square) and square.row == rows })
    and (columns == 0
      or any square: Square { is_filled(puzzle, square) and square.column == columns })
}

spec fn overlaid(before: Content?, added: Char?) -> Content? {
  own = added else return before
  letter = Letter.of(own) else return before
  if before is none or before == :letter(letter) { :letter(letter) } else { :clash }
}

proof fn one_more_answer(puzzle: [Counted], square: Square, before: Content?) {
  require 0 < puzzle.size <= Size.max_items() and before != Content.black
  require holds(puzzle[..puzzle.size - 1], square, before else :black)
  claim holds(
    puzzle,
    square,
    overlaid(before, recheck.letter_in(puzzle[puzzle.size - 1].entry, square)) else :black,
  )

  // If the last answer differs from an earlier one here, those two clash.
  second = puzzle.size - 1
  prove every first in 0..second {
    if recheck.letter_in(puzzle[first].entry, square) is some(one)
        and recheck.letter_in(puzzle[second].entry, square) is some(other)
        and one != other {
      has_clash(puzzle, square)
    }
  } by {
    prove recheck.is_real_clash(puzzle, Clash { first, second, square })
  }
}
