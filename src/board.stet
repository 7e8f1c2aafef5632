// Fills in the grid that's drawn for a puzzle, square by square.
import ./grid { Square }
import ./letters { Letter }
import ./puzzles { Clue }
import ./recheck { Counted }

const max_side = 100  // This limit comes from the columnist.

pub type Content = black | letter(Letter) | clash

// The grid, from row 1 and column 1 to the last row and column that an answer fills.
pub type Board {
  pub readonly puzzle: List<Counted>,
  pub readonly rows: Size,
  pub readonly columns: Size,
  white: Map<Square, Content>,
}

pub data TooBig { clue: Clue }

pub TooBig is Shown {
  fn text(self) -> Text {
    "too big to draw: {@clue.label()} goes past row or column {max_side}"
  }
}

pub fn lay_out(take puzzle: List<Counted>) -> Board {
  var rows = 0, columns = 0, white = Map<Square, Content>()
  for counted in puzzle {
    entry = counted.entry
    last = entry.square(entry.answer.squares.size - 1)
    if last.row > max_side or last.column > max_side { fail TooBig { clue: entry.clue } }
    rows = max(rows, last.row)
    columns = max(columns, last.column)
    for step, letter in entry.answer.squares {
      edit content = white.get_or_insert(entry.square(step), :letter(letter))
      if content != :letter(letter) { content = :clash }
    }
  }

  Board { puzzle, rows, columns, white }
}

// Past the edge, every square is black.
pub fn Board.at(self, square: Square) -> Content { @white.get(square) else :black }

pub fn Board.is_white(self, square: Square) -> Bool { @at(square) != :black }

// They're in reading order.
pub fn Board.white_squares(self) -> List<Square> {
  @white.keys().sorted_by(square => (square.row, square.column))
}
