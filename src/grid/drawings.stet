// Draws the grid and the blank grid for a puzzle's report.
part of report

fn drawings(survey: Survey, needs_mending: Bool) -> List<Text> {
  // A faulty puzzle gets no blank grid, so that it can't be sent to print.
  claim if needs_mending { result == drawing("Grid", letter_grid(survey.board)) }
  claim drawing("Grid", letter_grid(survey.board)).is_prefix_of(result)

  lines = drawing("Grid", letter_grid(survey.board))
  if needs_mending { lines } else { lines + drawing("Blank grid", blank_grid(survey)) }
}

fn letter_grid(laid: Board) -> List<List<Text>> {
  claim board.ends_at(laid.puzzle, result.size, laid.columns)
  claim every row in result { row.size == laid.columns }
  claim every square: Square {
    if 1 <= square.row <= result.size and 1 <= square.column <= laid.columns {
      is_drawn_as(result[square.row - 1][square.column - 1], laid.puzzle, square)
    }
  }

  by_rows(laid, square => symbol(laid.at(square)))
}

fn blank_grid(survey: Survey) -> List<List<Text>> {
  // The numbers count up from 1, so the highest is how many there are.
  width = "{survey.numbers.size}".size
  by_rows(survey.board, square => blank_square(survey, square, width))
}

fn blank_square(survey: Survey, square: Square, width: Size) -> Text {
  if survey.numbers.get(square) is some(number) { return "{number}".pad_start(width) }
  if survey.board.is_white(square) { "_".repeat(width) } else { "#".repeat(width) }
}

fn symbol(content: Content) -> Text {
  match content {
    :black => "#"
    :letter(letter) => "{letter}"
    :clash => "?"
  }
}

fn by_rows(laid: Board, show: fn(Square) -> Text) -> List<List<Text>> {
  List.filled_by(laid.rows, above => {
    List.filled_by(laid.columns, at => show(Square { row: above + 1, column: at + 1 }))
  })
}

// The right-to-left marks keep column 1 on the right of her screen.
fn drawing(title: Str, rows: [List<Text>]) -> List<Text> {
  titled(title, rows.map(row => "\u{200f}{row.join(" ")}\u{200f}"))
}

// What she should see in a square. It's worked out from the entries, and not from the board.
spec fn is_drawn_as(shown: Text, puzzle: [Counted], square: Square) -> Bool {
  if board.has_clash(puzzle, square) { return shown == "?" }
  if not board.is_filled(puzzle, square) { return shown == "#" }
  every counted in puzzle {
    if recheck.letter_in(counted.entry, square) is some(letter) { shown == "{letter}" }
  }
}
