import ../house
import ../fixtures { puzzle_of }

fn content(board: Board, row: Int, column: Int) -> Content { board.at(Square { row, column }) }

test "the grid starts at the corner, and ends at the last row and column that are filled" {
  board = lay_out(puzzle_of(["1 across 2 3 (4) שלום", "2 down 2 4 (2) לב"]))
  expect (board.rows, board.columns) == (3, 6)
  expect content(board, 2, 6) == :letter('מ')
  expect content(board, 3, 4) == :letter('ב')
  expect content(board, 1, 1) == :black and content(board, 3, 3) == :black
}

test "a final letter and its ordinary form share a square" {
  board = lay_out(puzzle_of(["1 across 1 1 (2) ים", "2 down 1 2 (2) מה"]))
  expect content(board, 1, 2) == :letter('מ')
}

test "a clash stays, whatever a later answer puts in its square" {
  third = each("3 down 1 1 (1) א", "3 down 1 1 (1) ג", "3 down 1 1 (1) ת")
  board = lay_out(puzzle_of(["1 across 1 1 (2) אב", "1 down 1 1 (2) גד", third]))
  expect content(board, 1, 1) == :clash
}

test "row 100 and column 100 can be filled, and nothing past them" {
  board = lay_out(puzzle_of(["1 across 100 99 (2) אב", "2 down 99 100 (2) לב"]))
  expect (board.rows, board.columns) == (100, 100)

  place = each("across 1 100", "across 101 1", "down 100 1", "down 1 101", "down 1000000000 1")
  expect lay_out(puzzle_of(["1 across 1 1 (2) אב", "2 {place} (2) אב"])) fails TooBig {
    clue: Clue { number: 2, .. },
  }
}

test "the limit goes by the squares after house spellings, and not by the hint" {
  longer = house.parse("spelling אמא = אימא")
  expect lay_out(puzzle_of(["1 across 1 98 (3) אמא"], longer)) fails TooBig { .. }
  expect lay_out(puzzle_of(["1 across 1 98 as-written (4) אמא"], longer)).columns == 100

  shorter = house.parse("spelling אימא = אמא")
  expect lay_out(puzzle_of(["1 down 98 1 (4) אימא"], shorter)).rows == 100
}
