import ../fixtures { puzzle_of }

fn run(direction: Direction, row: Int, column: Int, length: Int) -> Run {
  Run { start: Square { row, column }, direction, length }
}

test "a run goes on through other answers and clashes, and stops at a black square" {
  laid = board.lay_out(puzzle_of([
    "1 across 1 1 (2) אב",
    "2 across 1 2 (2) גד",
    "3 down 1 4 (1) ה",
    "4 across 1 6 (1) ו",
  ]))

  expect through(laid, Square { row: 1, column: each(1..5) }, :across) == run(:across, 1, 1, 4)
  expect through(laid, Square { row: 1, column: 6 }, :across) == run(:across, 1, 6, 1)
}

test "runs are in reading order, across before down" {
  laid = board.lay_out(puzzle_of(["2 across 2 1 (2) גד", "1 across 1 2 (2) אב"]))
  expect all_in(laid) == [
    run(:across, 1, 2, 2),
    run(:down, 1, 2, 2),
    run(:down, 1, 3, 1),
    run(:across, 2, 1, 2),
    run(:down, 2, 1, 1),
  ]
}
