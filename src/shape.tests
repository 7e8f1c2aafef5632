import ./samples { puzzle_of }

fn survey_of(lines: [Str]) -> Survey { survey(board.lay_out(puzzle_of(lines))) }

test "an answer of one letter is sound by itself, and falls short inside a longer run" {
  expect not survey_of(["1 across 1 1 (1) א"]).has_faults()
  expect not survey_of(["1 across 1 1 (2) אב", "1 down 1 1 (1) א"]).has_faults()

  surveyed = survey_of(["1 across 1 1 (1) א", "1 down 1 1 (2) אב", "2 down 2 1 (1) ב"])
  expect surveyed.shortfalls
    == [Shortfall { clue: Clue { number: 2, direction: :down }, length: 1, run_length: 2 }]
  expect surveyed.has_faults()
}

test "answers side by side make runs with no clue, which alone are a fault" {
  surveyed = survey_of(["1 across 1 1 (2) אב", "2 across 2 2 (2) גד"])
  expect surveyed.unclued_runs.map(run => (run.start.row, run.start.column, run.direction))
    == [(1, 2, :down)]
  expect surveyed.shortfalls.is_empty() and surveyed.has_faults()
}
