import ../fixtures { puzzle_of }

fn survey_of(lines: [Str]) -> Survey { survey(board.lay_out(puzzle_of(lines))) }

test "an answer of one letter is a fault by itself, and also falls short inside a longer run" {
  expect survey_of(["1 across 1 1 (1) א"]).has_faults()
  expect survey_of(["1 across 1 1 (2) אב", "1 down 1 1 (1) א"]).has_faults()
  expect not survey_of(["1 across 1 1 (2) \u{5f0}"]).has_faults()  // A ligature fills two squares.

  surveyed = survey_of(["1 across 1 1 (1) א", "1 down 1 1 (2) אב", "2 down 2 1 (1) ב"])
  expect surveyed.faults.filter(fault => fault is :shortfall(_)) == [
    :shortfall(Shortfall { clue: Clue { number: 2, direction: :down }, length: 1, run_length: 2 }),
  ]
  expect surveyed.has_faults()
}

test "answers side by side make runs with no clue, which alone are a fault" {
  surveyed = survey_of(["1 across 1 1 (2) אב", "2 across 2 2 (2) גד"])
  expect surveyed.faults
    == [:unclued_run(Run { start: Square { row: 1, column: 2 }, direction: :down, length: 2 })]
  expect surveyed.has_faults()
}

fn cut_off(lines: [Str]) -> List<Text> {
  survey_of(lines).faults
    .filter_map(fault => if fault is :cut_off(clue) { clue.label() } else { none })
}

test "squares that only meet at a corner are in different pieces" {
  expect cut_off(["1 across 1 1 (2) אב", "2 across 2 3 (3) גדה"]) == ["1 across"]
}

test "the main piece goes by its squares, and not by its answers or their letters" {
  crossed = ["1 across 1 1 (2) אב", "1 down 1 1 (2) אד", "2 down 1 2 (1) ב"]
  expect cut_off(crossed + ["3 across 4 1 (4) שלום"]) == ["1 across", "1 down", "2 down"]
}

test "a tie goes to the piece whose first square comes first, wherever its others are" {
  expect cut_off(["2 down 1 5 (3) בית", "3 across 3 1 (3) ספר", "1 across 1 1 (1) א"])
    == ["3 across", "1 across"]
  expect cut_off(["2 across 1 3 (3) בית", "1 down 1 1 (3) ספר"]) == ["2 across"]
}

test "a piece is followed up and back, and through a clash" {
  expect cut_off(["1 down 1 3 (3) בית", "3 across 3 1 (3) ספר", "2 down 2 1 (2) נס"]) == []
}

fn wrong_numbers(lines: [Str]) -> List<(Text, Int)> {
  survey_of(lines).faults.filter_map(fault => {
    :wrong_number(wrong) = fault else return none
    (wrong.clue.label(), wrong.right_number)
  })
}

test "answers that start together share a number, and no number is skipped" {
  expect wrong_numbers(["3 down 1 3 (2) תה", "1 across 1 1 (3) בית", "2 down 1 1 (2) בר"])
    == [("3 down", 2), ("2 down", 1)]
}

test "a run that's filled twice is never sound, even by the same word" {
  twice = ["1 across 1 1 (3) בית", "2 across 1 1 (3) בית"]
  expect wrong_numbers(twice) == [("2 across", 1)]
  expect survey_of(twice).has_faults()
}

test "each other fault of shape holds back the wrong numbers" {
  other = each(
    "8 across 1 3 (1) ת",
    "8 across 1 2 (2) ית",
    "8 across 2 3 (2) אב",
    "8 across 3 1 (2) אב",
    "8 down 1 2 (1) י",
  )
  expect wrong_numbers(["7 across 1 1 (3) בית", other]) == []
}
