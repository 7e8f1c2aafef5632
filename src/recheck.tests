import ./fixtures { puzzle_of }

fn verdict(hint_and_answer: Str) -> HintVerdict {
  hint_verdict(puzzle_of(["1 across 1 1 {hint_and_answer}"])[0])
}

test "a hint is judged by the new rules, and compared with the old helper's total" {
  expect verdict("(2,4) תל אביב") == :right
  expect verdict(each("(4) שָׁלוֹם", "(3) צה\u{5f4}ל", "(3,3) בית־ספר")) == :false_alarm
  expect verdict(each("(7) שָׁלוֹם", "(4) צה\u{5f4}ל", "(6) תל אביב", "(4,2) תל אביב")) == :newly_wrong
  expect verdict("(5) שלום") == :still_wrong
}

test "each final letter crosses its ordinary form, which the old helper calls a clash" {
  (final, ordinary) = each(('ך', 'כ'), ('ם', 'מ'), ('ן', 'נ'), ('ף', 'פ'), ('ץ', 'צ'))
  found = compare(puzzle_of(["1 across 1 1 (2) א{final}", "2 down 1 2 (2) {ordinary}ל"]))
  expect found.false_clashes.size == 1 and not found.has_faults()
}

test "a house spelling can expose a clash, and then the puzzle fails though its hints are right" {
  rules = house.parse("spelling אמא = אימא")
  found = compare(puzzle_of(["1 across 1 1 (4) אמא", "2 down 1 2 (2) מה"], rules))
  expect found.exposed_clashes.size == 1 and found.has_faults()
}
