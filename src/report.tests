import ./fixtures { puzzle_of }
import ./house
import ./old_helper { OldCount }

test "convert lists a spelling each time that it's used, in reading order" {
  rules = house.parse("spelling אמא = אימא\nspelling שלחן = שולחן")
  typed = "שלחן שלחן ים\nאמא"
  expect conversion(typed, answers.convert(typed, rules)) == [
    "answer: שלחן שלחן ים אמא",
    "squares: ש ו ל ח נ ש ו ל ח נ י מ א י מ א",
    "lengths: (5,5,2,4)",
    "spelling: שלחנ is filled as שולחנ",
    "spelling: שלחנ is filled as שולחנ",
    "spelling: אמא is filled as אימא",
  ]
}

// The proofs take it that wording a line never panics, so this tries that with any old counts.
test "the faults are worded the same, whatever the old helper says" (
  across: OldCount,
  down: OldCount,
  detail: Detail,
) {
  var puzzle = puzzle_of(["1 across 2 3 (2) ים", "2 down 1 4 (3) אב"])
  puzzle[0].old_count = across
  puzzle[1].old_count = down
  lines = on_puzzle("p", reviews.of(puzzle, :check), detail)
  expect lines[..2] == ["p needs mending: 2 answers checked", "  Wrong length hints:"]
  expect lines[2].starts_with("    2 down has (3) but needs (2), and the old helper ")
  expect lines[3] is "  Newly exposed clashes:" | "  Clashes that the old helper also sees:"
  expect lines[4] == "    row 2, column 4: 1 across has מ but 2 down has ב"
  expect not lines.any(line => line.starts_with("  False clashes"))
}
