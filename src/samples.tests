// Builds puzzles for the tests of the grid and its shape.
import ./house { House }
import ./old_helper { OldCount }
import ./puzzles
import ./recheck { Counted }

// The old helper has no say in the grid, so here it keeps nothing of any answer.
pub fn puzzle_of(lines: [Str], rules: House = House {}) -> List<Counted> {
  puzzles.parse(lines.join("\n"), rules)
    .map(entry => Counted { entry, old_count: OldCount { kept: "", total: 0 } })
}
