// Builds puzzles for the tests of the modules that check them.
import ./house { House }
import ./old_helper { OldHelper }
import ./puzzles
import ./recheck { Counted }

pub fn puzzle_of(lines: [Str], rules: House = House {}) -> List<Counted> {
  puzzles.parse(lines.join("\n"), rules)
    .map(entry => Counted { entry, old_count: OldHelper.count(entry.typed) })
}
