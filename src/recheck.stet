// Checks a puzzle by the new rules and by the old helper's counts, and says where they differ.
import ./grid { Clash, Placed }
import ./old_helper { OldCount }
import ./puzzles { Entry }

// An entry, with what the old helper made of its answer.
pub data Counted { entry: Entry, old_count: OldCount }

pub type HintVerdict =
  | right
  | false_alarm  // right, though the old helper disputes it
  | newly_wrong  // wrong, though the old helper accepts it
  | still_wrong

pub fn HintVerdict.is_wrong(self) -> Bool { self is :newly_wrong | :still_wrong }

// The old helper has no word lengths, so it accepts any hint with the right total.
pub fn hint_verdict(counted: Counted) -> HintVerdict {
  claim (result is :newly_wrong | :still_wrong)
    == (counted.entry.hint != counted.entry.answer.lengths)
  claim (result is :right | :newly_wrong) == (counted.entry.hint.sum() == counted.old_count.total)

  // A hint that passes never promises the solver more or fewer squares than the answer fills.
  claim if not result.is_wrong() {
    counted.entry.hint.sum() == counted.entry.answer.squares.size
  }

  is_right = counted.entry.hint == counted.entry.answer.lengths
  did_pass = counted.entry.hint.sum() == counted.old_count.total
  match (is_right, did_pass) {
    (true, true) => :right
    (true, false) => :false_alarm
    (false, true) => :newly_wrong
    (false, false) => :still_wrong
  }
}

pub fn Counted.by_new_rules(self) -> Placed { @placed_as(@entry.answer.squares) }

pub fn Counted.by_old_helper(self) -> Placed { @placed_as(@old_count.kept.char_list()) }

fn Counted.placed_as(self, take contents: List<Char>) -> Placed {
  Placed { row: @entry.row, column: @entry.column, direction: @entry.clue.direction, contents }
}

pub data Findings {
  puzzle: List<Counted>,
  exposed_clashes: List<Clash>,  // real, though the old helper misses them
  known_clashes: List<Clash>,    // real, and the old helper sees them too
  false_clashes: List<Clash>,    // seen only by the old helper
}

// Both methods are laid out by the same code, so any difference comes from what they put in
// squares.
pub fn compare(take puzzle: List<Counted>) -> Findings {
  claim result.puzzle == old puzzle
  claim every clash: Clash {
    is_real = grid.is_clash(new_layout(result.puzzle), clash)
    was_seen = grid.is_clash(old_layout(result.puzzle), clash)
    result.exposed_clashes.has(clash) == (is_real and not was_seen)
      and result.known_clashes.has(clash) == (is_real and was_seen)
      and result.false_clashes.has(clash) == (was_seen and not is_real)
  }

  // A puzzle passes only if none of its answers clash, whatever the old helper says.
  claim if not result.has_faults() {
    every clash: Clash { not grid.is_clash(new_layout(result.puzzle), clash) }
  }

  real = grid.clashes(puzzle.map(counted => counted.by_new_rules()))
  seen = grid.clashes(puzzle.map(counted => counted.by_old_helper()))
  real_set = Set.of(real)
  seen_set = Set.of(seen)
  Findings {
    puzzle,
    exposed_clashes: real.filter(clash => not seen_set.has(clash)),
    known_clashes: real.filter(clash => seen_set.has(clash)),
    false_clashes: seen.filter(clash => not real_set.has(clash)),
  }
}

pub fn Findings.has_faults(self) -> Bool {
  claim if not result {
    every counted in @puzzle { counted.entry.hint == counted.entry.answer.lengths }
  }

  not @exposed_clashes.is_empty()
    or not @known_clashes.is_empty()
    or @puzzle.any(counted => hint_verdict(counted).is_wrong())
}

spec fn new_layout(puzzle: [Counted]) -> [Placed] { puzzle.map(counted => counted.by_new_rules()) }

spec fn old_layout(puzzle: [Counted]) -> [Placed] { puzzle.map(counted => counted.by_old_helper()) }
