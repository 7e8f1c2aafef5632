// Checks a puzzle by the new rules and by the old helper's counts, and says where they differ.
import ./old_helper { OldCount }
import ./puzzles { Entry }

// An entry, with what the old helper made of its answer.
pub data Counted { entry: Entry, old_count: OldCount }

pub type HintVerdict =
  | right
  | false_alarm  // right, though the old helper disputes it
  | newly_wrong  // wrong, though the old helper accepts it
  | still_wrong

pub fn HintVerdict.is_wrong(self) -> Bool { self is :newly_wrong | :still_wrong }

// The old helper has no word lengths, so it accepts any hint with the right total.
pub fn hint_verdict(counted: Counted) -> HintVerdict {
  claim (result is :newly_wrong | :still_wrong)
    == (counted.entry.hint != counted.entry.answer.lengths)
  claim (result is :right | :newly_wrong) == (counted.entry.hint.sum() == counted.old_count.total)

  // A hint that passes never promises the solver more or fewer squares than the answer fills.
  claim if not result.is_wrong() {
    counted.entry.hint.sum() == counted.entry.answer.squares.size
  }

  is_right = counted.entry.hint == counted.entry.answer.lengths
  did_pass = counted.entry.hint.sum() == counted.old_count.total
  match (is_right, did_pass) {
    (true, true) => :right
    (true, false) => :false_alarm
    (false, true) => :newly_wrong
    (false, false) => :still_wrong
  }
}

pub fn has_faults(puzzle: [Counted]) -> Bool {
  puzzle.any(counted => hint_verdict(counted).is_wrong())
}
