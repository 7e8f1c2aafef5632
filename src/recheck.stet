// Checks a puzzle by the new rules and by the old helper's counts, and says where they differ.
part crossings

import ./clashes { Clash, Placed }
import ./geometry { Square }
import ./house { House }
import ./old_helper { OldCount }
import ./puzzles { Entry }
import ./words

// An entry, with what the old helper made of its answer.
pub data Counted { entry: Entry, old_count: OldCount }

pub type HintVerdict =
  | right
  | false_alarm  // right, though the old helper disputes it
  | newly_wrong  // wrong, though the old helper accepts it
  | still_wrong

pub fn HintVerdict.is_wrong(self) -> Bool { self is :newly_wrong | :still_wrong }

// The old helper has no word lengths, so it accepts any hint with the right total.
pub fn hint_verdict(counted: Counted) -> HintVerdict {
  claim (result is :newly_wrong | :still_wrong)
    == (counted.entry.hint != counted.entry.answer.lengths)
  claim (result is :right | :newly_wrong) == (counted.entry.hint.sum() == counted.old_count.total)

  // A hint that passes never promises the solver more or fewer squares than the answer fills.
  claim if not result.is_wrong() {
    counted.entry.hint.sum() == counted.entry.answer.squares.size
  }

  is_right = counted.entry.hint == counted.entry.answer.lengths
  did_pass = counted.entry.hint.sum() == counted.old_count.total
  match (is_right, did_pass) {
    (true, true) => :right
    (true, false) => :false_alarm
    (false, true) => :newly_wrong
    (false, false) => :still_wrong
  }
}

pub fn Counted.by_new_rules(self) -> Placed {
  claim every square: Square { clashes.held(result, square) == letter_in(@entry, square) }

  @placed_as(@entry.answer.squares)
}

pub fn Counted.by_old_helper(self) -> Placed {
  claim every square: Square { clashes.held(result, square) == old_content_in(self, square) }

  @placed_as(@old_count.kept.char_list())
}

fn Counted.placed_as(self, take contents: List<Char>) -> Placed {
  Placed { start: @entry.start, direction: @entry.clue.direction, contents }
}

pub type Findings {
  pub readonly puzzle: List<Counted>,
  pub readonly exposed_clashes: List<Clash>,  // real, though the old helper misses them
  pub readonly known_clashes: List<Clash>,    // real, and the old helper sees them too
  pub readonly false_clashes: List<Clash>,    // seen only by the old helper
}
  claim every clash: Clash {
    is_real = is_real_clash(@puzzle, clash)
    was_seen = is_old_clash(@puzzle, clash)
    @exposed_clashes.has(clash) == (is_real and not was_seen)
      and @known_clashes.has(clash) == (is_real and was_seen)
      and @false_clashes.has(clash) == (was_seen and not is_real)
  }

// Both methods are laid out by the same code, so any difference comes from what they put in
// squares.
pub fn compare(take puzzle: List<Counted>) -> Findings {
  claim result.puzzle == old puzzle

  real = clashes.among(puzzle.map(counted => counted.by_new_rules()))
  seen = clashes.among(puzzle.map(counted => counted.by_old_helper()))
  real_set = Set.of(real)
  seen_set = Set.of(seen)
  Findings {
    puzzle,
    exposed_clashes: real.filter(clash => not seen_set.has(clash)),
    known_clashes: real.filter(clash => seen_set.has(clash)),
    false_clashes: seen.filter(clash => not real_set.has(clash)),
  }
}

pub fn Findings.has_faults(self) -> Bool {
  claim result == not is_sound(@puzzle)

  not @exposed_clashes.is_empty()
    or not @known_clashes.is_empty()
    or @puzzle.any(counted => hint_verdict(counted).is_wrong())
}

// The old helper has no say in this.
pub spec fn is_sound(puzzle: [Counted]) -> Bool {
  (every counted in puzzle { counted.entry.hint == counted.entry.answer.lengths })
    and every clash: Clash { not is_real_clash(puzzle, clash) }
}

// These definitions start from the entries and not from the code's layout, so that a slip in
// placing an answer can't change them too.
pub spec fn is_real_clash(puzzle: [Counted], clash: Clash) -> Bool {
  clash.first < clash.second < puzzle.size
    and letter_in(puzzle[clash.first].entry, clash.square) is some(one)
    and letter_in(puzzle[clash.second].entry, clash.square) is some(other)
    and one != other
}

pub spec fn is_old_clash(puzzle: [Counted], clash: Clash) -> Bool {
  clash.first < clash.second < puzzle.size
    and old_content_in(puzzle[clash.first], clash.square) is some(one)
    and old_content_in(puzzle[clash.second], clash.square) is some(other)
    and one != other
}

pub spec fn letter_in(entry: Entry, square: Square) -> Char? {
  content_in(entry, entry.answer.squares, square)
}

pub spec fn old_content_in(counted: Counted, square: Square) -> Char? {
  content_in(counted.entry, counted.old_count.kept.char_list(), square)
}

spec fn content_in(entry: Entry, contents: [Char], square: Square) -> Char? {
  steps = steps_to(entry, square) else return none
  if 0 <= steps < contents.size { contents[steps] } else { none }
}

// How far the square is from the entry's first letter, if it's in the entry's row or column.
spec fn steps_to(entry: Entry, square: Square) -> Int? {
  match entry.clue.direction {
    :across if square.row == entry.start.row => square.column - entry.start.column
    :down if square.column == entry.start.column => square.row - entry.start.row
    else => none
  }
}
