// Checks that a puzzle's answers make a proper crossword.
import graph
import ./board { Board }
import ../geometry { Direction, Square }
import ../puzzles { Clue, Entry }
import ../recheck { Counted }
import ./runs { Run }

pub data Shortfall { clue: Clue, length: Int, run_length: Int }
pub data WrongNumber { clue: Clue, right_number: Int }

pub type Fault =
  | shortfall(Shortfall)
  | unclued_run(Run)
  | cut_off(Clue)
  | one_letter(Clue)
  | wrong_number(WrongNumber)

// What's found about a puzzle's shape.
pub type Survey {
  pub readonly board: Board,
  pub readonly faults: List<Fault>,  // kind by kind, with each kind's answers in the file's order
  pub readonly numbers: Map<Square, Int>,  // of the squares where answers start
}
  claim lists_layout_faults(@board.puzzle, @faults)
  claim is_numbering(@board.puzzle, @numbers)
  claim every wrong: WrongNumber {
    @faults.has(:wrong_number(wrong))
      == (is_wrong(@board.puzzle, @numbers, wrong) and not has_layout_fault(@faults))
  }

pub fn survey(take laid: Board) -> Survey {
  claim result.board.puzzle == (old laid).puzzle

  numbers = number_squares(laid)
  layout = layout_faults(laid)
  prove layout.is_empty() or is_of_layout(layout[0])
  faults = if layout.is_empty() {
    misnumbered(laid, numbers).map(wrong => Fault.wrong_number(wrong))
  } else {
    layout
  }

  Survey { board: laid, faults, numbers }
}

pub fn Survey.has_faults(self) -> Bool {
  claim result == not has_good_shape(self)

  // A solver never meets a run with no clue, with two clues, or with squares left over.
  claim if not result and has_distinct_clues(@board.puzzle) { is_one_answer_per_run(@board.puzzle) }

  // Nor does she meet a clue with no place in the grid.
  claim if not result { is_one_run_per_answer(@board.puzzle) }

  proof good_shape_has_one_answer_per_run(self)
  proof good_shape_has_one_run_per_answer(self)
  prove if @faults.first() is some(fault) { @faults.has(fault) and not has_good_shape(self) }
  not @faults.is_empty()
}

// The faults in where the answers lie. They hold back the wrong clue numbers, since mending one
// would shift the numbers.
fn layout_faults(laid: Board) -> List<Fault> {
  claim lists_layout_faults(laid.puzzle, result)
  claim every fault in result { is_of_layout(fault) }

  short_answers(laid).map(short => Fault.shortfall(short))
    + runs_with_no_clue(laid).map(run => Fault.unclued_run(run))
    + outside_main_piece(laid).map(clue => Fault.cut_off(clue))
    + one_letter_answers(laid).map(clue => Fault.one_letter(clue))
}

fn run_of(laid: Board, entry: Entry) -> Run {
  require laid.is_white(entry.start)
  claim every run: Run {
    (runs.is_run(laid.puzzle, run) and lies_in(entry, run)) == (run == result)
  }

  found = runs.through(laid, entry.start, entry.clue.direction)
  prove every run: Run {
    if runs.is_run(laid.puzzle, run) and lies_in(entry, run) { run == found }
  } by {
    runs.runs_never_overlap(laid, run, found, entry.start)
  }

  found
}

fn short_answers(laid: Board) -> List<Shortfall> {
  claim every short: Shortfall { result.has(short) == is_shortfall(laid.puzzle, short) }

  laid.puzzle
    .map(counted => Shortfall {
      clue: counted.entry.clue,
      length: counted.entry.answer.squares.size,
      run_length: run_of(laid, counted.entry).length,
    })
    .filter(short => short.length < short.run_length)
}

fn runs_with_no_clue(laid: Board) -> List<Run> {
  claim every run: Run { result.has(run) == has_no_clue(laid.puzzle, run) }

  clued = Set.of(laid.puzzle.map(counted => run_of(laid, counted.entry)))
  runs.all_in(laid).filter(run => run.length >= 2 and not clued.has(run))
}

// All of an answer is in the same piece as its first square.
fn outside_main_piece(laid: Board) -> List<Clue> {
  piece = main_piece(laid)
  laid.puzzle
    .filter(counted => not piece.has(counted.entry.start))
    .map(counted => counted.entry.clue)
}

// The piece with the most squares. A tie goes to the one that starts first in reading order.
fn main_piece(laid: Board) -> Set<Square> {
  var largest = Set<Square>(), seen = Set<Square>()
  for start in laid.white_squares() {
    if seen.has(start) { continue }
    piece = graph.reachable([start], square => white_neighbors(laid, square))
    seen.add_all(piece)
    if piece.size > largest.size { largest = piece }
  }

  largest
}

fn white_neighbors(laid: Board, square: Square) -> List<Square> {
  Direction.all
    .flat_map(direction => [square.moved(direction, -1), square.moved(direction, 1)])
    .filter(neighbor => laid.is_white(neighbor))
}

fn one_letter_answers(laid: Board) -> List<Clue> {
  claim every clue: Clue { result.has(clue) == has_one_letter(laid.puzzle, clue) }

  laid.puzzle
    .filter(counted => counted.entry.answer.squares.size == 1)
    .map(counted => counted.entry.clue)
}

// Numbers the squares where answers start, from 1 in reading order.
fn number_squares(laid: Board) -> Map<Square, Int> {
  claim is_numbering(laid.puzzle, result)

  starts = Set.of(laid.puzzle.map(counted => counted.entry.start))
  var numbers = Map<Square, Int>()
  white = laid.white_squares()
  for at, square in white {
    invariant every other: Square {
      numbers.has(other) == (starts.has(other) and white[..at].has(other))
    }

    invariant counts_up(numbers)

    if starts.has(square) { numbers[square] = numbers.size + 1 }
  }

  numbers
}

fn misnumbered(laid: Board, numbers: Map<Square, Int>) -> List<WrongNumber> {
  require every counted in laid.puzzle { numbers.has(counted.entry.start) }
  claim every wrong: WrongNumber { result.has(wrong) == is_wrong(laid.puzzle, numbers, wrong) }

  laid.puzzle
    .map(counted => WrongNumber {
      clue: counted.entry.clue,
      right_number: numbers[counted.entry.start],
    })
    .filter(listed => listed.clue.number != listed.right_number)
}

spec fn is_of_layout(fault: Fault) -> Bool { fault is not :wrong_number(_) }

spec fn has_layout_fault(faults: [Fault]) -> Bool {
  any fault in faults { is_of_layout(fault) }
}

// This leaves out the answers that are cut off, since finding those is only tested.
spec fn lists_layout_faults(puzzle: [Counted], faults: [Fault]) -> Bool {
  (every short: Shortfall { faults.has(:shortfall(short)) == is_shortfall(puzzle, short) })
    and (every run: Run { faults.has(:unclued_run(run)) == has_no_clue(puzzle, run) })
    and every clue: Clue {
      faults.has(:one_letter(clue)) == has_one_letter(puzzle, clue)
    }
}

pub spec fn has_good_shape(survey: Survey) -> Bool {
  puzzle = survey.board.puzzle
  (every short: Shortfall { not is_shortfall(puzzle, short) })
    and (every run: Run { not has_no_clue(puzzle, run) })
    and (every clue: Clue { not survey.faults.has(:cut_off(clue)) })
    and (every clue: Clue { not has_one_letter(puzzle, clue) })
    and every wrong: WrongNumber { not is_wrong(puzzle, survey.numbers, wrong) }
}

pub spec fn has_distinct_clues(puzzle: [Counted]) -> Bool {
  puzzle.all_distinct(counted => counted.entry.clue)
}

// In each run of two or more squares there lies just one answer, and it fills the whole run.
pub spec fn is_one_answer_per_run(puzzle: [Counted]) -> Bool {
  every run: Run {
    if runs.is_run(puzzle, run) and run.length >= 2 {
      any at in 0..puzzle.size {
        is_whole_run(puzzle[at].entry, run)
          and every other in 0..puzzle.size { lies_in(puzzle[other].entry, run) == (other == at) }
      }
    }
  }
}

// Each answer fills a whole run of two or more squares. Its place and length allow only one.
pub spec fn is_one_run_per_answer(puzzle: [Counted]) -> Bool {
  every counted in puzzle {
    any run: Run { is_place_of(puzzle, counted.entry, run) }
  }
}

spec fn is_place_of(puzzle: [Counted], entry: Entry, run: Run) -> Bool {
  runs.is_run(puzzle, run) and run.length >= 2 and lies_in(entry, run) and is_whole_run(entry, run)
}

spec fn is_whole_run(entry: Entry, run: Run) -> Bool {
  entry.start == run.start and entry.answer.squares.size == run.length
}

// An answer that starts in a run of its own direction is all in it, since its squares are white.
spec fn lies_in(entry: Entry, run: Run) -> Bool {
  entry.clue.direction == run.direction and runs.has(run, entry.start)
}

spec fn is_shortfall(puzzle: [Counted], short: Shortfall) -> Bool {
  short.length < short.run_length and any counted in puzzle {
    counted.entry.clue == short.clue
      and counted.entry.answer.squares.size == short.length
      and any run: Run {
        runs.is_run(puzzle, run) and lies_in(counted.entry, run) and run.length == short.run_length
      }
  }
}

spec fn has_no_clue(puzzle: [Counted], run: Run) -> Bool {
  runs.is_run(puzzle, run)
    and run.length >= 2
    and not any counted in puzzle { lies_in(counted.entry, run) }
}

spec fn has_one_letter(puzzle: [Counted], clue: Clue) -> Bool {
  any counted in puzzle {
    counted.entry.clue == clue and counted.entry.answer.squares.size == 1
  }
}

spec fn is_numbering(puzzle: [Counted], numbers: Map<Square, Int>) -> Bool {
  counts_up(numbers) and every square: Square {
    numbers.has(square) == any counted in puzzle { counted.entry.start == square }
  }
}

// The numbers rise in reading order, and there's no room among them for a gap.
spec fn counts_up(numbers: Map<Square, Int>) -> Bool {
  every square, number in numbers {
    1 <= number <= numbers.size and every later, higher in numbers {
      if geometry.is_before(square, later) { number < higher }
    }
  }
}

spec fn is_wrong(puzzle: [Counted], numbers: Map<Square, Int>, wrong: WrongNumber) -> Bool {
  wrong.clue.number != wrong.right_number and any counted in puzzle {
    counted.entry.clue == wrong.clue and numbers.get(counted.entry.start) == wrong.right_number
  }
}

proof fn good_shape_has_one_answer_per_run(survey: Survey) {
  claim if has_good_shape(survey) and has_distinct_clues(survey.board.puzzle) {
    is_one_answer_per_run(survey.board.puzzle)
  }

  puzzle = survey.board.puzzle
  if has_good_shape(survey) and has_distinct_clues(puzzle) {
    // Any answer that lies in a run fills it,
    prove every run: Run {
      every at in 0..puzzle.size {
        if runs.is_run(puzzle, run) and lies_in(puzzle[at].entry, run) {
          is_whole_run(puzzle[at].entry, run)
        }
      }
    } by {
      no_shortfall_means_whole_run(survey.board, at, run)
    }

    // and two that start together would have the same number, so their directions differ.
    prove every at in 0..puzzle.size {
      survey.numbers.get(puzzle[at].entry.start) == puzzle[at].entry.clue.number
    } by {
      entry = puzzle[at].entry
      prove not is_wrong(puzzle, survey.numbers, WrongNumber {
        clue: entry.clue,
        right_number: survey.numbers[entry.start],
      })
    }
  }
}

proof fn good_shape_has_one_run_per_answer(survey: Survey) {
  claim if has_good_shape(survey) { is_one_run_per_answer(survey.board.puzzle) }

  puzzle = survey.board.puzzle
  if has_good_shape(survey) {
    // An answer fills the run that it starts in, and has more than one letter.
    prove every at in 0..puzzle.size {
      any run: Run { is_place_of(puzzle, puzzle[at].entry, run) }
    } by {
      entry = puzzle[at].entry
      own = run_of(survey.board, entry)
      no_shortfall_means_whole_run(survey.board, at, own)
    }
  }
}

proof fn no_shortfall_means_whole_run(laid: Board, at: Size, run: Run) {
  require at < laid.puzzle.size
  require runs.is_run(laid.puzzle, run) and lies_in(laid.puzzle[at].entry, run)
  require every short: Shortfall { not is_shortfall(laid.puzzle, short) }
  claim is_whole_run(laid.puzzle[at].entry, run)

  // The answer is at least as long as the run,
  entry = laid.puzzle[at].entry
  length = entry.answer.squares.size
  prove not is_shortfall(laid.puzzle, Shortfall {
    clue: entry.clue,
    length,
    run_length: run.length,
  })

  // and it can't reach the black square after it.
  prove recheck.letter_in(entry, run.start.moved(run.direction, run.length)) is none
}
