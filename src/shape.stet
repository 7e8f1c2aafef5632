// Checks that a puzzle's answers make a proper crossword.
import graph
import ./board { Board }
import ./grid { Direction, Square }
import ./puzzles { Clue, Entry }
import ./recheck { Findings }
import ./runs { Run }

pub data Shortfall { clue: Clue, length: Int, run_length: Int }
pub data WrongNumber { clue: Clue, right_number: Int }

// All that `grid` finds in a puzzle. Answers are listed in the file's order.
pub type Survey {
  pub readonly board: Board,
  pub readonly found: Findings,  // what `check` finds
  pub readonly shortfalls: List<Shortfall>,
  pub readonly unclued_runs: List<Run>,
  pub readonly cut_off: List<Clue>,
  pub readonly wrong_numbers: List<WrongNumber>,
  pub readonly numbers: Map<Square, Int>,  // of the squares where answers start
}

pub fn survey(take laid: Board) -> Survey {
  found = recheck.compare(laid.puzzle)
  shortfalls = laid.puzzle.filter_map(counted => shortfall(laid, counted.entry))
  unclued_runs = runs_with_no_clue(laid)
  cut_off = outside_main_piece(laid)
  numbers = number_squares(laid)

  // Mending any other fault of shape would shift the numbers.
  is_settled = shortfalls.is_empty() and unclued_runs.is_empty() and cut_off.is_empty()
  wrong_numbers = if is_settled { misnumbered(laid, numbers) } else { [] }
  Survey { board: laid, found, shortfalls, unclued_runs, cut_off, wrong_numbers, numbers }
}

pub fn Survey.has_faults(self) -> Bool {
  @found.has_faults()
    or not @shortfalls.is_empty()
    or not @unclued_runs.is_empty()
    or not @cut_off.is_empty()
    or not @wrong_numbers.is_empty()
}

fn run_of(laid: Board, entry: Entry) -> Run {
  runs.through(laid, entry.start(), entry.clue.direction)
}

fn shortfall(laid: Board, entry: Entry) -> Shortfall? {
  length = entry.answer.squares.size
  run_length = run_of(laid, entry).length
  if run_length > length { Shortfall { clue: entry.clue, length, run_length } } else { none }
}

fn runs_with_no_clue(laid: Board) -> List<Run> {
  clued = Set.of(laid.puzzle.map(counted => run_of(laid, counted.entry)))
  runs.all_in(laid).filter(run => run.length >= 2 and not clued.has(run))
}

// All of an answer is in the same piece as its first square.
fn outside_main_piece(laid: Board) -> List<Clue> {
  piece = main_piece(laid)
  laid.puzzle
    .filter(counted => not piece.has(counted.entry.start()))
    .map(counted => counted.entry.clue)
}

// The piece with the most squares. A tie goes to the one that starts first in reading order.
fn main_piece(laid: Board) -> Set<Square> {
  var largest = Set<Square>(), seen = Set<Square>()
  for start in laid.white_squares() {
    if seen.has(start) { continue }
    piece = graph.reachable([start], square => white_neighbors(laid, square))
    seen.add_all(piece)
    if piece.size > largest.size { largest = piece }
  }

  largest
}

fn white_neighbors(laid: Board, square: Square) -> List<Square> {
  Direction.all
    .flat_map(direction => [square.moved(direction, -1), square.moved(direction, 1)])
    .filter(neighbor => laid.is_white(neighbor))
}

// Numbers the squares where answers start, from 1 in reading order.
fn number_squares(laid: Board) -> Map<Square, Int> {
  starts = Set.of(laid.puzzle.map(counted => counted.entry.start()))
  var numbers = Map<Square, Int>()
  for square in laid.white_squares() {
    if starts.has(square) { numbers[square] = numbers.size + 1 }
  }

  numbers
}

fn misnumbered(laid: Board, numbers: Map<Square, Int>) -> List<WrongNumber> {
  laid.puzzle
    .map(counted => WrongNumber {
      clue: counted.entry.clue,
      right_number: numbers[counted.entry.start()],
    })
    .filter(listed => listed.clue.number != listed.right_number)
}
