// Checks that a puzzle's answers make a proper crossword.
import ./board { Board }
import ./puzzles { Clue, Entry }
import ./recheck { Findings }
import ./runs { Run }

pub data Shortfall { clue: Clue, length: Int, run_length: Int }

// All that `grid` finds in a puzzle. Answers are listed in the file's order.
pub type Survey {
  pub readonly board: Board,
  pub readonly found: Findings,  // what `check` finds
  pub readonly shortfalls: List<Shortfall>,
  pub readonly unclued_runs: List<Run>,
}

pub fn survey(take laid: Board) -> Survey {
  found = recheck.compare(laid.puzzle)
  shortfalls = laid.puzzle.filter_map(counted => shortfall(laid, counted.entry))
  unclued_runs = runs_with_no_clue(laid)
  Survey { board: laid, found, shortfalls, unclued_runs }
}

pub fn Survey.has_faults(self) -> Bool {
  @found.has_faults() or not @shortfalls.is_empty() or not @unclued_runs.is_empty()
}

fn run_of(laid: Board, entry: Entry) -> Run {
  runs.through(laid, entry.start(), entry.clue.direction)
}

fn shortfall(laid: Board, entry: Entry) -> Shortfall? {
  length = entry.answer.squares.size
  run_length = run_of(laid, entry).length
  if run_length > length { Shortfall { clue: entry.clue, length, run_length } } else { none }
}

fn runs_with_no_clue(laid: Board) -> List<Run> {
  clued = Set.of(laid.puzzle.map(counted => run_of(laid, counted.entry)))
  runs.all_in(laid).filter(run => run.length >= 2 and not clued.has(run))
}
