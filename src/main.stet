// squares [--house FILE] [--brief] convert ANSWER...
// squares [--house FILE] [--brief] check PUZZLE...
// squares [--house FILE] [--brief] grid PUZZLE...
import cli
import io
import system
import ./answers
import ./grid/board
import ./grid/shape
import ./house { House }
import ./old_helper { OldHelper }
import ./puzzles
import ./recheck { Counted }
import ./report { Detail }
import ./reviews { Review, Scope }

// Converts Hebrew crossword answers to squares, and rechecks saved puzzles.
data Options {
  house: cli.File?,  // the house conventions for hyphens and spellings
  brief: Bool,       // leave the old helper's false alarms out of each puzzle's report
  command: Command,
}

type Command =
  | convert(answers: Answers)  // show the squares and word lengths of each answer
  | check(puzzles: Puzzles)    // recheck hints and crossings, and compare with the old helper
  | grid(puzzles: Puzzles)     // check each puzzle, check its shape too, and draw its grid

type Puzzles = List<cli.File> where it.size > 0
type Answers = List<Text> where it.size > 0

Options is cli.Cli { house as "--house FILE", command as "COMMAND" }

// A worse outcome has a higher exit code.
table Outcome | exit_code: u8 {
  clean       | 0
  faults      | 1
  bad_input   | 2
  output_lost | 3
}

type BadInput { message: Text }

fn complain(outcome: Outcome, message: Str) -> u8 {
  io.report(outcome.exit_code, "squares: {system.unquoted_line(message)}")
}

fn print_lines(lines: [Text]) {
  claim if succeeds { io.printed() == lines.flat_map(line => "{line}\n".bytes) }

  var output = ""
  for line in lines { output.add("{line}\n") }
  io.write_stdout(output)
}

// An answer that's refused doesn't stop the others from being shown.
fn convert_all(texts: [Text], rules: House) -> u8 {
  // Each answer is converted in turn, and its report is printed.
  claim if succeeds { answers.convert.calls.size == texts.size }
  claim before answers.convert(text, used) {
    text == texts[answers.convert.calls.size] and used == rules
  }

  claim if succeeds {
    after answers.convert returned answer {
      any report.conversion(_, shown) returned lines {
        shown == answer and print_lines(lines) returned _
      }
    }
  }

  var exit_code = Outcome.clean.exit_code
  for at, text in texts {
    answer = answers.convert(text, rules) catch e {
      exit_code = complain(:bad_input, "answer {at + 1}: {e}")
      continue
    }

    print_lines(report.conversion(text, answer))
  }

  exit_code
}

fn read_text(file: cli.File) -> Text {
  io.read_text(file.path()) catch e { fail BadInput { message: "{e.unquoted()}" } }
}

fn read_house(file: cli.File) -> House {
  text = read_text(file)
  house.parse(text) catch e { fail BadInput { message: "{file}: {e}" } }
}

fn read_puzzle(file: cli.File, rules: House) -> List<Counted> {
  claim if succeeds {
    any io.read_text(path, _) returned text {
      path == file.path()
        and puzzles.is_read_from(result.map(counted => counted.entry), text, rules)
    }
  }

  claim if succeeds { shape.has_distinct_clues(result) }

  text = read_text(file)
  entries = puzzles.parse(text, rules) catch e { fail BadInput { message: "{file}: {e}" } }
  puzzle = entries.map(entry => Counted { entry, old_count: OldHelper.count(entry.typed) })
  prove puzzle.map(counted => counted.entry) == entries
  puzzle
}

fn review_file(file: cli.File, rules: House, scope: Scope) -> Review {
  claim read_puzzle.calls.size == 1
  claim before read_puzzle(from, used) { from == file and used == rules }
  claim if succeeds {
    any read_puzzle returned puzzle { result.found.puzzle == puzzle }
  }

  claim if succeeds {
    (result.survey is not none) == (scope == :grid)
      and shape.has_distinct_clues(result.found.puzzle)
  }

  // A puzzle that can be read is only refused if it's too big to draw.
  claim if fails {
    every read_puzzle returned puzzle { scope == :grid and board.is_too_big(puzzle) }
  }

  puzzle = read_puzzle(file, rules)
  reviews.of(puzzle, scope) catch e { fail BadInput { message: "{file}: {e}" } }
}

// A puzzle that's refused doesn't stop the others from being reviewed.
fn review_all(files: [cli.File], rules: House, scope: Scope, detail: Detail) -> u8 {
  // Each puzzle is read in turn, and its report is printed.
  claim if succeeds { review_file.calls.size == files.size }
  claim before review_file(file, used, asked) {
    file == files[review_file.calls.size] and used == rules and asked == scope
  }

  claim if succeeds {
    after review_file returned review {
      any report.on_puzzle(_, shown, used) returned lines {
        identical(shown, review) and used == detail and print_lines(lines) returned _
      }
    }
  }

  // The exit codes are README.md's, and don't come from Outcome.
  claim if succeeds {
    is_all_sound = every review_file returned review { reviews.is_sound(review) }
    result == if review_file failed _ { 2 } else if is_all_sound { 0 } else { 1 }
  }

  // `grid` passes no puzzle that `check` would fail, or whose runs and answers don't match one to
  // one.
  claim if succeeds and result == 0 and scope == :grid {
    every review_file returned review {
      recheck.is_sound(review.found.puzzle)
        and shape.is_one_answer_per_run(review.found.puzzle)
        and shape.is_one_run_per_answer(review.found.puzzle)
    }
  }

  var exit_code = Outcome.clean.exit_code
  for file in files {
    review = review_file(file, rules, scope) catch e {
      exit_code = complain(:bad_input, e.message)
      continue
    }

    print_lines(report.on_puzzle(file.text(), review, detail))
    if review.has_faults() { exit_code = max(exit_code, Outcome.faults.exit_code) }
  }

  exit_code
}

fn run(options: Options) -> u8 {
  var rules = House {}
  if options.house is some(file) {
    rules = read_house(file) catch e { return complain(:bad_input, e.message) }
  }

  detail: Detail = if options.brief { :brief } else { :full }
  match options.command {
    :convert(texts) => convert_all(texts, rules)
    :check(files) => review_all(files, rules, :check, detail)
    :grid(files) => review_all(files, rules, :grid, detail)
  }
}

fn main() -> u8 {
  options = cli.read<Options>("squares", reject_repeats: true) catch e { return cli.report(e) }
  run(options) catch e { complain(:output_lost, "the output is incomplete: {e}") }
}
