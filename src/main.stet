// squares [--house FILE] [--brief] convert ANSWER...
// squares [--house FILE] [--brief] check PUZZLE...
// squares [--house FILE] [--brief] grid PUZZLE...
import cli
import io
import system
import ./answers
import ./grid/board { Board }
import ./house { House }
import ./letters
import ./old_helper { OldHelper }
import ./puzzles
import ./recheck { Counted }
import ./report { Detail }
import ./grid/shape

// Converts Hebrew crossword answers to squares, and rechecks saved puzzles.
data Options {
  house: cli.File?,  // the house conventions for hyphens and spellings
  brief: Bool,       // leave the old helper's false alarms out of each puzzle's report
  command: Command,
}

type Command =
  | convert(answers: Answers)  // show the squares and word lengths of each answer
  | check(puzzles: Puzzles)    // recheck hints and crossings, and compare with the old helper
  | grid(puzzles: Puzzles)     // check each puzzle, check its shape too, and draw its grid

type Puzzles = List<cli.File> where it.size > 0
type Answers = List<Text> where it.size > 0

Options is cli.Cli { house as "--house FILE", command as "COMMAND" }

// A worse outcome has a higher exit code.
table Outcome | exit_code: u8 {
  clean       | 0
  faults      | 1
  bad_input   | 2
  output_lost | 3
}

type BadInput { message: Text }

fn complain(outcome: Outcome, message: Str) -> u8 {
  io.report(outcome.exit_code, "squares: {system.unquoted_line(message)}")
}

fn print_lines(lines: [Text]) {
  claim if succeeds { io.printed() == lines.flat_map(line => "{line}\n".bytes) }

  var output = ""
  for line in lines { output.add("{line}\n") }
  io.write_stdout(output)
}

// An answer that's refused doesn't stop the others from being shown.
fn convert_all(texts: [Text], rules: House) -> u8 {
  // Each answer is converted in turn, and its report is printed.
  claim if succeeds { answers.convert.calls.size == texts.size }
  claim before answers.convert(text, used) {
    text == texts[answers.convert.calls.size] and used == rules
  }

  claim if succeeds {
    after answers.convert returned answer {
      any report.conversion(_, shown) returned lines {
        shown == answer and print_lines(lines) returned _
      }
    }
  }

  var exit_code = Outcome.clean.exit_code
  for at, text in texts {
    answer = answers.convert(text, rules) catch e {
      exit_code = complain(:bad_input, "answer {at + 1}: {e}")
      continue
    }

    print_lines(report.conversion(text, answer))
  }

  exit_code
}

fn read_text(file: cli.File) -> Text {
  io.read_text(file.path()) catch e { fail BadInput { message: "{e.unquoted()}" } }
}

fn read_house(file: cli.File) -> House {
  text = read_text(file)
  house.parse(text) catch e { fail BadInput { message: "{file}: {e}" } }
}

fn read_puzzle(file: cli.File, rules: House) -> List<Counted> {
  claim if succeeds {
    any io.read_text(path, _) returned text {
      path == file.path()
        and puzzles.is_read_from(result.map(counted => counted.entry), text, rules)
    }
  }

  claim if succeeds { shape.has_distinct_clues(result) }

  text = read_text(file)
  entries = puzzles.parse(text, rules) catch e { fail BadInput { message: "{file}: {e}" } }
  puzzle = entries.map(entry => Counted { entry, old_count: OldHelper.count(entry.typed) })
  prove puzzle.map(counted => counted.entry) == entries
  puzzle
}

// A report escapes a name's control characters, but leaves out its direction marks.
fn shown_name(file: cli.File) -> Text {
  var name = ""
  for c in file.text().chars {
    if not letters.is_direction_mark(c) { name.push_char(c) }
  }

  "{system.unquoted_line(name)}"
}

// A puzzle that's refused doesn't stop the others from being checked.
fn check_all(files: [cli.File], rules: House, detail: Detail) -> u8 {
  // Each puzzle is read in turn, and its report is printed.
  claim if succeeds { read_puzzle.calls.size == files.size }
  claim before read_puzzle(file, used) { file == files[read_puzzle.calls.size] and used == rules }
  claim if succeeds {
    after read_puzzle returned puzzle {
      any report.findings(_, found, used) returned lines {
        found.puzzle == puzzle and used == detail and print_lines(lines) returned _
      }
    }
  }

  // The exit codes are README.md's, and don't come from Outcome.
  claim if succeeds {
    is_all_sound = every read_puzzle returned puzzle { recheck.is_sound(puzzle) }
    result == if read_puzzle failed _ { 2 } else if is_all_sound { 0 } else { 1 }
  }

  var exit_code = Outcome.clean.exit_code
  for file in files {
    puzzle = read_puzzle(file, rules) catch e {
      exit_code = complain(:bad_input, e.message)
      continue
    }

    found = recheck.compare(puzzle)
    print_lines(report.findings(shown_name(file), found, detail))
    if found.has_faults() { exit_code = max(exit_code, Outcome.faults.exit_code) }
  }

  exit_code
}

fn read_board(file: cli.File, rules: House) -> Board {
  claim if succeeds {
    any read_puzzle(from, used) returned puzzle {
      from == file and used == rules and result.puzzle == puzzle
    }
  }

  claim if succeeds { shape.has_distinct_clues(result.puzzle) }

  puzzle = read_puzzle(file, rules)
  board.lay_out(puzzle) catch e { fail BadInput { message: "{file}: {e}" } }
}

// A puzzle that's refused doesn't stop the others from being drawn.
fn draw_all(files: [cli.File], rules: House, detail: Detail) -> u8 {
  // Each puzzle is read in turn, and its report is printed.
  claim if succeeds { read_board.calls.size == files.size }
  claim before read_board(file, used) { file == files[read_board.calls.size] and used == rules }
  claim if succeeds {
    after read_board returned laid {
      any report.with_grid(_, survey, used) returned lines {
        survey.board.puzzle == laid.puzzle and used == detail and print_lines(lines) returned _
      }
    }
  }

  // The exit codes are README.md's, and don't come from Outcome.
  claim if succeeds {
    is_all_sound = every shape.survey returned survey { not survey.has_faults() }
    result == if read_board failed _ { 2 } else if is_all_sound { 0 } else { 1 }
  }

  // No puzzle passes that `check` would fail, or whose runs and answers don't match one to one.
  claim if succeeds and result == 0 {
    every read_board returned laid {
      recheck.is_sound(laid.puzzle)
        and shape.is_one_answer_per_run(laid.puzzle)
        and shape.is_one_run_per_answer(laid.puzzle)
    }
  }

  var exit_code = Outcome.clean.exit_code
  for file in files {
    laid = read_board(file, rules) catch e {
      exit_code = complain(:bad_input, e.message)
      continue
    }

    survey = shape.survey(laid)
    print_lines(report.with_grid(shown_name(file), survey, detail))
    if survey.has_faults() { exit_code = max(exit_code, Outcome.faults.exit_code) }
  }

  exit_code
}

fn run(options: Options) -> u8 {
  var rules = House {}
  if options.house is some(file) {
    rules = read_house(file) catch e { return complain(:bad_input, e.message) }
  }

  detail: Detail = if options.brief { :brief } else { :full }
  match options.command {
    :convert(texts) => convert_all(texts, rules)
    :check(files) => check_all(files, rules, detail)
    :grid(files) => draw_all(files, rules, detail)
  }
}

fn main() -> u8 {
  options = cli.read<Options>("squares", reject_repeats: true) catch e { return cli.report(e) }
  run(options) catch e { complain(:output_lost, "the output is incomplete: {e}") }
}
