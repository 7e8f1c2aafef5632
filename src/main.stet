// squares [--house FILE] convert ANSWER...
import cli
import io
import system
import ./answers
import ./house { House }
import ./report

// Converts Hebrew crossword answers to squares.
data Options {
  house: cli.File?,  // the house conventions for hyphens and spellings
  command: Command,
}

type Command =
  | convert(answers: Answers)  // show the squares and word lengths of each answer

type Answers = List<Text> where it.size > 0

Options is cli.Cli { house as "--house FILE", command as "COMMAND" }

// A worse outcome has a higher exit code.
table Outcome | exit_code: u8 {
  clean       | 0
  bad_input   | 2
  output_lost | 3
}

type BadInput { message: Text }

fn complain(outcome: Outcome, message: Str) -> u8 {
  io.report(outcome.exit_code, "squares: {system.unquoted_line(message)}")
}

fn print_lines(lines: [Text]) { io.write_stdout(lines.map(line => "{line}\n").join("")) }

// An answer that's refused doesn't stop the others from being shown.
fn convert_all(texts: [Text], rules: House) -> u8 {
  var exit_code = Outcome.clean.exit_code
  for at, text in texts {
    answer = answers.convert(text, rules) catch e {
      exit_code = complain(:bad_input, "answer {at + 1}: {e}")
      continue
    }

    print_lines(report.conversion(text, answer))
  }

  exit_code
}

fn read_house(file: cli.File) -> House {
  text = io.read_text(file.path()) catch e { fail BadInput { message: "{e.unquoted()}" } }
  house.parse(text) catch e { fail BadInput { message: "{file}: {e}" } }
}

fn run(options: Options) -> u8 {
  var rules = House {}
  if options.house is some(file) {
    rules = read_house(file) catch e { return complain(:bad_input, e.message) }
  }

  match options.command {
    :convert(texts) => convert_all(texts, rules)
  }
}

fn main() -> u8 {
  options = cli.read<Options>("squares") catch e { return cli.report(e) }
  run(options) catch e { complain(:output_lost, "the output is incomplete: {e}") }
}
