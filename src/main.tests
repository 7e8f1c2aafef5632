// Tests the command line, by running the real main on a simulated machine. The tests of each
// command are in command_tests/, and share the helpers here.
import server/scenarios { CommandResult, run_command, start_command, write_file }

pub fn with_tool(scene: fn()) { scenarios.run(main, autostart: false, scene) }

pub fn lines(each_line: [Str]) -> Text { each_line.map(line => "{line}\n").join("") }

// A row of a drawing, as a report prints it.
pub fn row(squares: Str) -> Text { "    \u{200f}{squares}\u{200f}" }

pub const joining_house = """
  hyphens join
  spelling שלחן = שולחן
  spelling אמא = אימא
  spelling כלבו = כולבו
  """

test "nothing is converted without the house file that was asked for" with scenarios {
  with_tool(() => {
    expect run_command("--house house convert ים")
      == CommandResult { exit_code: 2, stderr: "squares: house: no such file or folder\n" }

    write_file("house", "hyphens join\nhyphens split")
    expect run_command("convert --house house ים") == CommandResult {
      exit_code: 2,
      stderr: "squares: house: line 2: this contradicts an earlier line\n",
    }
  })
}

test "nothing is checked with a house file whose spellings contradict" with scenarios {
  with_tool(() => {
    write_file("house", lines(["spelling דבר = דיבר", "spelling דָּבָר = דובר"]))
    write_file("p", "1 across 1 1 (3) בית\n")
    expect run_command("--house house check p") == CommandResult {
      exit_code: 2,
      stderr: "squares: house: line 2: this contradicts an earlier line\n",
    }
  })
}

test "a second house file is refused, and doesn't quietly replace the first" with scenarios {
  with_tool(() => {
    write_file("spellings", "spelling אמא = אימא")
    write_file("hyphens", "hyphens join")
    write_file("p", "1 across 1 1 (3) אמא")
    command = each(
      "--house spellings --house hyphens check p",
      "--house spellings convert אמא --house hyphens",
    )

    expect run_command(command)
      == CommandResult { exit_code: 2, stderr: "squares: --house was given twice (see --help)\n" }
  })
}

test "a command line with nothing to check isn't taken for a pass" with scenarios {
  with_tool(() => {
    expect run_command(each("check", "convert", "grid", "chek p")).exit_code == 2
  })
}

test "output that can't be written is reported" with scenarios {
  with_tool(() => {
    process = start_command("convert ים")
    process.close_output()
    expect process.wait_for_exit(1m) == 3
  })
}
