// These tests run the real main on a simulated machine.
import server/scenarios { CommandResult, run_command, start_command, write_file }

fn with_tool(scene: fn()) { scenarios.run(main, autostart: false, scene) }

fn lines(each_line: [Str]) -> Text { each_line.map(line => "{line}\n").join("") }

test "convert shows an answer's squares and word lengths" with scenarios {
  with_tool(() => {
    expect run_command("convert עֵץ־חַיִּים") == CommandResult {
      stdout: lines(["answer: עֵץ־חַיִּים", "squares: ע צ ח י י מ", "lengths: (2,4)"]),
    }
  })
}

test "convert refuses what it doesn't know, and shows the other answers" with scenarios {
  with_tool(() => {
    expect run_command("convert ערוץ2 \u{202b}ים") == CommandResult {
      exit_code: 2,
      stdout: lines(["answer: ים", "squares: י מ", "lengths: (2)"]),
      stderr: "squares: answer 1: U+0032 (2) isn't a Hebrew letter, a point or a known mark\n",
    }
  })
}

test "convert lists each spelling that it substitutes" with scenarios {
  with_tool(() => {
    write_file("house", "hyphens join\nspelling אמא = אימא")
    expect run_command("--house house convert אִמָּא,אי־שם") == CommandResult {
      stdout: lines([
        "answer: אִמָּא,אי־שם",
        "squares: א י מ א א י ש מ",
        "lengths: (4,4)",
        "spelling: אמא is filled as אימא",
      ]),
    }
  })
}

test "nothing is converted without the house file that was asked for" with scenarios {
  with_tool(() => {
    expect run_command("--house house convert ים")
      == CommandResult { exit_code: 2, stderr: "squares: house: no such file or folder\n" }

    write_file("house", "hyphens join\nhyphens split")
    expect run_command("convert --house house ים") == CommandResult {
      exit_code: 2,
      stderr: "squares: house: line 2: this contradicts an earlier line\n",
    }
  })
}

test "output that can't be written is reported" with scenarios {
  with_tool(() => {
    process = start_command("convert ים")
    process.close_output()
    expect process.wait_for_exit(1m) == 3
  })
}
