// Tests --brief, under each command.
import server/scenarios { CommandResult, run_command, write_file }
import /src/main { lines, row, with_tool }
import ./check_model

// The full report on this has a false clash and a right hint that the old helper disputes.
const sound_puzzle = """
  1 across 1 1 (4) שלום
  3 across 3 1 (4) שָׁמַיִם
  1 down 1 1 (3) שמש
  2 down 1 4 (3) מים
  """

fn without_false_alarms(full_report: Str) -> Text {
  var kept = "", is_dropped = false
  for line in full_report.lines() {
    if not line.starts_with("    ") {
      is_dropped = line.starts_with("  False clashes") or line.starts_with("  Right hints")
    }

    if not is_dropped { kept += "{line}\n" }
  }

  kept
}

test "a sound puzzle's brief report is one line, wherever the option goes" with scenarios {
  with_tool(() => {
    write_file("p.txt", sound_puzzle)
    command = each(
      "--brief check p.txt",
      "check --brief p.txt",
      "check p.txt --brief",
      "--brief check p.txt --brief",
    )

    expect run_command(command) == CommandResult { stdout: "p.txt is sound: 4 answers checked\n" }
  })
}

test "a brief report has just what needs mending" with scenarios {
  with_tool(() => {
    write_file("p.txt", lines([
      "1 across 1 1 (4) שלום",
      "4 across 5 1 (3,4) נווה צדק",
      "1 down 1 1 (3) דוד",
      "2 down 1 4 (3) מים",
      "5 down 5 5 (3) צה\u{5f4}ל",
    ]))

    expect run_command("--brief check p.txt") == CommandResult {
      exit_code: 1,
      stdout: lines([
        "p.txt needs mending: 5 answers checked",
        "  Wrong length hints:",
        "    4 across has (3,4) but needs (4,3), which is the reverse, and the old helper missed it: נווה צדק",
        "  Clashes that the old helper also sees:",
        "    row 1, column 1: 1 across has ש but 1 down has ד",
      ]),
    }
  })
}

test "a brief report has the newly exposed clashes, by the house's rules" with scenarios {
  with_tool(() => {
    write_file("house.txt", "hyphens join\n")
    write_file("p.txt", lines([
      "1 across 1 1 (6) בית־ספר",
      "2 down 1 5 (3) סוס",
      "3 across 5 1 (2,4) תל-אביב",
    ]))

    expect run_command("--house house.txt --brief check p.txt") == CommandResult {
      exit_code: 1,
      stdout: lines([
        "p.txt needs mending: 3 answers checked",
        "  Wrong length hints:",
        "    3 across has (2,4) but needs (6), and the old helper missed it: תל-אביב",
        "  Newly exposed clashes:",
        "    row 1, column 5: 1 across has פ but 2 down has ס",
      ]),
    }
  })
}

test "brief reports come in turn, and a refused puzzle gets its usual message" with scenarios {
  with_tool(() => {
    write_file("a.txt", lines(["1 across 1 1 (3) צה\u{5f4}ל", "2 down 1 3 (3) הרי"]))
    write_file("b.txt", "1 across 1 1 (3) abc\n")
    write_file("c.txt", sound_puzzle)
    expect run_command("check a.txt b.txt c.txt --brief") == CommandResult {
      exit_code: 2,
      stdout: lines([
        "a.txt needs mending: 2 answers checked",
        "  Clashes that the old helper also sees:",
        "    row 1, column 3: 1 across has ל but 2 down has ה",
        "c.txt is sound: 4 answers checked",
      ]),
      stderr: "squares: b.txt: line 1: U+0061 (a) isn't a Hebrew letter, a point or a known mark\n",
    }
  })
}

test "a brief report still lists each spelling, even if the puzzle is sound" with scenarios {
  with_tool(() => {
    write_file("house", "spelling אמא = אימא")
    write_file("sound", "1 across 1 1 (4) אמא")
    write_file("wrong", "1 across 1 1 (3) אמא")
    write_file("kept", "1 across 1 1 as-written (3) אמא")
    expect run_command("--house house --brief check sound wrong kept") == CommandResult {
      exit_code: 1,
      stdout: lines([
        "sound is sound: 1 answer checked",
        "  Spellings substituted:",
        "    1 across: אמא is filled as אימא",
        "wrong needs mending: 1 answer checked",
        "  Wrong length hints:",
        "    1 across has (3) but needs (4), and the old helper missed it: אמא",
        "  Spellings substituted:",
        "    1 across: אמא is filled as אימא",
        "kept is sound: 1 answer checked",
      ]),
    }

    expect run_command("--house house --brief grid sound") == CommandResult {
      stdout: lines([
        "sound is sound: 1 answer checked",
        "  Spellings substituted:",
        "    1 across: אמא is filled as אימא",
        "  Grid:",
        row("א י מ א"),
        "  Blank grid:",
        row("1 _ _ _"),
      ]),
    }
  })
}

test "a sound puzzle's brief report under grid has both drawings" with scenarios {
  with_tool(() => {
    write_file("p.txt", sound_puzzle)
    expect run_command("--brief grid p.txt") == CommandResult {
      stdout: lines([
        "p.txt is sound: 4 answers checked",
        "  Grid:",
        row("ש ל ו מ"),
        row("מ # # י"),
        row("ש מ י מ"),
        "  Blank grid:",
        row("1 _ _ 2"),
        row("_ # # _"),
        row("3 _ _ _"),
      ]),
    }
  })
}

test "a brief report has each kind of shape fault, and then the grid" with scenarios {
  with_tool(() => {
    write_file("a.txt", lines([
      "1 across 1 1 (2) אֵם",
      "2 across 1 3 (2) בן",
      "3 across 2 1 (2) גן",
      "4 across 4 1 (2) דג",
      "5 down 1 4 (1) ן",
    ]))

    write_file("b.txt", lines(["1 across 1 1 (4) שלום", "5 down 1 4 (3) מים"]))
    expect run_command("--brief grid a.txt b.txt") == CommandResult {
      exit_code: 1,
      stdout: lines([
        "a.txt needs mending: 5 answers checked",
        "  Answers that fall short of their run:",
        "    1 across fills 2 of 4 squares",
        "    2 across fills 2 of 4 squares",
        "  Runs with no clue:",
        "    row 1, column 1: 2 squares down",
        "    row 1, column 2: 2 squares down",
        "  Answers cut off from the rest:",
        "    4 across",
        "  Answers of one letter:",
        "    5 down",
        "  Grid:",
        row("א מ ב נ"),
        row("ג נ # #"),
        row("# # # #"),
        row("ד ג # #"),
        "b.txt needs mending: 2 answers checked",
        "  Wrong clue numbers:",
        "    5 down should be 2",
        "  Grid:",
        row("ש ל ו מ"),
        row("# # # י"),
        row("# # # מ"),
      ]),
    }
  })
}

// grid_model has no points, final forms or spellings, so this draws check_model's puzzles.
test "--brief takes the false alarms out of grid's report, and changes nothing else" (
  drafts: check_model.Drafts,
  joins: Bool,
) with scenarios {
  drafted = check_model.work_out(drafts, joins)
  with_tool(() => {
    write_file("house", drafted.house)
    write_file("p", drafted.puzzle)
    full = run_command("--house house grid p")
    expect run_command("--house house --brief grid p")
      == CommandResult { exit_code: full.exit_code, stdout: without_false_alarms(full.stdout) }
  })
}

test "convert prints the same with --brief" with scenarios {
  with_tool(() => {
    expect run_command("--brief convert צה\u{5f4}ל תל־אביב") == CommandResult {
      stdout: lines([
        "answer: צה\u{5f4}ל",
        "squares: צ ה ל",
        "lengths: (3)",
        "answer: תל־אביב",
        "squares: ת ל א ב י ב",
        "lengths: (2,4)",
      ]),
    }

    write_file("house", "spelling אמא = אימא")
    expect run_command("--house house --brief convert אמא abc")
      == run_command("--house house convert אמא abc")
  })
}

test "--help shows --brief" with scenarios {
  with_tool(() => {
    expect run_command(each("--help", "check --help", "grid --help")).stdout.contains("  --brief ")
  })
}
