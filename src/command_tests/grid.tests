import server/scenarios { CommandResult, run_command, write_file }
import /src/main { lines, row, with_tool }
import ./grid_model

// The report and its drawings

test "a sound puzzle gets its grid and a blank one, despite a false clash" with scenarios {
  with_tool(() => {
    write_file("p.txt", lines([
      "1 across 1 1 (4) שלום",
      "3 across 3 1 (4) שמים",
      "1 down 1 1 (3) שמש",
      "2 down 1 4 (3) מים",
    ]))

    expect run_command("grid p.txt") == CommandResult {
      stdout: lines([
        "p.txt is sound: 4 answers checked",
        "  False clashes, which only the old helper sees:",
        "    row 1, column 4: 1 across has ם but 2 down has מ",
        "  Grid:",
        row("ש ל ו מ"),
        row("מ # # י"),
        row("ש מ י מ"),
        "  Blank grid:",
        row("1 _ _ 2"),
        row("_ # # _"),
        row("3 _ _ _"),
      ]),
    }
  })
}

test "the drawings start at the corner, even if no answer does" with scenarios {
  with_tool(() => {
    write_file("p.txt", lines(["1 down 2 3 (3) בית", "2 across 4 2 (3) סתו"]))
    expect run_command("grid p.txt") == CommandResult {
      stdout: lines([
        "p.txt is sound: 2 answers checked",
        "  Grid:",
        row("# # # #"),
        row("# # ב #"),
        row("# # י #"),
        row("# ס ת ו"),
        "  Blank grid:",
        row("# # # #"),
        row("# # 1 #"),
        row("# # _ #"),
        row("# 2 _ _"),
      ]),
    }
  })
}

test "a real clash is drawn as a question mark, and a false one as its letter" with scenarios {
  with_tool(() => {
    write_file("p", lines([
      "1 across 1 1 (5) ג\u{5f3}ירפה",
      "1 down 1 1 (2) גן",
      "2 down 1 3 (2) רב",
      "3 down 1 5 (2) פה",
    ]))

    expect run_command("grid p") == CommandResult {
      exit_code: 1,
      stdout: lines([
        "p needs mending: 4 answers checked",
        "  Newly exposed clashes:",
        "    row 1, column 5: 1 across has ה but 3 down has פ",
        "  False clashes, which only the old helper sees:",
        "    row 1, column 3: 1 across has י but 2 down has ר",
        "  Right hints that the old helper disputes:",
        "    1 across has (5), but the old helper counts 6: ג\u{5f3}ירפה",
        "  Grid:",
        row("ג י ר פ ?"),
        row("נ # ב # ה"),
      ]),
    }
  })
}

test "the blank grid's squares are as wide as the highest clue number" with scenarios {
  with_tool(() => {
    write_file("p.txt", lines([
      "1 מאוזן 1 1 (2) אב",
      "2 מאונך 1 2 (2) בר",
      "3 מאוזן 2 2 (2) רק",
      "4 מאונך 2 3 (2) קל",
      "5 מאוזן 3 3 (2) לב",
      "6 מאונך 3 4 (2) בן",
      "7 מאוזן 4 4 (2) נר",
      "8 מאונך 4 5 (2) רץ",
      "9 מאוזן 5 5 (2) צל",
      "10 מאונך 5 6 (3) לֶחֶם",
    ]))

    expect run_command("grid p.txt") == CommandResult {
      stdout: lines([
        "p.txt is sound: 10 answers checked",
        "  False clashes, which only the old helper sees:",
        "    row 4, column 4: 6 down has ן but 7 across has נ",
        "    row 5, column 5: 8 down has ץ but 9 across has צ",
        "  Right hints that the old helper disputes:",
        "    10 down has (3), but the old helper counts 5: לֶחֶם",
        "  Grid:",
        row("א ב # # # #"),
        row("# ר ק # # #"),
        row("# # ל ב # #"),
        row("# # # נ ר #"),
        row("# # # # צ ל"),
        row("# # # # # ח"),
        row("# # # # # מ"),
        "  Blank grid:",
        row(" 1  2 ## ## ## ##"),
        row("##  3  4 ## ## ##"),
        row("## ##  5  6 ## ##"),
        row("## ## ##  7  8 ##"),
        row("## ## ## ##  9 10"),
        row("## ## ## ## ## __"),
        row("## ## ## ## ## __"),
      ]),
    }
  })
}

test "grid's whole report is check's, and then a simple model's" (draft: grid_model.Draft)
    with scenarios {
  expected = grid_model.work_out(draft)
  with_tool(() => {
    write_file("p", expected.puzzle)
    option = each("", "--brief")
    checked = run_command("check p {option}")
    (_, some(sections)) = checked.stdout.cut('\n') else panic("check refused it: {checked.stderr}")
    is_sound = checked.exit_code == 0 and expected.faults == ""
    verdict = if is_sound { "is sound" } else { "needs mending" }
    expect run_command("grid p {option}") == CommandResult {
      exit_code: if is_sound { 0 } else { 1 },
      stdout: "p {verdict}: {expected.count} answer{if expected.count > 1 { "s" } else { "" }} checked\n"
        + "{sections}{expected.faults}{expected.grid}"
        + if is_sound { expected.blank } else { "" },
    }
  })
}

// Puzzles that are refused

test "grid refuses a puzzle that's too big to draw, and still checks the others" with scenarios {
  with_tool(() => {
    write_file("a.txt", "1 across 1 99 (3) בית\n")
    write_file("b.txt", "1 across 1 98 (4) בית\n")
    write_file("c.txt", "1 down 1000000000 1 (3) בית\n")
    expect run_command("grid a.txt b.txt c.txt") == CommandResult {
      exit_code: 2,
      stdout: lines([
        "b.txt needs mending: 1 answer checked",
        "  Wrong length hints:",
        "    1 across has (4) but needs (3), and the old helper counts 3: בית",
        "  Grid:",
        row("{"# ".repeat(97)}ב י ת"),
      ]),
      stderr: lines([
        "squares: a.txt: too big to draw: 1 across goes past row or column 100",
        "squares: c.txt: too big to draw: 1 down goes past row or column 100",
      ]),
    }

    expect run_command("check a.txt c.txt").exit_code == 0
  })
}

test "grid refuses what check does, in the same words" with scenarios {
  with_tool(() => {
    write_file("good", "1 across 1 1 (2) ים")
    write_file("bad", "1 across 1 100 (2) ים\n2 up 1 1 (2) ים")
    write_file("empty", "# January")
    write_file("twice", "1 across 1 1 (2) ים\n1 across 3 1 (2) ים")
    arguments = each("bad", "empty", "twice", "lost", "good --house bad")
    refusal = run_command("grid {arguments}")
    expect refusal.exit_code == 2 and refusal == run_command("check {arguments}")
  })
}

// Shape faults, in the order of their sections

test "grid lists the answers that run together" with scenarios {
  with_tool(() => {
    write_file("p.txt", lines([
      "1 across 1 1 (4) שלום",
      "2 across 1 5 (3) בית",
      "3 down 1 2 (3) לחם",
      "4 down 2 2 (2) חם",
    ]))

    expect run_command("grid p.txt") == CommandResult {
      exit_code: 1,
      stdout: lines([
        "p.txt needs mending: 4 answers checked",
        "  Answers that fall short of their run:",
        "    1 across fills 4 of 7 squares",
        "    2 across fills 3 of 7 squares",
        "    4 down fills 2 of 3 squares",
        "  Grid:",
        row("ש ל ו מ ב י ת"),
        row("# ח # # # # #"),
        row("# מ # # # # #"),
      ]),
    }
  })
}

test "a spelling that grows into its neighbor is a fault of shape" with scenarios {
  with_tool(() => {
    write_file("house.txt", "spelling שלחן = שולחן\n")
    write_file("a.txt", lines([
      "1 down 1 1 (5) שלחן",
      "1 across 1 1 (3) שיר",
      "2 down 1 3 (6) רשימות",
      "3 across 6 1 (3) בית",
    ]))

    write_file("b.txt", lines([
      "1 down 1 1 as-written (4) שלחן",
      "1 across 1 1 (3) שיר",
      "2 down 1 3 (6) רשימות",
      "3 across 6 1 (3) בית",
    ]))

    expect run_command("--house house.txt grid a.txt b.txt") == CommandResult {
      exit_code: 1,
      stdout: lines([
        "a.txt needs mending: 4 answers checked",
        "  Right hints that the old helper disputes:",
        "    1 down has (5), but the old helper counts 4: שלחן",
        "  Spellings substituted:",
        "    1 down: שלחנ is filled as שולחנ",
        "  Answers that fall short of their run:",
        "    1 down fills 5 of 6 squares",
        "  Grid:",
        row("ש י ר"),
        row("ו # ש"),
        row("ל # י"),
        row("ח # מ"),
        row("נ # ו"),
        row("ב י ת"),
        "b.txt is sound: 4 answers checked",
        "  Grid:",
        row("ש י ר"),
        row("ל # ש"),
        row("ח # י"),
        row("נ # מ"),
        row("# # ו"),
        row("ב י ת"),
        "  Blank grid:",
        row("1 _ 2"),
        row("_ # _"),
        row("_ # _"),
        row("_ # _"),
        row("# # _"),
        row("3 _ _"),
      ]),
    }
  })
}

test "grid lists the runs with no clue, and holds back the clue numbers" with scenarios {
  with_tool(() => {
    write_file("p.txt", lines([
      "7 across 1 1 (3) בית",
      "8 across 2 2 (3) ספר",
      "9 down 3 1 (2) אב",
      "10 down 3 2 (2) גן",
    ]))

    expect run_command("grid p.txt") == CommandResult {
      exit_code: 1,
      stdout: lines([
        "p.txt needs mending: 4 answers checked",
        "  Answers that fall short of their run:",
        "    10 down fills 2 of 4 squares",
        "  Runs with no clue:",
        "    row 1, column 3: 2 squares down",
        "    row 3, column 1: 2 squares across",
        "    row 4, column 1: 2 squares across",
        "  Grid:",
        row("ב י ת #"),
        row("# ס פ ר"),
        row("א ג # #"),
        row("ב נ # #"),
      ]),
    }
  })
}

test "grid lists the answers outside the main piece" with scenarios {
  with_tool(() => {
    write_file("a.txt", lines(["1 across 1 1 (2) אב", "3 down 2 4 (2) בר", "2 across 2 3 (2) לב"]))

    write_file("b.txt", lines(["2 across 3 1 (3) ספר", "1 across 1 2 (3) בית"]))

    expect run_command("grid a.txt b.txt") == CommandResult {
      exit_code: 1,
      stdout: lines([
        "a.txt needs mending: 3 answers checked",
        "  Answers cut off from the rest:",
        "    1 across",
        "  Grid:",
        row("א ב # #"),
        row("# # ל ב"),
        row("# # # ר"),
        "b.txt needs mending: 2 answers checked",
        "  Answers cut off from the rest:",
        "    2 across",
        "  Grid:",
        row("# ב י ת"),
        row("# # # #"),
        row("ס פ ר #"),
      ]),
    }
  })
}

test "an answer of one letter keeps a puzzle from print, though check accepts it" with scenarios {
  with_tool(() => {
    write_file("p.txt", lines(["1 across 1 1 (3) בית", "2 down 1 2 (1) י", "3 down 1 3 (3) תות"]))
    expect run_command("grid p.txt") == CommandResult {
      exit_code: 1,
      stdout: lines([
        "p.txt needs mending: 3 answers checked",
        "  Answers of one letter:",
        "    2 down",
        "  Grid:",
        row("ב י ת"),
        row("# # ו"),
        row("# # ת"),
      ]),
    }

    expect run_command("check p.txt")
      == CommandResult { stdout: "p.txt is sound: 3 answers checked\n" }
  })
}

test "answers of one letter are listed in the file's order, even if another section has them"
    with scenarios {
  with_tool(() => {
    write_file("p.txt", lines(["1 across 1 1 (3) בית", "5 across 1 2 (1) י", "2 down 3 1 (1) ה׳"]))
    expect run_command("--brief grid p.txt") == CommandResult {
      exit_code: 1,
      stdout: lines([
        "p.txt needs mending: 3 answers checked",
        "  Answers that fall short of their run:",
        "    5 across fills 1 of 3 squares",
        "  Answers cut off from the rest:",
        "    2 down",
        "  Answers of one letter:",
        "    5 across",
        "    2 down",
        "  Grid:",
        row("ב י ת"),
        row("# # #"),
        row("ה # #"),
      ]),
    }
  })
}

test "an answer of one letter goes by its squares after house spellings" with scenarios {
  with_tool(() => {
    write_file("house.txt", "spelling ה = השם\n")
    write_file("a.txt", "1 across 1 1 (3) ה׳\n")
    write_file("b.txt", "7 across 1 1 as-written (1) ה׳\n")
    expect run_command("--house house.txt --brief grid a.txt b.txt") == CommandResult {
      exit_code: 1,
      stdout: lines([
        "a.txt is sound: 1 answer checked",
        "  Spellings substituted:",
        "    1 across: ה is filled as השמ",
        "  Grid:",
        row("ה ש מ"),
        "  Blank grid:",
        row("1 _ _"),
        "b.txt needs mending: 1 answer checked",
        "  Answers of one letter:",
        "    7 across",
        "  Grid:",
        row("ה"),
      ]),
    }

    write_file("house.txt", "spelling השם = ה\n")
    write_file("a.txt", "1 across 1 1 (1) השם\n")
    expect run_command("--house house.txt --brief grid a.txt") == CommandResult {
      exit_code: 1,
      stdout: lines([
        "a.txt needs mending: 1 answer checked",
        "  Spellings substituted:",
        "    1 across: השמ is filled as ה",
        "  Answers of one letter:",
        "    1 across",
        "  Grid:",
        row("ה"),
      ]),
    }
  })
}

test "grid lists wrong clue numbers, even beside a wrong hint and a clash" with scenarios {
  with_tool(() => {
    write_file("house.txt", "hyphens join\n")
    write_file("p.txt", lines([
      "1 across 1 1 (3-3) בית־ספר",
      "3 down 1 3 (3) תות",
      "2 down 1 6 (3) ראש",
      "1 down 1 1 (3) דוד",
      "4 across 1 1 (6) בית-ספר",
    ]))

    expect run_command("--house house.txt grid p.txt") == CommandResult {
      exit_code: 1,
      stdout: lines([
        "p.txt needs mending: 5 answers checked",
        "  Wrong length hints:",
        "    1 across has (3,3) but needs (6), and the old helper counts 7: בית־ספר",
        "  Clashes that the old helper also sees:",
        "    row 1, column 1: 1 across has ב but 1 down has ד",
        "    row 1, column 1: 1 down has ד but 4 across has ב",
        "  False clashes, which only the old helper sees:",
        "    row 1, column 6: 1 across has פ but 2 down has ר",
        "    row 1, column 4: 1 across has U+05BE but 4 across has ס",
        "    row 1, column 5: 1 across has ס but 4 across has פ",
        "    row 1, column 6: 1 across has פ but 4 across has ר",
        "  Wrong clue numbers:",
        "    3 down should be 2",
        "    2 down should be 3",
        "    4 across should be 1",
        "  Grid:",
        row("? י ת ס פ ר"),
        row("ו # ו # # א"),
        row("ד # ת # # ש"),
      ]),
    }
  })
}
