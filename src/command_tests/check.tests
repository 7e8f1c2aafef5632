import server/scenarios { CommandResult, run_command, write_file }
import /src/main { joining_house, lines, with_tool }
import ./check_model

// The report

test "check lists wrong hints, false alarms and substitutions" with scenarios {
  with_tool(() => {
    write_file("house", "spelling אמא = אימא")
    write_file("p", lines([
      "1 across 1 1 (4,2) תל אביב",
      "2 across 3 1 (4) שָׁלוֹם",
      "3 across 5 1 (3) אמא",
      "4 across 7 1 (3) ים",
    ]))

    expect run_command("check p --house house") == CommandResult {
      exit_code: 1,
      stdout: lines([
        "p needs mending: 4 answers checked",
        "  Wrong length hints:",
        "    1 across has (4,2) but needs (2,4), which is the reverse, and the old helper missed it: תל אביב",
        "    3 across has (3) but needs (4), and the old helper missed it: אמא",
        "    4 across has (3) but needs (2), and the old helper counts 2: ים",
        "  Right hints that the old helper disputes:",
        "    2 across has (4), but the old helper counts 7: שָׁלוֹם",
        "  Spellings substituted:",
        "    3 across: אמא is filled as אימא",
      ]),
    }
  })
}

test "check lists each kind of clash, and false ones alone don't fail a puzzle" with scenarios {
  with_tool(() => {
    false_clash = lines(["1 across 1 1 (4) שלום", "2 down 1 4 (3) מים"])
    write_file("p", false_clash)
    expect run_command("check p") == CommandResult {
      stdout: lines([
        "p is sound: 2 answers checked",
        "  False clashes, which only the old helper sees:",
        "    row 1, column 4: 1 across has ם but 2 down has מ",
      ]),
    }

    write_file("p", lines([
      "1 across 1 1 (5) ג\u{5f3}ירפה",
      "1 down 1 1 (2) דג",
      "2 down 1 2 (2) יד",
      "3 down 1 4 (2) רב",
    ]))

    expect run_command("check p") == CommandResult {
      exit_code: 1,
      stdout: lines([
        "p needs mending: 4 answers checked",
        "  Newly exposed clashes:",
        "    row 1, column 4: 1 across has פ but 3 down has ר",
        "  Clashes that the old helper also sees:",
        "    row 1, column 1: 1 across has ג but 1 down has ד",
        "  False clashes, which only the old helper sees:",
        "    row 1, column 2: 1 across has U+05F3 but 2 down has י",
        "  Right hints that the old helper disputes:",
        "    1 across has (5), but the old helper counts 6: ג\u{5f3}ירפה",
      ]),
    }
  })
}

test "a report with every section has them in order" with scenarios {
  with_tool(() => {
    write_file("house", "spelling אמא = אימא\n")
    write_file("p.txt", lines([
      "1 across 1 1 (5) ג\u{5f3}ירפה",
      "1 down 1 1 (2) דג",
      "2 down 1 2 (2) יד",
      "3 down 1 4 (2) רב",
      "4 across 5 1 (3) אמא",
    ]))

    expect run_command("--house house check p.txt") == CommandResult {
      exit_code: 1,
      stdout: lines([
        "p.txt needs mending: 5 answers checked",
        "  Wrong length hints:",
        "    4 across has (3) but needs (4), and the old helper missed it: אמא",
        "  Newly exposed clashes:",
        "    row 1, column 4: 1 across has פ but 3 down has ר",
        "  Clashes that the old helper also sees:",
        "    row 1, column 1: 1 across has ג but 1 down has ד",
        "  False clashes, which only the old helper sees:",
        "    row 1, column 2: 1 across has U+05F3 but 2 down has י",
        "  Right hints that the old helper disputes:",
        "    1 across has (5), but the old helper counts 6: ג\u{5f3}ירפה",
        "  Spellings substituted:",
        "    4 across: אמא is filled as אימא",
      ]),
    }
  })
}

test "direction marks reach the old helper, but not the report" with scenarios {
  with_tool(() => {
    write_file("p\u{202e}", "1 across 1 1 (2) \u{202e}ים\n2 across 3 1 (4) א\u{202e}ם")
    expect run_command("check p\u{202e}").stdout == lines([
      "p needs mending: 2 answers checked",
      "  Wrong length hints:",
      "    2 across has (4) but needs (2), and the old helper counts 3: אם",
      "  Right hints that the old helper disputes:",
      "    1 across has (2), but the old helper counts 3: ים",
    ])
  })
}

test "check's whole report matches a simple model" (drafts: check_model.Drafts, joins: Bool)
    with scenarios {
  expected = check_model.work_out(drafts, joins)
  with_tool(() => {
    write_file("house", expected.house)
    write_file("p", expected.puzzle)
    expect run_command("--house house check p")
      == CommandResult { exit_code: expected.exit_code, stdout: expected.report }
    expect run_command("--house house --brief check p")
      == CommandResult { exit_code: expected.exit_code, stdout: expected.brief_report }
  })
}

// Reading the files

test "a puzzle that can't be read doesn't stop the others, and decides the exit code"
    with scenarios {
  with_tool(() => {
    write_file("good", "1 across 1 1 (2) ים")
    write_file("wrong", "1 across 1 1 (3) ים")
    write_file("bad", "\n1 up 1 1 (2) ים")
    write_file("old", [0xe9, 0xed])  // This is Windows-1255.
    expect run_command("check good")
      == CommandResult { stdout: "good is sound: 1 answer checked\n" }
    expect run_command("check wrong good").exit_code == 1
    expect run_command("check bad wrong").exit_code == 2
    expect run_command("check bad lost old good") == CommandResult {
      exit_code: 2,
      stdout: "good is sound: 1 answer checked\n",
      stderr: lines([
        "squares: bad: line 2: the direction has to be across or down",
        "squares: lost: no such file or folder",
        "squares: old: it isn't UTF-8 text",
      ]),
    }
  })
}

test "a repeated clue or an empty puzzle is refused, and one that's all in Hebrew is read"
    with scenarios {
  with_tool(() => {
    write_file("house", "spelling אמא = אימא\n")
    write_file("twice", lines(["1 across 1 1 (2) ים", "1 מאוזן 3 1 (2) אם"]))
    write_file("empty", "# January\n")
    write_file("p", "\u{feff}# ינואר\r1 מאוזן 1 1 ככתוב (3) אמא\u{2028}2 מאונך 1 2 (2) מה\r\n")
    expect run_command("--house house check twice empty lost p") == CommandResult {
      exit_code: 2,
      stdout: "p is sound: 2 answers checked\n",
      stderr: lines([
        "squares: twice: line 2: an earlier line has the same clue number and direction",
        "squares: empty: the puzzle has no answers",
        "squares: lost: no such file or folder",
      ]),
    }
  })
}

test "a comment doesn't hide the next line, however its own line ends" with scenarios {
  with_tool(() => {
    write_file("house", "# hers\rspelling אמא = אימא\r")
    write_file("p", "# January\u{2028}1 across 1 1 (3) אמא\n2 down 5 5 (2) ים\n")
    expect run_command("--house house check p") == CommandResult {
      exit_code: 1,
      stdout: lines([
        "p needs mending: 2 answers checked",
        "  Wrong length hints:",
        "    1 across has (3) but needs (4), and the old helper missed it: אמא",
        "  Spellings substituted:",
        "    1 across: אמא is filled as אימא",
      ]),
    }
  })
}

// Hints

test "a hint may have hyphens, and only its lengths are compared" with scenarios {
  with_tool(() => {
    write_file("p.txt", lines([
      "1 across 1 1 (3-3) בית-ספר",
      "2 across 3 1 (3־3,5) בית-ספר תיכון",
      "3 across 5 1 (4 – 3) נווה צדק",
    ]))

    expect run_command("check p.txt")
      == CommandResult { stdout: "p.txt is sound: 3 answers checked\n" }
  })
}

test "a wrong hint with a hyphen is listed with commas" with scenarios {
  with_tool(() => {
    write_file("p.txt", "1 across 1 1 (4-2) תל-אביב\n")
    expect run_command("check p.txt") == CommandResult {
      exit_code: 1,
      stdout: lines([
        "p.txt needs mending: 1 answer checked",
        "  Wrong length hints:",
        "    1 across has (4,2) but needs (2,4), which is the reverse, and the old helper missed it: תל-אביב",
      ]),
    }

    write_file("house", "hyphens join\n")
    write_file("p.txt", "1 across 1 1 (3-3) בית-ספר\n")
    expect run_command("--house house check p.txt") == CommandResult {
      exit_code: 1,
      stdout: lines([
        "p.txt needs mending: 1 answer checked",
        "  Wrong length hints:",
        "    1 across has (3,3) but needs (6), and the old helper missed it: בית-ספר",
      ]),
    }
  })
}

test "a hint of another form is refused, with a message about its form" with scenarios {
  with_tool(() => {
    hint = each("()", "(3-)", "(-3)", "(3--3)", "(3 3)", "(3;3)")
    write_file("p.txt", "1 across 1 1 {hint} בית\n")
    expect run_command("check p.txt") == CommandResult {
      exit_code: 2,
      stderr: "squares: p.txt: line 1: a hint has to be numbers with commas or hyphens between them\n",
    }
  })
}

// Words and spellings

test "an ellipsis that's typed as periods ends a word" with scenarios {
  with_tool(() => {
    write_file("p", lines(["1 across 1 1 (2,2) אם...אז", "2 across 3 1 (5) גם...וגם"]))
    expect run_command("check p") == CommandResult {
      exit_code: 1,
      stdout: lines([
        "p needs mending: 2 answers checked",
        "  Wrong length hints:",
        "    2 across has (5) but needs (2,3), and the old helper missed it: גם...וגם",
      ]),
    }
  })
}

test "initials don't run into the name, with or without a space" with scenarios {
  with_tool(() => {
    write_file("p", lines([
      "1 across 1 1 (7) א.ב.יהושע",
      "2 across 3 1 (2,5) א.ב.יהושע",
      "3 across 5 1 (2,5) א.ב. יהושע",
    ]))

    expect run_command("check p") == CommandResult {
      exit_code: 1,
      stdout: lines([
        "p needs mending: 3 answers checked",
        "  Wrong length hints:",
        "    1 across has (7) but needs (2,5), and the old helper missed it: א.ב.יהושע",
      ]),
    }
  })
}

test "the name after an initial has its own spelling, and isn't joined to it" with scenarios {
  with_tool(() => {
    write_file("house.txt", "hyphens join\nspelling גרדון = גורדון\n")
    write_file("p.txt", lines(["1 across 1 1 (2,6) י.ל.גרדון", "2 across 3 1 (1,8) ד.בן-גוריון"]))
    expect run_command("--house house.txt --brief check p.txt") == CommandResult {
      stdout: lines([
        "p.txt is sound: 2 answers checked",
        "  Spellings substituted:",
        "    1 across: גרדונ is filled as גורדונ",
      ]),
    }
  })
}

test "a joined phrase is checked with its spellings, unless it's marked as written" with scenarios {
  with_tool(() => {
    write_file("house", joining_house)
    write_file("p.txt", lines([
      "1 across 1 1 (8) שלחן-ערוך",
      "2 down 1 2 (3) ורד",
      "3 across 5 1 as-written (8) שלחן-ערוך",
    ]))

    expect run_command("--house house check p.txt") == CommandResult {
      exit_code: 1,
      stdout: lines([
        "p.txt needs mending: 3 answers checked",
        "  Wrong length hints:",
        "    1 across has (8) but needs (9), and the old helper missed it: שלחן-ערוך",
        "  False clashes, which only the old helper sees:",
        "    row 1, column 2: 1 across has ל but 2 down has ו",
        "  Spellings substituted:",
        "    1 across: שלחנ is filled as שולחנ",
      ]),
    }
  })
}
