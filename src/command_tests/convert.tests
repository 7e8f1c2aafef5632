import server/scenarios { CommandResult, run_command, write_file }
import /src/main { joining_house, lines, with_tool }

test "convert shows an answer's squares and word lengths" with scenarios {
  with_tool(() => {
    expect run_command("convert עֵץ־חַיִּים") == CommandResult {
      stdout: lines(["answer: עֵץ־חַיִּים", "squares: ע צ ח י י מ", "lengths: (2,4)"]),
    }
  })
}

test "convert refuses what it doesn't know, and shows the other answers" with scenarios {
  with_tool(() => {
    expect run_command("convert ערוץ2 \u{202b}ים") == CommandResult {
      exit_code: 2,
      stdout: lines(["answer: ים", "squares: י מ", "lengths: (2)"]),
      stderr: "squares: answer 1: U+0032 (2) isn't a Hebrew letter, a point or a known mark\n",
    }
  })
}

test "a single period ends a word only between one letter and two or more" with scenarios {
  with_tool(() => {
    (answer, squares, lengths) = each(
      ("א.ב.יהושע", "א ב י ה ו ש ע", "(2,5)"),
      ("ג׳.ק.רולינג", "ג ק ר ו ל י נ ג", "(2,6)"),
      ("ש.בֶּן-ציון", "ש ב נ צ י ו נ", "(1,2,4)"),
      ("י.ל.פֶּרֶץ", "י ל פ ר צ", "(2,3)"),
      ("ת.ד.", "ת ד", "(2)"),
      ("בי.בי.סי", "ב י ב י ס י", "(6)"),
      ("פרופ.כהן", "פ ר ו פ כ ה נ", "(7)"),
      ("ה׳", "ה", "(1)"),
    )

    expect run_command("convert {answer}") == CommandResult {
      stdout: lines(["answer: {answer}", "squares: {squares}", "lengths: {lengths}"]),
    }
  })
}

test "convert reads ellipses, ligatures and invisible marks, on both sides of a refusal"
    with scenarios {
  with_tool(() => {
    expect run_command(
      "convert אם...אז 'ערוץ 2' \u{5f0}ילון \u{202b}בית\u{ad}ספר\u{202c} ש.\u{5f0}"
    )
      == CommandResult {
        exit_code: 2,
        stdout: lines([
          "answer: אם...אז",
          "squares: א מ א ז",
          "lengths: (2,2)",
          "answer: \u{5f0}ילון",
          "squares: ו ו י ל ו נ",
          "lengths: (6)",
          "answer: בית\u{ad}ספר",
          "squares: ב י ת ס פ ר",
          "lengths: (6)",
          "answer: ש.\u{5f0}",
          "squares: ש ו ו",
          "lengths: (1,2)",
        ]),
        stderr: "squares: answer 2: U+0032 (2) isn't a Hebrew letter, a point or a known mark\n",
      }
  })
}

test "convert lists each spelling that it substitutes" with scenarios {
  with_tool(() => {
    write_file("house", "hyphens join\nspelling אמא = אימא")
    expect run_command("--house house convert אִמָּא,אי־שם") == CommandResult {
      stdout: lines([
        "answer: אִמָּא,אי־שם",
        "squares: א י מ א א י ש מ",
        "lengths: (4,4)",
        "spelling: אמא is filled as אימא",
      ]),
    }
  })
}

test "each part of a joined phrase is respelled and listed, in reading order" with scenarios {
  with_tool(() => {
    write_file("house", joining_house)
    expect run_command("--house house convert שלחן־ערוך") == CommandResult {
      stdout: lines([
        "answer: שלחן־ערוך",
        "squares: ש ו ל ח נ ע ר ו כ",
        "lengths: (9)",
        "spelling: שלחנ is filled as שולחנ",
      ]),
    }

    expect run_command("--house house convert 'שֻׁלְחַן־אִמָּא שֶׁלִּי'") == CommandResult {
      stdout: lines([
        "answer: שֻׁלְחַן־אִמָּא שֶׁלִּי",
        "squares: ש ו ל ח נ א י מ א ש ל י",
        "lengths: (9,3)",
        "spelling: שלחנ is filled as שולחנ",
        "spelling: אמא is filled as אימא",
      ]),
    }
  })
}

test "a spelling doesn't match across a hyphen, even in a house that joins" with scenarios {
  with_tool(() => {
    write_file("house", joining_house)
    expect run_command("--house house convert כל־בו כלבו") == CommandResult {
      stdout: lines([
        "answer: כל־בו",
        "squares: כ ל ב ו",
        "lengths: (4)",
        "answer: כלבו",
        "squares: כ ו ל ב ו",
        "lengths: (5)",
        "spelling: כלבו is filled as כולבו",
      ]),
    }
  })
}

test "a spelling is applied once and to whole words, and a hyphen with spaces joins nothing"
    with scenarios {
  with_tool(() => {
    write_file("house", lines(["hyphens join", "spelling אמא = אימא", "spelling אימא = אמא"]))
    expect run_command("--house house convert 'אמא אימא' לאמא 'אי - שם'") == CommandResult {
      stdout: lines([
        "answer: אמא אימא",
        "squares: א י מ א א מ א",
        "lengths: (4,3)",
        "spelling: אמא is filled as אימא",
        "spelling: אימא is filled as אמא",
        "answer: לאמא",
        "squares: ל א מ א",
        "lengths: (4)",
        "answer: אי - שם",
        "squares: א י ש מ",
        "lengths: (2,2)",
      ]),
    }
  })
}
