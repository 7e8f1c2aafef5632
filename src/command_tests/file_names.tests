// Tests how reports and messages show a file's name.
import server/scenarios { CommandResult, run_command, write_file }
import /src/main { lines, row, with_tool }

// What a file's name may have in it, and how a report shows that.
table NamePiece  | typed: Str     | shown: Str {
  letter         | "ת"            | "ת"
  point          | "\u{5b8}"      | "\u{5b8}"
  space          | " "            | " "
  tab            | "\t"           | " "
  no_break_space | "\u{a0}"       | " "
  joiner         | "\u{200d}"     | "\u{200d}"
  line_feed      | "\n"           | `\x0a`
  escape         | "\u{1b}"       | `\x1b`
  line_separator | "\u{2028}"     | `\xe2\x80\xa8`
  typed_escape   | `\xe2\x80\x8f` | `\xe2\x80\x8f`
}

const direction_marks =
  "\u{61c}\u{200e}\u{200f}\u{202a}\u{202b}\u{202c}\u{202d}\u{202e}\u{2066}\u{2067}\u{2068}\u{2069}"

// Each piece may have one of the direction marks after it.
type DirectionMark = Int where 0 <= it < 12
type Name = List<(NamePiece, DirectionMark?)> where 1 <= it.size <= 6

test "a report names a file as her folder shows it, without direction marks" with scenarios {
  with_tool(() => {
    write_file("\u{200f}תשבץ.txt", "1 across 1 1 (3) בית\n")
    write_file("\u{202b}חג\u{202c}\u{200e} 12.txt", "1 across 1 1 (4) בית\n")
    expect run_command("check \u{200f}תשבץ.txt '\u{202b}חג\u{202c}\u{200e} 12.txt'")
      == CommandResult {
        exit_code: 1,
        stdout: lines([
          "תשבץ.txt is sound: 1 answer checked",
          "חג 12.txt needs mending: 1 answer checked",
          "  Wrong length hints:",
          "    1 across has (4) but needs (3), and the old helper counts 3: בית",
        ]),
      }

    write_file("\u{2067}תשבץ\u{2069}\u{61c}.txt", "1 across 1 1 (3) בית\n")
    expect run_command("grid \u{2067}תשבץ\u{2069}\u{61c}.txt") == CommandResult {
      stdout: lines([
        "תשבץ.txt is sound: 1 answer checked",
        "  Grid:",
        row("ב י ת"),
        "  Blank grid:",
        row("1 _ _"),
      ]),
    }
  })
}

test "a name's tab is shown as a space, and its other control characters as escapes"
    with scenarios {
  with_tool(() => {
    write_file("\u{200f}א\tב\u{1b}.txt", "1 across 1 1 (3) בית\n")
    expect run_command("check '\u{200f}א\tב\u{1b}.txt'")
      == CommandResult { stdout: "א ב\\x1b.txt is sound: 1 answer checked\n" }
  })
}

test "a report shows all of a file's name but its direction marks, with control characters escaped" (
  name: Name,
) with scenarios {
  var typed = ""
  for (piece, mark) in name {
    typed += piece.typed
    if mark is some(at) { typed.push_char(direction_marks.char_list()[at]) }
  }

  shown = name.map(((piece, _)) => piece.shown).join("")
  with_tool(() => {
    write_file(typed, "1 across 1 1 (2) ים")
    report = run_command("{each("check", "grid")} '{typed}'").stdout
    expect report.lines().first() == "{shown} is sound: 1 answer checked"
  })
}

test "a message on standard error still shows a name's direction marks" with scenarios {
  with_tool(() => {
    write_file("\u{200f}p", "")
    expect run_command("{each("check", "grid")} \u{200f}p \u{200f}lost") == CommandResult {
      exit_code: 2,
      stderr: lines([
        `squares: \xe2\x80\x8fp: the puzzle has no answers`,
        `squares: \u{200f}lost: no such file or folder`,
      ]),
    }
  })
}
