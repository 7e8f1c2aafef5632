fn read(file: Str) -> List<Entry> { parse(file, House {}) }

test "a line gives the clue, its place, its hint and its answer" {
  expect read("# January\n\n12 down 3 7 (2, 4) תל אביב \n") == [
    Entry {
      clue: Clue { number: 12, direction: :down },
      start: Square { row: 3, column: 7 },
      hint: [2, 4],
      typed: "תל אביב",
      is_as_written: false,
      answer: answers.convert("תל אביב", House {}),
    },
  ]
}

test "a line may be all in Hebrew, with an editor's direction marks" {
  expect read("\u{feff}\u{200f}1 מאוזן 1\u{a0}1 (2,\u{200f}4) תל אביב\r\n1 מאונך 1 1 (2) תא")
    == read("1 across 1 1 (2,4) תל אביב\n1 down 1 1 (2) תא")
}

test "an answer's invisible marks are kept for the old helper" {
  expect read("1 across 1 1 (2) ים\u{200f}")[0].typed == "ים\u{200f}"
}

test "an answer that's marked as written keeps its spelling, but follows the rule for hyphens" {
  rules = house.parse("hyphens join\nspelling דבר = דיבר")
  entries =
    parse("1 across 1 1 {each("as-written", "ככתוב")} (3,4) דבר אי־שם\n2 down 1 1 (4) דבר", rules)
  expect entries.map(entry => entry.answer.lengths) == [[3, 4], [4]]
}

test "a line in the wrong format is refused" {
  line = each("1 across 1 1 ים", "1 across 1 (2) ים", "1 across 1 1 (2 ים", "1 across 1 1 1 (2) ים")
  expect read(line) fails :bad_line(1, :bad_format)
}

test "each number has to be in range" {
  bad = each("0", "-1", "x", "1000000001", "99999999999999999999")
  line = each("N down 1 1 (2) ים", "1 down N 1 (2) ים", "1 down 1 N (2) ים")
  expect read(line.replace("N", bad)) fails :bad_line(1, :bad_number)
}

test "a length that's all digits has to be in range" {
  bad = each("0", "1000000001", "99999999999999999999")
  expect read("1 down 1 1 (2,{bad}) ים") fails :bad_line(1, :bad_number)
}

test "a hint has to be numbers with a comma or a hyphen between each two" {
  expect read("1 down 1 1 {each("()", "(2,-1)", "(2,x)")} ים") fails :bad_line(1, :bad_hint)
}

expect read("1 up 1 1 (2) ים") fails :bad_line(1, :bad_direction)
expect read("\n1 down 1 1 (2) sea") fails :bad_line(2, :bad_answer(:unknown_character('s')))
expect read("1 down 1 1 (2)") fails :bad_line(1, :bad_answer(:no_letters))
expect read("1 down 1 1 (2) ים\n1 down 5 5 (2) אם") fails :bad_line(2, :repeated_clue)
expect read("# nothing yet\n") fails :empty

test "a damaged puzzle is read or refused, and never panics" (position: u16, new_char: Char?) {
  var chars = "# a\n1 across 1 1 as-written (2,4) תֵּל אביב\n2 מאונך 1 2 (2) לב\n".char_list()
  at = Int(position) % chars.size
  if new_char is some(c) { chars[at] = c } else { chars.truncate(at) }
  entries = read(chars.map(c => "{c}").join("")) catch _ { return }
  expect 1 <= entries.size <= 2
}

fn complaint(file: Str) -> Text {
  _ = read(file) catch e { return "{e}" }
  "none"
}

test complaint {
  ""                                     => "the puzzle has no answers"
  "1 down 1 1 as-typed (2) ים"           => "line 1: expected CLUE DIRECTION ROW COLUMN (HINT) ANSWER"
  "1 down 1 1 (0) ים"                    => "line 1: a clue number, row, column or length has to be from 1 to 1,000,000,000"
  "1 down 1 1 (2) ים?2"                  => "line 1: U+0032 (2) isn't a Hebrew letter, a point or a known mark"
  "1 down 1 1 (2) ים\n1 down 5 5 (2) אם" => "line 2: an earlier line has the same clue number and direction"
}

// Returns the lengths that are read from a hint, or the complaint about it.
fn reading_of(hint: Str) -> Text {
  entries = read("1 across 1 1 ({hint}) ים") catch e { return "{e}" }
  "{entries[0].hint}"
}

const about_form = "line 1: a hint has to be numbers with commas or hyphens between them"
const about_range = "line 1: a clue number, row, column or length has to be from 1 to 1,000,000,000"

// What she may type where a length belongs. Its value is 0 unless it's a number in range.
table Length | typed: Str             | is_number: Bool | value: Int {
  plain      | "3"                    | true            | 3
  spaced     | " 12\u{a0}"            | true            | 12
  marked     | "\u{200f}04"           | true            | 4
  largest    | "1000000000"           | true            | 1_000_000_000
  zero       | "0"                    | true            | 0
  too_large  | "1000000001"           | true            | 0
  overflows  | "99999999999999999999" | true            | 0
  missing    | ""                     | false           | 0
  blank      | " "                    | false           | 0
  two        | "3 3"                  | false           | 0
  signed     | "+3"                   | false           | 0
  arabic     | "\u{663}"              | false           | 0
}

table Separator | typed: Str {
  comma         | ","
  hyphen        | "-"
  maqaf         | "\u{5be}"
  dash          | "\u{2014}"
}

type MoreLengths = List<(Separator, Length)> where it.size <= 3

test "a hint gives its lengths whatever separates them, or is refused for a trouble that it has" (
  first: Length,
  rest: MoreLengths,
) {
  hint = first.typed + rest.map(((between, length)) => between.typed + length.typed).join("")
  lengths = [first] + rest.map(((_, length)) => length)
  var expected = List<Text>()
  if lengths.any(length => not length.is_number) { expected.push(about_form) }
  if lengths.any(length => length.is_number and length.value == 0) { expected.push(about_range) }
  if expected.is_empty() { expected.push("{lengths.map(length => length.value)}") }
  expect expected.has(reading_of(hint))
}

test "just a comma, or what's a hyphen in an answer, separates the lengths of a hint" {
  for code in u32(0)..=0x10ffff {
    c = Char.of(code) else continue
    lengths = parse_hint("2{c}4") catch _ { [] }
    expect (lengths == [2, 4]) == (c == ',' or letters.role(c) is :hyphen)
  }
}
