fn read(file: Str) -> List<Entry> { parse(file, House {}) }

test "a line gives the clue, its place, its hint and its answer" {
  expect read("# January\n\n12 down 3 7 (2, 4) תל אביב \n") == [
    Entry {
      clue: Clue { number: 12, direction: :down },
      row: 3,
      column: 7,
      hint: [2, 4],
      typed: "תל אביב",
      is_as_written: false,
      answer: answers.convert("תל אביב", House {}),
    },
  ]
}

test "a line may be all in Hebrew, with an editor's direction marks" {
  expect read("\u{feff}\u{200f}1 מאוזן 1\u{a0}1 (2,\u{200f}4) תל אביב\r\n1 מאונך 1 1 (2) תא")
    == read("1 across 1 1 (2,4) תל אביב\n1 down 1 1 (2) תא")
}

test "an answer's invisible marks are kept for the old helper" {
  expect read("1 across 1 1 (2) ים\u{200f}")[0].typed == "ים\u{200f}"
}

test "an answer that's marked as written keeps its spelling, but follows the rule for hyphens" {
  rules = house.parse("hyphens join\nspelling דבר = דיבר")
  entries =
    parse("1 across 1 1 {each("as-written", "ככתוב")} (3,4) דבר אי־שם\n2 down 1 1 (4) דבר", rules)
  expect entries.map(entry => entry.answer.lengths) == [[3, 4], [4]]
}

test "a line of the wrong shape is refused" {
  line = each("1 across 1 1 ים", "1 across 1 (2) ים", "1 across 1 1 (2 ים", "1 across 1 1 1 (2) ים")
  expect read(line) fails :bad_line(1, :bad_shape)
}

test "each number has to be in range" {
  bad = each("0", "-1", "x", "1000000001", "99999999999999999999")
  line = each("N down 1 1 (2) ים", "1 down N 1 (2) ים", "1 down 1 N (2) ים", "1 down 1 1 (2,N) ים")
  expect read(line.replace("N", bad)) fails :bad_line(1, :bad_number)
}

expect read("1 across 1 1 () ים") fails :bad_line(1, :bad_number)
expect read("1 up 1 1 (2) ים") fails :bad_line(1, :bad_direction)
expect read("\n1 down 1 1 (2) sea") fails :bad_line(2, :bad_answer(:unknown_character('s')))
expect read("1 down 1 1 (2)") fails :bad_line(1, :bad_answer(:no_letters))
expect read("1 down 1 1 (2) ים\n1 down 5 5 (2) אם") fails :bad_line(2, :repeated_clue)
expect read("# nothing yet\n") fails :empty

test "a damaged puzzle is read or refused, and never panics" (position: u16, new_char: Char?) {
  var chars = "# a\n1 across 1 1 as-written (2,4) תֵּל אביב\n2 מאונך 1 2 (2) לב\n".char_list()
  at = Int(position) % chars.size
  if new_char is some(c) { chars[at] = c } else { chars.truncate(at) }
  entries = read(chars.map(c => "{c}").join("")) catch _ { return }
  expect 1 <= entries.size <= 2
}

fn complaint(file: Str) -> Text {
  _ = read(file) catch e { return "{e}" }
  "none"
}

test complaint {
  ""                                     => "the puzzle has no answers"
  "1 down 1 1 as-typed (2) ים"           => "line 1: expected CLUE DIRECTION ROW COLUMN (HINT) ANSWER"
  "1 down 1 1 (0) ים"                    => "line 1: a clue number, row, column or length has to be from 1 to 1,000,000,000"
  "1 down 1 1 (2) ים?2"                  => "line 1: U+0032 (2) isn't a Hebrew letter, a point or a known mark"
  "1 down 1 1 (2) ים\n1 down 5 5 (2) אם" => "line 2: an earlier line has the same clue number and direction"
}
