fn word(text: Str) -> Word {
  parse_word(text) catch _ { panic("the test's word is valid") }
}

expect parse("") == House {}

test "a house file sets hyphens and spellings" {
  house = parse("\u{feff}# hers\r\n\r\n\u{200f}hyphens\tjoin\r\nspelling שֻׁלְחָן = שולחן\r\n")
  expect house == House { hyphens: :join, spellings: Map.of_pairs([(word("שלחנ"), word("שולחנ"))]) }
}

test "a rule may be repeated, but not contradicted" {
  expect parse("spelling אמא = אימא\nspelling אִמָּא = אימא").spellings.size == 1
  expect parse("spelling דבר = דיבר\nspelling דבר = דובר") fails Error {
    line: 2,
    problem: :contradiction,
  }

  expect parse("hyphens join\n\nhyphens split") fails Error { line: 3, problem: :contradiction }
}

test "a line that isn't a rule is refused" {
  expect parse(each("hyphens", "hyphens maybe", "spelling אמא", "אמא = אימא")) fails Error {
    line: 1,
    problem: :unknown_rule,
  }

  expect parse(
    each("spelling תא = תל אביב", "spelling אי־שם = אישם", "spelling ש.עגנון = שעגנון")
  ) fails Error { line: 1, problem: :not_one_word }

  expect parse("spelling אמא =") fails Error { line: 1, problem: :bad_text(:no_letters) }
}

// Three words, each with a plain and a decorated way to type it, so that rules often overlap.
table Sample | squares: Str | decorated: Str {
  sea        | "ימ"         | "יָם"
  mother     | "אמא"        | "\u{200f}אִמָּא"
  army       | "צהל"        | "צה\u{5f4}ל"
}

type Draft = hyphens(Hyphens) | spelling(written: Sample, used: Sample) | comment
type Drafts = List<(Draft, Bool)> where it.size <= 6

fn contradict(a: Draft, b: Draft) -> Bool {
  match (a, b) {
    (:hyphens(one), :hyphens(other)) => one != other
    (:spelling(word_a, one), :spelling(word_b, other)) => word_a == word_b and one != other
    else => false
  }
}

fn typed_line(draft: Draft, is_decorated: Bool) -> Text {
  match draft {
    :hyphens(choice) => "hyphens {if is_decorated { " \t" } else { "" }}{choice.name}\n"
    :spelling(written, used) if is_decorated => "spelling  {written.decorated}={used.decorated} \n"
    :spelling(written, used) => "spelling {written.squares} = {used.squares}\n"
    :comment => "# spelling ים = אמא\n"
  }
}

test "a house has just its file's rules, unless two of them contradict" (drafts: Drafts) {
  file = drafts.map(((draft, is_decorated)) => typed_line(draft, is_decorated)).join("")
  var expected = House {}
  for at, (draft, _) in drafts {
    if drafts[..at].any(((earlier, _)) => contradict(earlier, draft)) {
      expect parse(file) fails Error { line: at + 1, problem: :contradiction }
      return
    }

    match draft {
      :hyphens(choice) => expected.hyphens = choice
      :spelling(written, used) => expected.spellings[word(written.squares)] = word(used.squares)
      :comment => {}
    }
  }

  expect parse(file) == expected
}

fn complaint(file: Str) -> Text {
  _ = parse(file) catch e { return "{e}" }
  "none"
}

test complaint {
  "hyphens"               => "line 1: expected `hyphens split`, `hyphens join` or `spelling WORD = WORD`"
  "spelling ים ="         => "line 1: there are no Hebrew letters"
  "\nspelling ים = אם כך" => "line 2: each side of a spelling has to be one word, with no hyphen"
}
