fn word(text: Str) -> Word {
  parse_word(text) catch _ { panic("the test's word is valid") }
}

expect parse("") == House {}

test "a house file sets hyphens and spellings" {
  house = parse("\u{feff}# hers\r\n\r\n\u{200f}hyphens\tjoin\r\nspelling שֻׁלְחָן = שולחן\r\n")
  expect house == House { hyphens: :join, spellings: Map.of_pairs([(word("שלחנ"), word("שולחנ"))]) }
}

test "a rule may be repeated, but not contradicted" {
  expect parse("spelling אמא = אימא\nspelling אִמָּא = אימא").spellings.size == 1
  expect parse("spelling דבר = דיבר\nspelling דבר = דובר") fails Error {
    line: 2,
    problem: :contradiction,
  }

  expect parse("hyphens join\n\nhyphens split") fails Error { line: 3, problem: :contradiction }
}

test "a line that isn't a rule is refused" {
  expect parse(each("hyphens", "hyphens maybe", "spelling אמא", "אמא = אימא")) fails Error {
    line: 1,
    problem: :unknown_rule,
  }

  expect parse(each("spelling תא = תל אביב", "spelling אי־שם = אישם")) fails Error {
    line: 1,
    problem: :not_one_word,
  }

  expect parse("spelling אמא =") fails Error { line: 1, problem: :bad_text(:no_letters) }
}
