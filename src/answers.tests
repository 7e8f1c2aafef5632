fn respelled(answer: Answer) -> List<(List<Char>, List<Char>)> {
  answer.respellings.map(each_one => (each_one.written, each_one.used))
}

test "a phrase's lengths are in reading order" {
  answer = convert("תֵּל אָבִיב־יָפוֹ", House {})
  expect answer.squares == "תלאביביפו".char_list() and answer.lengths == [2, 4, 3]
  expect convert("תֵּל אָבִיב־יָפוֹ", House { hyphens: :join }).lengths == [2, 7]
}

test "a compound has a length for each word, unless the house joins at hyphens" {
  text = "בית{each('\u{5be}', '-', '\u{2013}')}ספר"
  expect convert(text, House { hyphens: :split }).lengths == [3, 3]
  expect convert(text, House { hyphens: :join }).lengths == [6]
}

test "a house spelling is used and listed, with or without points" {
  answer = convert(each("שלחן ערוך", "שֻׁלְחָן עָרוּךְ"), house.parse("spelling שלחן = שולחן"))
  expect answer.squares == "שולחנערוכ".char_list() and answer.lengths == [5, 4]
  expect respelled(answer) == [("שלחנ".char_list(), "שולחנ".char_list())]
}

test "only a whole word is respelled, and only if that changes its squares" {
  rules = house.parse("spelling שלחן = שולחן\nspelling ים = יָם")
  answer = convert("השלחן ים", rules)
  expect answer.squares == "השלחנימ".char_list() and answer.respellings.is_empty()
}

test "spellings that lead to each other are applied once" {
  answer = convert("אמא אימא", house.parse("spelling אמא = אימא\nspelling אימא = אמא"))
  expect answer.lengths == [4, 3] and answer.respellings.size == 2
}

// One word is made longer and one shorter. The last two spell the first if they're run together.
table Sample | written: Str | used: Str {
  longer     | "כלבו"       | "כולבו"
  shorter    | "אימא"       | "אמא"
  first_half | "כל"         | "כל"
  last_half  | "בו"         | "בו"
}

table Link      | typed: Str    | can_join: Bool {
  maqaf         | "\u{5be}"     | true
  two_hyphens   | "--"          | true
  marked_hyphen | ".-\u{200f}." | true
  space         | " "           | false
  space_before  | " -"          | false
  space_after   | "- "          | false
  ellipsis      | "-...-"       | false
}

test "each part has its own spelling, and joining only adds up their lengths" (
  first: Sample,
  rest: List<(Link, Sample)>,
  hyphens: words.Hyphens,
) {
  var typed: Text = first.written, lengths: List<Int> = [first.used.char_count()]
  for (link, sample) in rest {
    typed += "{link.typed}{sample.written}"
    if hyphens == :split or not link.can_join { lengths.push(0) }
    lengths[lengths.size - 1] += sample.used.char_count()
  }

  rules = house.parse("hyphens {hyphens.name}\nspelling כלבו = כולבו\nspelling אימא = אמא")
  answer = convert(typed, rules)
  samples = [first] + rest.map(((_, sample)) => sample)
  expect answer.squares == samples.flat_map(sample => sample.used.char_list())
  expect answer.lengths == lengths
  expect respelled(answer) == samples
    .filter(sample => sample.used != sample.written)
    .map(sample => (sample.written.char_list(), sample.used.char_list()))
}
