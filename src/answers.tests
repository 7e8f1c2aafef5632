fn respelled(answer: Answer) -> List<(List<Char>, List<Char>)> {
  answer.respellings.map(each_one => (each_one.written, each_one.used))
}

test "a phrase's lengths are in reading order" {
  answer = convert("תֵּל אָבִיב־יָפוֹ", House {})
  expect answer.squares == "תלאביביפו".char_list() and answer.lengths == [2, 4, 3]
  expect convert("תֵּל אָבִיב־יָפוֹ", House { hyphens: :join }).lengths == [2, 7]
}

test "a house spelling is used and listed, with or without points" {
  answer = convert(each("שלחן ערוך", "שֻׁלְחָן עָרוּךְ"), house.parse("spelling שלחן = שולחן"))
  expect answer.squares == "שולחנערוכ".char_list() and answer.lengths == [5, 4]
  expect respelled(answer) == [("שלחנ".char_list(), "שולחנ".char_list())]
}

test "only a whole word is respelled, and only if that changes its squares" {
  rules = house.parse("spelling שלחן = שולחן\nspelling ים = יָם")
  answer = convert("השלחן ים", rules)
  expect answer.squares == "השלחנימ".char_list() and answer.respellings.is_empty()
}

test "spellings that lead to each other are applied once" {
  answer = convert("אמא אימא", house.parse("spelling אמא = אימא\nspelling אימא = אמא"))
  expect answer.lengths == [4, 3] and answer.respellings.size == 2
}
