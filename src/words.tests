fn spelled(text: Str, hyphens: Hyphens = :split) -> Text {
  read(text, hyphens).map(word => word.map(letter => "{letter}").join("")).join(" ")
}

expect spelled("שָׁלוֹם") == "שלומ"
expect spelled("בְּרֵאשִׁ֖ית בָּרָ֣א׃") == "בראשית ברא"
expect spelled("יְרוּשָׁלַ\u{34f}\u{05b4}ם") == "ירושלמ"
expect spelled("  אם   כך ") == "אמ ככ"
expect spelled("אחת,שתיים!") == "אחת שתיימ"
expect spelled("\u{200f}תל\u{a0}אביב\u{200e}") == "תל אביב"
expect spelled("\u{5f0}ילון") == "ווילונ"

test "an abbreviation is one word, whichever mark it has" {
  expect spelled("צה{each('\u{5f4}', '"', '\u{201d}', '.')}ל") == "צהל"
  expect spelled("ג{each('\u{5f3}', '\'', '\u{2019}')}ירפה") == "גירפה"
  expect spelled("א.ב. יהושע") == "אב יהושע"
}

test "a hyphen ends a word unless the house joins at hyphens" {
  text = "בית{each('\u{5be}', '-', '\u{2013}')}ספר"
  expect spelled(text, :split) == "בית ספר"
  expect spelled(text, :join) == "ביתספר"
}

expect spelled("בית - ספר", :join) == "בית ספר"
expect spelled("ערוץ 2") fails :unknown_character('2')
expect spelled("ש(ו)לחן") fails :unknown_character('(')

test "text with no letters is refused" {
  expect spelled(each("", " ", "\u{5b8}", "-.")) fails :no_letters
}
