import unicode

fn spelled(text: Str, hyphens: Hyphens = :split) -> Text {
  read(text, hyphens).map(word => word.map(letter => "{letter}").join("")).join(" ")
}

expect spelled("שָׁלוֹם") == "שלומ"
expect spelled("בְּרֵאשִׁ֖ית בָּרָ֣א׃") == "בראשית ברא"
expect spelled("יְרוּשָׁלַ\u{34f}\u{05b4}ם") == "ירושלמ"
expect spelled("  אם   כך ") == "אמ ככ"
expect spelled("אחת,שתיים!") == "אחת שתיימ"
expect spelled("\u{200f}תל\u{a0}אביב\u{200e}") == "תל אביב"
expect spelled("\u{5f0}ילון") == "ווילונ"

test "an abbreviation is one word, whichever mark it has" {
  expect spelled("צה{each('\u{5f4}', '"', '\u{201d}', '.')}ל") == "צהל"
  expect spelled("ג{each('\u{5f3}', '\'', '\u{2019}')}ירפה") == "גירפה"
  expect spelled("א.ב. יהושע") == "אב יהושע"
}

test "periods in a row end a word, even with marks between them" {
  expect spelled("אם{each("..", "...", "....", ".\u{200f}.", ".\u{5b8}.")}אז") == "אמ אז"
  expect spelled("...א.ב...ג.ד...") == "אב גד"
}

test "a hyphen ends a word unless the house joins at hyphens" {
  text = "בית{each('\u{5be}', '-', '\u{2013}')}ספר"
  expect spelled(text, :split) == "בית ספר"
  expect spelled(text, :join) == "ביתספר"
}

expect spelled("בית - ספר", :join) == "בית ספר"
expect spelled("ערוץ 2") fails :unknown_character('2')
expect spelled("ש(ו)לחן") fails :unknown_character('(')

test "text with no letters is refused" {
  expect spelled(each("", " ", "\u{5b8}", "-.")) fails :no_letters
}

// What she types, and what a word processor may turn it into without her noticing.
table Piece    | keyed: Str | typeset: Str {
  letter       | "מ"        | "מ"
  abbreviation | "א.ב"      | "א.ב"
  period       | "."        | "."
  point        | "\u{5b8}"  | "\u{5b8}"
  ellipsis     | "..."      | "…"
  apostrophe   | "'"        | "’"
  quote        | "\""       | "”"
  hyphen       | "-"        | "־"
  dash         | "--"       | "—"
  space        | " "        | "\u{a0}"
}

test "an answer has the same words, whether or not a word processor has typeset it" (
  pieces: List<Piece>,
  hyphens: Hyphens,
) {
  keyed = pieces.map(piece => piece.keyed).join("")
  typeset = pieces.map(piece => piece.typeset).join("")
  expect spelled("א{keyed}ם", hyphens) == spelled("א{typeset}ם", hyphens)
}

test "a character is read like those that Unicode says it stands for, if both are accepted" {
  hyphens = each(Hyphens.all)
  for code in u32(0)..=0x10ffff {
    c = Char.of(code) else continue
    if letters.role(c) is :unknown { continue }
    parts = unicode.nfkd("{c}")
    if parts.char_list().any(part => letters.role(part) is :unknown) { continue }
    expect spelled("א{c}ם", hyphens) == spelled("א{parts}ם", hyphens)
  }
}
