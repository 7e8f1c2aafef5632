import unicode

// Shows a hyphen between the words of a compound, and a space between compounds.
fn spelled(text: Str) -> Text {
  read(text)
    .map(compound => compound.map(word => word.map(letter => "{letter}").join("")).join("-"))
    .join(" ")
}

expect spelled("שָׁלוֹם") == "שלומ"
expect spelled("בְּרֵאשִׁ֖ית בָּרָ֣א׃") == "בראשית ברא"
expect spelled("יְרוּשָׁלַ\u{34f}\u{05b4}ם") == "ירושלמ"
expect spelled("  אם   כך ") == "אמ ככ"
expect spelled("אחת,שתיים!") == "אחת שתיימ"
expect spelled("\u{200f}תל\u{a0}אביב\u{200e}") == "תל אביב"
expect spelled("\u{5f0}ילון") == "ווילונ"

test "an abbreviation is one word, whichever mark it has" {
  expect spelled("צה{each('\u{5f4}', '"', '\u{201d}', '.')}ל") == "צהל"
  expect spelled("ג{each('\u{5f3}', '\'', '\u{2019}')}ירפה") == "גירפה"
  expect spelled("א.ב. יהושע") == "אב יהושע"
}

test "periods in a row end a word, even with marks between them" {
  expect spelled("אם{each("..", "...", "....", ".\u{200f}.", ".\u{5b8}.")}אז") == "אמ אז"
  expect spelled("...א.ב...ג.ד...") == "אב גד"
}

// What may stand beside a period.
table Beside | typed: Str | count: Int {
  letter     | "מ"        | 1
  pointed    | "\u{fb4b}" | 1
  ligature   | "\u{5f0}"  | 2
  point      | "\u{5b8}"  | 0
  geresh     | "\u{5f3}"  | 0
  invisible  | "\u{200f}" | 0
}

type Side = List<Beside> where it.size <= 3

// Where the count stops, before the period and after it. No period here ends a word by itself.
table Stop | before: Str | after: Str {
  edge     | ""          | ""
  period   | "אב."       | ".ג"
  ellipsis | "אב..."     | "...גד"
  hyphen   | "אב-"       | "-גד"
  space    | "אב "       | " גד"
}

test "a single period is a space between one letter and two or more, and is otherwise nothing" (
  before: Side,
  after: Side,
) {
  (first, last) = (each(Stop.all), each(Stop.all))
  head = "{first.before}{before.map(beside => beside.typed).join("")}"
  tail = "{after.map(beside => beside.typed).join("")}{last.after}"
  counts = (before.sum(beside => beside.count), after.sum(beside => beside.count))
  is_single = not (counts.0 == 0 and first is :period) and not (counts.1 == 0 and last is :period)
  meant = if not is_single or (counts.0 == 1 and counts.1 >= 2) { " " } else { "" }
  if counts == (0, 0) and (first, last) == (:edge, :edge) {
    expect spelled("{head}.{tail}") fails :no_letters
  } else {
    expect spelled("{head}.{tail}") == spelled("{head}{meant}{tail}")
  }
}

test "a hyphen ends a word, but not a compound" {
  expect spelled("בית{each('\u{5be}', '-', '\u{2013}')}ספר") == "בית-ספר"
}

expect spelled("בית - ספר") == "בית ספר"
expect spelled("-בית--ספר-") == "בית-ספר"
expect spelled("ערוץ 2") fails :unknown_character('2')
expect spelled("ש(ו)לחן") fails :unknown_character('(')

test "text with no letters is refused" {
  expect spelled(each("", " ", "\u{5b8}", "-.")) fails :no_letters
}

// What she types, and what a word processor may turn it into without her noticing.
table Piece    | keyed: Str | typeset: Str {
  letter       | "מ"        | "מ"
  abbreviation | "א.ב"      | "א.ב"
  period       | "."        | "."
  point        | "\u{5b8}"  | "\u{5b8}"
  ellipsis     | "..."      | "…"
  apostrophe   | "'"        | "’"
  quote        | "\""       | "”"
  hyphen       | "-"        | "־"
  dash         | "--"       | "—"
  space        | " "        | "\u{a0}"
}

test "an answer has the same words, whether or not a word processor has typeset it" (
  pieces: List<Piece>,
) {
  keyed = pieces.map(piece => piece.keyed).join("")
  typeset = pieces.map(piece => piece.typeset).join("")
  expect spelled("א{keyed}ם") == spelled("א{typeset}ם")
}

test "a character is read like those that Unicode says it stands for, if both are accepted" {
  for code in u32(0)..=0x10ffff {
    c = Char.of(code) else continue
    if letters.role(c) is :unknown { continue }
    parts = unicode.nfkd("{c}")
    if parts.char_list().any(part => letters.role(part) is :unknown) { continue }
    expect spelled("א{c}ם") == spelled("א{parts}ם")
  }
}
