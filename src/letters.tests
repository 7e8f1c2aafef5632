import unicode

fn letters_in(text: Str) -> List<Letter> {
  text.char_list().flat_map(c => match role(c) {
    :letter(only) => [only]
    :ligature(first, second) => [first, second]
    :mark | :hyphen | :period | :gap | :unknown => []
  })
}

fn chars_between(first: u32, last: u32) -> List<Char> {
  var chars = List<Char>()
  for code in first..=last {
    chars.push(Char.of(code) else panic("the range has no surrogates"))
  }

  chars
}

fn hebrew_blocks() -> List<Char> { chars_between(0x590, 0x5ff) + chars_between(0xfb1d, 0xfb4f) }

expect letters_in("ךםןףץ") == letters_in("כמנפצ")
expect letters_in("\u{5f0}\u{5f1}\u{5f2}") == letters_in("וווייי")
expect hebrew_blocks().count(c => is_ordinary(c)) == 22

test "the points are just the Hebrew characters that Unicode calls marks" {
  for c in hebrew_blocks() { expect is_point(c) == (unicode.category(c).label == "Mn") }
}

test "a character for a pointed or wide letter fills the squares that Unicode splits it into" {
  for c in hebrew_blocks() { expect letters_in("{c}") == letters_in(unicode.nfkd("{c}")) }
}

// The README's rules for the characters that fill no square. These lists are written apart from the
// code's tables, and use Unicode's own properties where it has them.
const abbreviation_marks = "׳\u{05f4}'\"`´‘’‚‛“”„\u{201f}′\u{2033}"
const hyphens = "־-‐‑‒–—―"
const word_breaks = ",;:!?…׀׃"
const grapheme_joiner = "\u{34f}"

// The soft hyphen, the zero-width space, the word joiner and the byte order mark.
const other_invisibles = "\u{ad}\u{200b}\u{2060}\u{feff}"

fn with_property(name: Str) -> List<Char> {
  bounds = unicode.property_ranges(name) else panic("Unicode has the property")
  bounds.chunks(2).list().flat_map(range => chars_between(u32(range[0]), u32(range[1])))
}

fn hebrew(category: Str) -> List<Char> {
  with_property("Hebrew").filter(c => unicode.category(c).label == category)
}

fn points() -> List<Char> { hebrew("Mn") + grapheme_joiner.char_list() }

fn invisibles() -> List<Char> {
  with_property("Bidi_Control") + with_property("Join_Control") + other_invisibles.char_list()
}

// Tries all of Unicode, so that a character can't be added to a table unnoticed either.
fn chars_where(is_wanted: fn(Char) -> Bool) -> List<Char> {
  var chars = List<Char>()
  for code in u32(0)..=0x10ffff {
    if Char.of(code) is some(c) and is_wanted(c) { chars.push(c) }
  }

  chars
}

test "the points, abbreviation marks and invisible marks are the only ones that are always skipped" {
  expect chars_where(c => is_point(c)) == points().sorted()
  expect chars_where(c => is_invisible(c)) == invisibles().sorted()
  expect chars_where(c => role(c) is :mark)
    == (points() + invisibles() + abbreviation_marks.char_list()).sorted()
}

test "the direction marks are just Unicode's" {
  expect chars_where(c => is_direction_mark(c)) == with_property("Bidi_Control")
}

test "just the listed characters end a word" {
  expect chars_where(c => role(c) is :hyphen) == hyphens.char_list().sorted()
  expect chars_where(c => role(c) is :period) == ['.']
  expect chars_where(c => role(c) is :gap)
    == (with_property("White_Space") + word_breaks.char_list()).sorted()
}

test "every Hebrew letter fills squares, and nothing else does" {
  yod_triangle = '\u{5ef}'  // This is a sign for the divine name, which Unicode calls a letter.
  expect chars_where(c => role(c) is :letter(_) | :ligature(_, _))
    == hebrew("Lo").filter(c => c != yod_triangle)
}

test "a character that the rules don't cover is unknown" {
  expect role(each('a', '7', '(', '/', '\u{5c6}', '\u{fb29}', '\u{627}', '\u{1b}')) == :unknown
}

test "Hebrew punctuation isn't mistaken for the points around it" {
  expect role('\u{5be}') == :hyphen
  expect role(each('\u{5c0}', '\u{5c3}')) == :gap
}

expect name('ם') == "ם" and name('a') == "U+0061 (a)" and name('\u{5b8}') == "U+05B8"
