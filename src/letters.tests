import unicode

fn letters_in(text: Str) -> List<Letter> {
  text.char_list().flat_map(c => match role(c) {
    :letter(only) => [only]
    :ligature(first, second) => [first, second]
    :mark | :hyphen | :gap | :unknown => []
  })
}

fn chars_between(first: u32, last: u32) -> List<Char> {
  var chars = List<Char>()
  for code in first..=last {
    chars.push(Char.of(code) else panic("the range has no surrogates"))
  }

  chars
}

fn hebrew_blocks() -> List<Char> { chars_between(0x590, 0x5ff) + chars_between(0xfb1d, 0xfb4f) }

expect letters_in("ךםןףץ") == letters_in("כמנפצ")
expect letters_in("\u{5f0}\u{5f1}\u{5f2}") == letters_in("וווייי")
expect hebrew_blocks().count(c => is_ordinary(c)) == 22

test "the points are just the Hebrew characters that Unicode calls marks" {
  for c in hebrew_blocks() { expect is_point(c) == (unicode.category(c).label == "Mn") }
}

test "a character for a pointed or wide letter fills the squares that Unicode splits it into" {
  for c in hebrew_blocks() { expect letters_in("{c}") == letters_in(unicode.nfkd("{c}")) }
}

test "a character that the rules don't cover is unknown" {
  expect role(each('a', '7', '(', '/', '\u{5c6}', '\u{fb29}', '\u{627}', '\u{1b}')) == :unknown
}

test "Hebrew punctuation isn't mistaken for the points around it" {
  expect role('\u{5be}') == :hyphen
  expect role(each('\u{5c0}', '\u{5c3}')) == :gap
}

expect name('ם') == "ם" and name('a') == "U+0061 (a)" and name('\u{5b8}') == "U+05B8"
