// What the house file and the puzzle files have in common.
import unicode
import ./letters

pub data Line { number: Int, text: Str }

// Returns the lines that aren't blank or comments.
pub fn with_content(file: Str) -> List<Line> {
  claim result.map(line => line.text) == split(file).filter(text => not is_skipped(text))

  var found = List<Line>()
  for at, text in split(file) {
    seen = plain(text)
    if not seen.is_empty() and not seen.starts_with("#") {
      found.push(Line { number: at + 1, text })
    }
  }

  found
}

// A line ends wherever an editor may show a break, or a comment could hide the lines after it.
pub fn split(file: Str) -> List<Str> {
  file.lines().flat_map(line => unicode.split_where(line, c => is_line_break(c)))
}

// Unicode's line breaks. Word processors use U+000B and U+2028 for a break inside a paragraph.
pub fn is_line_break(c: Char) -> Bool { c is '\n'..='\r' | '\u{85}' | '\u{2028}' | '\u{2029}' }

// Returns the text as the columnist sees it: trimmed, with one kind of space, and without the
// invisible marks that her editor may have added.
pub fn plain(text: Str) -> Text {
  claim result == as_seen(text)

  var seen = ""
  for c in text.chars {
    invariant seen.bytes + untrimmed(_rest) == untrimmed(text)

    if c.is_space() { seen.push(' ') } else if not letters.is_invisible(c) { seen.push_char(c) }
  }

  seen.trim()
}

pub spec fn is_skipped(line: [u8]) -> Bool { as_seen(line).size == 0 or as_seen(line)[0] == '#' }

pub spec fn as_seen(text: [u8]) -> [u8] { untrimmed(text).trim() }

spec fn untrimmed(text: [u8]) -> [u8] { utf8_chars(text).flat_map(code => seen_bytes(code)) }

spec fn seen_bytes(code: Int) -> [u8] {
  number = u32.of(code) else return []
  c = Char.of(number) else return []
  if c.is_space() { " " } else if letters.is_invisible(c) { [] } else { utf8_of(code) }
}
