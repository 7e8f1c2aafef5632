// What the house file and the puzzle files have in common.
import ./letters

pub data Line { number: Int, text: Str }

// Returns the lines that aren't blank or comments.
pub fn with_content(file: Str) -> List<Line> {
  var found = List<Line>()
  for at, text in file.lines() {
    seen = plain(text)
    if not seen.is_empty() and not seen.starts_with("#") {
      found.push(Line { number: at + 1, text })
    }
  }

  found
}

// Returns the text as the columnist sees it: trimmed, with one kind of space, and without the
// invisible marks that her editor may have added.
pub fn plain(text: Str) -> Text {
  var seen = ""
  for c in text.chars {
    if c.is_space() { seen.push(' ') } else if not letters.is_invisible(c) { seen.push_char(c) }
  }

  seen.trim()
}
