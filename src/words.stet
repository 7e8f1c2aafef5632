// Reads the text of an answer as words, each of which is a list of squares.
import ./letters { Letter }

pub type Word = List<Letter>

// Whether a hyphenated phrase is two words or one.
pub type Hyphens = split | join

pub type TextError = unknown_character(Char) | no_letters

pub TextError is Shown {
  fn text(self) -> Text {
    match self {
      :unknown_character(c) => "{letters.name(c)} isn't a Hebrew letter, a point or a known mark"
      :no_letters => "there are no Hebrew letters"
    }
  }
}

// Returns the words in reading order.
pub fn read(text: Str, hyphens: Hyphens) -> List<Word> {
  claim succeeds == is_readable(text.char_list())
  claim if succeeds { result == words_in(text.char_list(), hyphens) }

  // No letter is lost, made up or moved, and no word has a length of 0.
  claim if succeeds { in_a_row(result) == letters_in(text.char_list()) }
  claim if succeeds {
    every word in result { word.size > 0 }
  }

  chars = text.char_list()
  if chars.first_where(c => letters.role(c) is :unknown) is some(stranger) {
    fail TextError.unknown_character(stranger)
  }

  var words = List<Word>(), word = Word(), follows_period = false
  for at, c in chars {
    invariant (words, word) == progress(chars[..at], hyphens)
    invariant in_a_row(words) + word == letters_in(chars[..at])
    invariant follows_period == ends_in_period(chars[..at])

    role = letters.role(c)
    match role {
      :letter(only) => word.push(only)
      :ligature(first, second) => word.extend([first, second])
      :hyphen if hyphens == :join => {}
      :period if not follows_period => {}  // One marks an abbreviation, and more are an ellipsis.
      :gap | :hyphen | :period => if not word.is_empty() { words.push(replace(edit word, [])) }
      :mark | :unknown => {}
    }

    if role is not :mark { follows_period = role is :period }
  }

  if not word.is_empty() { words.push(word) }
  if words.is_empty() { fail TextError.no_letters }
  words
}

pub spec fn in_a_row(words: [[Letter]]) -> [Letter] { words.flat_map(word => word) }

pub spec fn letters_in(chars: [Char]) -> [Letter] { chars.flat_map(c => letters_of(c)) }

spec fn letters_of(c: Char) -> [Letter] {
  match letters.role(c) {
    :letter(only) => [only]
    :ligature(first, second) => [first, second]
    :mark | :hyphen | :period | :gap | :unknown => []
  }
}

pub spec fn is_readable(chars: [Char]) -> Bool {
  letters_in(chars).size > 0 and every c in chars { letters.role(c) is not :unknown }
}

spec fn ends_word(before: [Char], c: Char, hyphens: Hyphens) -> Bool {
  letters.role(c) is :gap
    or (letters.role(c) is :hyphen and hyphens == :split)
    or (c == '.' and ends_in_period(before))
}

// Marks are passed over, so that a stray point or direction mark can't break up an ellipsis.
spec fn ends_in_period(chars: [Char]) -> Bool {
  c = chars.last() else return false
  if letters.role(c) is :mark { ends_in_period(chars[..chars.size - 1]) } else { c == '.' }
}

// The words that have ended, and the one that's still being read.
spec fn progress(chars: [Char], hyphens: Hyphens) -> ([[Letter]], [Letter]) {
  c = chars.last() else return ([], [])
  before = chars[..chars.size - 1]
  (ended, open) = progress(before, hyphens)
  if ends_word(before, c, hyphens) and open.size > 0 {
    (ended + [open], [])
  } else {
    (ended, open + letters_of(c))
  }
}

pub spec fn words_in(chars: [Char], hyphens: Hyphens) -> [[Letter]] {
  (ended, open) = progress(chars, hyphens)
  if open.size > 0 { ended + [open] } else { ended }
}

pub spec fn unpointed(chars: [Char]) -> [Char] { chars.filter(c => not letters.is_point(c)) }

// Points change neither the words nor whether the text is accepted, wherever they're put.
pub proof fn points_are_ignored(chars: [Char], hyphens: Hyphens) {
  claim words_in(chars, hyphens) == words_in(unpointed(chars), hyphens)
  claim is_readable(chars) == is_readable(unpointed(chars))

  progress_ignores_points(chars, hyphens)
}

proof fn progress_ignores_points(chars: [Char], hyphens: Hyphens) {
  claim progress(chars, hyphens) == progress(unpointed(chars), hyphens)
  claim ends_in_period(chars) == ends_in_period(unpointed(chars))
}

pub spec fn without_final_forms(chars: [Char]) -> [Char] { chars.map(c => ordinary_form(c)) }

pub spec fn ordinary_form(c: Char) -> Char {
  match c {
    'ך' => 'כ'
    'ם' => 'מ'
    'ן' => 'נ'
    'ף' => 'פ'
    'ץ' => 'צ'
    else => c
  }
}

pub proof fn final_forms_are_ignored(chars: [Char], hyphens: Hyphens) {
  claim words_in(chars, hyphens) == words_in(without_final_forms(chars), hyphens)

  progress_ignores_final_forms(chars, hyphens)
}

proof fn progress_ignores_final_forms(chars: [Char], hyphens: Hyphens) {
  claim progress(chars, hyphens) == progress(without_final_forms(chars), hyphens)
  claim ends_in_period(chars) == ends_in_period(without_final_forms(chars))
}

pub spec fn bare(chars: [Char]) -> [Char] { without_final_forms(unpointed(chars)) }

pub proof fn bare_text_has_the_same_words(chars: [Char], hyphens: Hyphens) {
  claim words_in(chars, hyphens) == words_in(bare(chars), hyphens)
  claim letters_in(chars) == letters_in(bare(chars))

  points_are_ignored(chars, hyphens)
  final_forms_are_ignored(unpointed(chars), hyphens)
}

// A typed letter fills the square after those of the text before it.
pub proof fn letter_keeps_its_place(chars: [Char], at: Size) {
  require at < chars.size and chars[at] is 'א'..='ת'
  claim letters_in(chars[..at]).size < letters_in(chars).size
    and letters_in(chars)[letters_in(chars[..at]).size] == ordinary_form(chars[at])
}
