// Reads the text of an answer as words, each of which is a list of squares.
import ./letters { Letter }

pub type Word = List<Letter>

// Words that have only hyphens between them, or a word that stands alone.
pub type Compound = List<Word>

// Whether a hint gives a length for each word of a compound, or one for all of it.
pub type Hyphens = split | join

pub type TextError = unknown_character(Char) | no_letters

pub TextError is Shown {
  fn text(self) -> Text {
    match self {
      :unknown_character(c) => "{letters.name(c)} isn't a Hebrew letter, a point or a known mark"
      :no_letters => "there are no Hebrew letters"
    }
  }
}

// Returns the compounds in reading order. They're the same in every house.
pub fn read(text: Str) -> List<Compound> {
  claim succeeds == is_readable(text.char_list())
  claim if succeeds { result == compounds_in(text.char_list()) }

  // No letter is lost, made up or moved, and no word or compound has a length of 0.
  claim if succeeds { in_a_row(in_a_row(result)) == letters_in(text.char_list()) }
  claim if succeeds { none_is_empty(result) }

  chars = text.char_list()
  if chars.first_where(c => letters.role(c) is :unknown) is some(stranger) {
    fail TextError.unknown_character(stranger)
  }

  var compounds = List<Compound>(), compound = Compound(), word = Word()
  var ending = Ending.no_letters
  for at, c in chars {
    invariant (compounds, compound, word) == progress(chars[..at], chars[at..])
    invariant in_a_row(in_a_row(compounds)) + in_a_row(compound) + word == letters_in(chars[..at])
    invariant ending == ending_of(chars[..at])
    invariant none_is_empty(compounds) and every done in compound { done.size > 0 }

    role = letters.role(c)
    match role {
      :letter(only) => word.push(only)
      :ligature(first, second) => word.extend([first, second])
      :hyphen => move_unless_empty(edit word, edit compound)
      :gap => end_compound(edit word, edit compound, edit compounds)
      :period => if period_ends_word(ending, chars[at + 1..]) {
        end_compound(edit word, edit compound, edit compounds)
      }
      :mark | :unknown => {}
    }

    ending = ending_after(ending, role)
  }

  end_compound(edit word, edit compound, edit compounds)
  if compounds.is_empty() { fail TextError.no_letters }
  compounds
}

// What the text that's been read ends in, marks aside. Letters are counted from the last period,
// hyphen or gap.
type Ending = no_letters | period | one_letter | more_letters

table ending_after(ending: Ending, role: letters.Role) -> Ending {
  _                      | :mark or :unknown             => ending
  _                      | :hyphen or :gap               => :no_letters
  _                      | :period                       => :period
  :no_letters or :period | :letter(_)                    => :one_letter
  _                      | :letter(_) or :ligature(_, _) => :more_letters
}

// Any period that doesn't end a word is taken to mark an abbreviation.
fn period_ends_word(before: Ending, after: [Char]) -> Bool {
  match before {
    :period => true                           // It's in an ellipsis.
    :one_letter => letters_ahead(after) >= 2  // It's between an initial and a name.
    :no_letters | :more_letters => false
  }
}

// Counts up to the next period, hyphen or gap.
fn letters_ahead(chars: [Char]) -> Int {
  claim result == letters_at_start(chars)

  var total = 0
  for at, c in chars {
    invariant total + letters_at_start(chars[at..]) == letters_at_start(chars)

    match letters.role(c) {
      :letter(_) => total += 1
      :ligature(_, _) => total += 2
      :mark | :unknown => {}
      :period | :hyphen | :gap => return total
    }
  }

  total
}

fn end_compound(edit word: Word, edit compound: Compound, edit compounds: List<Compound>) {
  move_unless_empty(edit word, edit compound)
  move_unless_empty(edit compound, edit compounds)
}

fn move_unless_empty<T>(edit open: List<T>, edit ended: List<List<T>>) {
  if not open.is_empty() { ended.push(replace(edit open, [])) }
}

pub spec fn in_a_row<T: Exact>(lists: [[T]]) -> [T] { lists.flat_map(list => list) }

pub spec fn letters_in(chars: [Char]) -> [Letter] { chars.flat_map(c => letters_of(c)) }

spec fn letters_of(c: Char) -> [Letter] {
  match letters.role(c) {
    :letter(only) => [only]
    :ligature(first, second) => [first, second]
    :mark | :hyphen | :period | :gap | :unknown => []
  }
}

spec fn none_is_empty(compounds: [[[Letter]]]) -> Bool {
  every compound in compounds {
    compound.size > 0 and every word in compound { word.size > 0 }
  }
}

pub spec fn is_readable(chars: [Char]) -> Bool {
  letters_in(chars).size > 0 and every c in chars { letters.role(c) is not :unknown }
}

spec fn ends_compound(before: [Char], c: Char, rest: [Char]) -> Bool {
  is_before_name = letters_at_end(before) == 1 and letters_at_start(rest) >= 2
  letters.role(c) is :gap or (c == '.' and (ends_in_period(before) or is_before_name))
}

spec fn ending_of(chars: [Char]) -> Ending {
  if ends_in_period(chars) { return :period }
  count = letters_at_end(chars)
  if count == 0 { :no_letters } else if count == 1 { :one_letter } else { :more_letters }
}

// The letters on each side of a period are counted up to the nearest of these.
spec fn stops_the_count(c: Char) -> Bool { letters.role(c) is :period | :hyphen | :gap }

spec fn letters_at_end(chars: [Char]) -> Int {
  claim result >= 0 and if ends_in_period(chars) { result == 0 }

  c = chars.last() else return 0
  if stops_the_count(c) { 0 } else { letters_at_end(chars[..chars.size - 1]) + letters_of(c).size }
}

spec fn letters_at_start(chars: [Char]) -> Int {
  c = chars.first() else return 0
  if stops_the_count(c) { 0 } else { letters_of(c).size + letters_at_start(chars[1..]) }
}

// Marks are passed over, so that a stray point or direction mark can't break up an ellipsis.
spec fn ends_in_period(chars: [Char]) -> Bool {
  c = chars.last() else return false
  if letters.role(c) is :mark { ends_in_period(chars[..chars.size - 1]) } else { c == '.' }
}

// The compounds that have ended, and the compound and the word that are still being read. `rest`
// is the text that's still to come.
spec fn progress(chars: [Char], rest: [Char]) -> ([[[Letter]]], [[Letter]], [Letter]) {
  c = chars.last() else return ([], [], [])
  before = chars[..chars.size - 1]
  (ended, compound, word) = progress(before, [c] + rest)
  if ends_compound(before, c, rest) {
    (closed(ended, closed(compound, word)), [], [])
  } else if letters.role(c) is :hyphen {
    (ended, closed(compound, word), [])
  } else {
    (ended, compound, word + letters_of(c))
  }
}

spec fn closed<T: Exact>(ended: [[T]], open: [T]) -> [[T]] {
  if open.size > 0 { ended + [open] } else { ended }
}

pub spec fn compounds_in(chars: [Char]) -> [[[Letter]]] {
  (ended, compound, word) = progress(chars, [])
  closed(ended, closed(compound, word))
}

// The words that a hint gives lengths for.
pub spec fn as_hinted(compounds: [[[Letter]]], hyphens: Hyphens) -> [[Letter]] {
  if hyphens == :join { compounds.map(compound => in_a_row(compound)) } else { in_a_row(compounds) }
}

pub spec fn unpointed(chars: [Char]) -> [Char] { chars.filter(c => not letters.is_point(c)) }

// Points change neither the words nor whether the text is accepted, wherever they're put.
pub proof fn points_are_ignored(chars: [Char]) {
  claim compounds_in(chars) == compounds_in(unpointed(chars))
  claim is_readable(chars) == is_readable(unpointed(chars))

  progress_ignores_points(chars, [])
}

proof fn progress_ignores_points(chars: [Char], rest: [Char]) {
  claim progress(chars, rest) == progress(unpointed(chars), unpointed(rest))

  c = chars.last() else return
  before = chars[..chars.size - 1]
  progress_ignores_points(before, [c] + rest)
  periods_ignore_points(before)
  periods_ignore_points(rest)
}

proof fn periods_ignore_points(chars: [Char]) {
  claim ends_in_period(chars) == ends_in_period(unpointed(chars))
  claim letters_at_end(chars) == letters_at_end(unpointed(chars))
  claim letters_at_start(chars) == letters_at_start(unpointed(chars))
}

pub spec fn without_final_forms(chars: [Char]) -> [Char] { chars.map(c => ordinary_form(c)) }

pub spec fn ordinary_form(c: Char) -> Char {
  match c {
    'ך' => 'כ'
    'ם' => 'מ'
    'ן' => 'נ'
    'ף' => 'פ'
    'ץ' => 'צ'
    else => c
  }
}

pub proof fn final_forms_are_ignored(chars: [Char]) {
  claim compounds_in(chars) == compounds_in(without_final_forms(chars))

  progress_ignores_final_forms(chars, [])
}

proof fn progress_ignores_final_forms(chars: [Char], rest: [Char]) {
  claim progress(chars, rest) == progress(without_final_forms(chars), without_final_forms(rest))

  c = chars.last() else return
  before = chars[..chars.size - 1]
  progress_ignores_final_forms(before, [c] + rest)
  periods_ignore_final_forms(before)
  periods_ignore_final_forms(rest)
}

proof fn periods_ignore_final_forms(chars: [Char]) {
  claim ends_in_period(chars) == ends_in_period(without_final_forms(chars))
  claim letters_at_end(chars) == letters_at_end(without_final_forms(chars))
  claim letters_at_start(chars) == letters_at_start(without_final_forms(chars))
}

pub spec fn bare(chars: [Char]) -> [Char] { without_final_forms(unpointed(chars)) }

pub proof fn bare_text_has_the_same_words(chars: [Char]) {
  claim compounds_in(chars) == compounds_in(bare(chars))
  claim letters_in(chars) == letters_in(bare(chars))

  points_are_ignored(chars)
  final_forms_are_ignored(unpointed(chars))
}

// A typed letter fills the square after those of the text before it.
pub proof fn letter_keeps_its_place(chars: [Char], at: Size) {
  require at < chars.size and chars[at] is 'א'..='ת'
  claim letters_in(chars[..at]).size < letters_in(chars).size
    and letters_in(chars)[letters_in(chars[..at]).size] == ordinary_form(chars[at])
}
