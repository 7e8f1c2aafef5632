// Says what each character of an answer does in the grid.

// What a square holds: one of the 22 letters, never in its final form.
pub type Letter = Char where is_ordinary(it)

pub type Role =
  | letter(Letter)
  | ligature(Letter, Letter)  // two letters typed as one character
  | mark                      // takes no square, and doesn't end a word
  | hyphen                    // takes no square, and ends a word but not a compound
  | period                    // takes no square, and ends a word in an ellipsis or before a name
  | gap                       // ends a word
  | unknown

pub fn is_ordinary(c: Char) -> Bool { c is 'א'..='ת' and c is not 'ך' | 'ם' | 'ן' | 'ף' | 'ץ' }

// Vowel points, the dagesh, the dots of shin and sin, and cantillation marks. The gaps between the
// ranges are punctuation. U+034F keeps two points in order, as in a biblical spelling of Jerusalem.
pub fn is_point(c: Char) -> Bool {
  c is '\u{591}'..='\u{5bd}' | '\u{5bf}' | '\u{5c1}' | '\u{5c2}' | '\u{5c4}' | '\u{5c5}' | '\u{5c7}'
    or c is '\u{fb1e}' | '\u{34f}'
}

// The geresh and gershayim, and what keyboards and word processors put in their place.
pub fn is_abbreviation_mark(c: Char) -> Bool {
  c is '\u{5f3}' | '\u{5f4}' | '\'' | '"' | '`' | '\u{b4}' | '\u{2018}'..='\u{201f}'
    or c is '\u{2032}' | '\u{2033}'
}

pub fn is_direction_mark(c: Char) -> Bool {
  c is '\u{61c}' | '\u{200e}' | '\u{200f}' | '\u{202a}'..='\u{202e}' | '\u{2066}'..='\u{2069}'
}

// Direction marks, joiners and the like, which editors add to Hebrew text unasked.
pub fn is_invisible(c: Char) -> Bool {
  is_direction_mark(c) or c is '\u{ad}' | '\u{200b}'..='\u{200d}' | '\u{2060}' | '\u{feff}'
}

// The maqaf, and the hyphens and dashes that are typed for it.
fn is_hyphen(c: Char) -> Bool { c is '\u{5be}' | '-' | '\u{2010}'..='\u{2015}' }

// The last three are an ellipsis, a paseq and a sof pasuq.
fn is_punctuation(c: Char) -> Bool {
  c is ',' | ';' | ':' | '!' | '?' | '\u{2026}' | '\u{5c0}' | '\u{5c3}'
}

pub fn role(c: Char) -> Role {
  // An ordinary letter fills a square as itself, and a final one as its ordinary form, which is the
  // next character in Unicode.
  claim if c is 'א'..='ת' {
    result is :letter(held) and Int(held) == if is_ordinary(c) { Int(c) } else { Int(c) + 1 }
  }

  claim if is_point(c) or is_abbreviation_mark(c) { result is :mark }
  claim (result is :period) == (c == '.')

  if is_ordinary(c) { return :letter(c) }
  if is_point(c) or is_abbreviation_mark(c) or is_invisible(c) { return :mark }
  if is_hyphen(c) { return :hyphen }
  if c == '.' { return :period }
  if c.is_space() or is_punctuation(c) { return :gap }
  other_form(c)
}

// The final forms, and Unicode's single characters for a wide letter, for a letter with its points,
// and for two letters.
table other_form(c: Char) -> Role {
  '\u{fb21}' or '\u{fb2e}'..='\u{fb30}' => :letter('א')
  '\u{fb31}' or '\u{fb4c}'              => :letter('ב')
  '\u{fb32}'                            => :letter('ג')
  '\u{fb22}' or '\u{fb33}'              => :letter('ד')
  '\u{fb23}' or '\u{fb34}'              => :letter('ה')
  '\u{fb35}' or '\u{fb4b}'              => :letter('ו')
  '\u{fb36}'                            => :letter('ז')
  '\u{fb38}'                            => :letter('ט')
  '\u{fb1d}' or '\u{fb39}'              => :letter('י')
  'ך' or '\u{fb24}' or '\u{fb3a}' or '\u{fb3b}' or '\u{fb4d}' => :letter('כ')
  '\u{fb25}' or '\u{fb3c}'              => :letter('ל')
  'ם' or '\u{fb26}' or '\u{fb3e}'       => :letter('מ')
  'ן' or '\u{fb40}'                     => :letter('נ')
  '\u{fb41}'                            => :letter('ס')
  '\u{fb20}'                            => :letter('ע')
  'ף' or '\u{fb43}' or '\u{fb44}' or '\u{fb4e}' => :letter('פ')
  'ץ' or '\u{fb46}'                     => :letter('צ')
  '\u{fb47}'                            => :letter('ק')
  '\u{fb27}' or '\u{fb48}'              => :letter('ר')
  '\u{fb2a}'..='\u{fb2d}' or '\u{fb49}' => :letter('ש')
  '\u{fb28}' or '\u{fb4a}'              => :letter('ת')
  '\u{5f0}'                             => :ligature('ו', 'ו')
  '\u{5f1}'                             => :ligature('ו', 'י')
  '\u{5f2}' or '\u{fb1f}'               => :ligature('י', 'י')
  '\u{fb4f}'                            => :ligature('א', 'ל')
  else                                  => :unknown
}

// Names a character for a message. One that can't be seen by itself gets just its code.
pub fn name(c: Char) -> Text {
  if c is 'א'..='ת' { return "{c}" }
  code = "U+{Int(c).hex(4).upper_ascii()}"
  if c is '!'..='~' { "{code} ({c})" } else { code }
}
