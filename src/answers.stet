// Converts an answer to the squares that it fills, under the house conventions.
import ./house { House }
import ./letters { Letter }
import ./words { Word }

pub data Respelling { written: Word, used: Word }

pub type Answer {
  pub readonly squares: List<Letter>,
  pub readonly lengths: List<Int>,  // one for each word or joined compound, in reading order
  pub readonly respellings: List<Respelling>,
}
  claim @lengths.sum() == @squares.size

pub fn convert(text: Str, rules: House) -> Answer {
  claim succeeds == words.is_readable(text.char_list())
  claim if succeeds {
    is_conversion(result, words.compounds_in(text.char_list()), rules)
  }

  // Unless something is listed, the squares are the letters that she typed.
  claim if succeeds and result.respellings.is_empty() {
    result.squares == words.letters_in(text.char_list())
  }

  // Whatever is listed is a word of hers that a rule of the house really changed.
  claim if succeeds {
    every listed in result.respellings {
      words.in_a_row(words.compounds_in(text.char_list())).has(listed.written)
        and rules.spellings.get(listed.written) == listed.used
        and listed.used != listed.written
    }
  }

  written = words.read(text)
  respellings = written.flatten()
    .filter(word => rules.spelling(word) != word)
    .map(word => Respelling { written: word, used: rules.spelling(word) })
  filled = written.map(compound => compound.map(word => rules.spelling(word)))
  hinted = match rules.hyphens {
    :split => filled.flatten()
    :join => filled.map(compound => compound.flatten())
  }

  proof lengths_add_up(hinted)
  proof joining_keeps_the_letters(filled)
  proof compounds_fill_like_their_words(written, rules)
  prove filled == written.map(compound => as_filled(compound, rules))
  prove hinted == words.as_hinted(filled, rules.hyphens)
  Answer { squares: hinted.flatten(), lengths: hinted.map(word => word.size), respellings }
}

// Each word is looked up by itself, even in a compound. The squares and the lengths are those of
// the same words in the same order. The words that aren't filled as they were written are listed,
// each time and in order, and no others are.
pub spec fn is_conversion(answer: Answer, compounds: [[[Letter]]], rules: House) -> Bool {
  written = words.in_a_row(compounds)
  filled = as_filled(written, rules)
  hinted = words.as_hinted(compounds.map(compound => as_filled(compound, rules)), rules.hyphens)
  changed = written.filter(word => (rules.spellings.get(word) else word) != word)
  answer.squares == words.in_a_row(filled)
    and answer.squares == words.in_a_row(hinted)
    and answer.lengths == hinted.map(word => word.size)
    and answer.respellings.map(listed => listed.written) == changed
    and every at in 0..written.size {
      filled[at] == written[at]
        or answer.respellings.any(
          listed => listed.written == written[at] and listed.used == filled[at]
        )
    }
}

spec fn as_filled(written: [[Letter]], rules: House) -> [[Letter]] {
  written.map(word => rules.spellings.get(word) else word)
}

pub proof fn points_never_change_the_squares(a: Str, b: Str, rules: House) {
  require words.unpointed(a.char_list()) == words.unpointed(b.char_list())
  claim words.is_readable(a.char_list()) == words.is_readable(b.char_list())
  claim if convert(a, rules) returns first and convert(b, rules) returns second {
    first.squares == second.squares and first.lengths == second.lengths
  }

  words.points_are_ignored(a.char_list())
  words.points_are_ignored(b.char_list())
}

// Splitting or joining at hyphens is only about how the hint is printed.
pub proof fn joining_never_changes_the_squares(text: Str, a: House, b: House) {
  require identical(a.spellings, b.spellings)
  claim if convert(text, a) returns first and convert(text, b) returns second {
    first.squares == second.squares and first.respellings == second.respellings
  }
}

// crossings.stet carries this through to the grid.
pub proof fn final_forms_never_change_the_squares(a: Str, b: Str, rules: House) {
  require words.without_final_forms(a.char_list()) == words.without_final_forms(b.char_list())
  claim if convert(a, rules) returns first and convert(b, rules) returns second {
    first.squares == second.squares and first.lengths == second.lengths
  }

  // Each text has the words of its version without final forms,
  words.final_forms_are_ignored(a.char_list())

  // and the two texts share that version.
  words.final_forms_are_ignored(b.char_list())
}

proof fn lengths_add_up(filled: [[Letter]]) {
  claim filled.map(word => word.size).sum() == words.in_a_row(filled).size
}

proof fn joining_keeps_the_letters(compounds: [[[Letter]]]) {
  claim words.in_a_row(words.as_hinted(compounds, :join))
    == words.in_a_row(words.in_a_row(compounds))
}

proof fn compounds_fill_like_their_words(compounds: [[[Letter]]], rules: House) {
  claim words.in_a_row(compounds.map(compound => as_filled(compound, rules)))
    == as_filled(words.in_a_row(compounds), rules)
}
