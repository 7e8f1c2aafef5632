// Proofs that go from the answers as she typed them to their crossings. None of this is built.
part of recheck

// Where a typed letter of an across answer meets a typed letter of a down answer, they clash just
// if they're different letters. A final form and its ordinary form are the same letter. Nothing
// here is respelled, since that would move or change the letters.
pub proof fn a_final_letter_matches_its_ordinary_form(
  puzzle: [Counted],
  rules: House,
  clash: Clash,
  across: Entry,
  across_at: Size,
  down: Entry,
  down_at: Size,
) {
  require clash.first < clash.second < puzzle.size
  require (across == puzzle[clash.first].entry and down == puzzle[clash.second].entry)
    or (down == puzzle[clash.first].entry and across == puzzle[clash.second].entry)
  require across.clue.direction == :across and is_typed_letter(across, across_at, rules)
  require down.clue.direction == :down and is_typed_letter(down, down_at, rules)
  require clash.square.row == across.start.row == down.start.row + squares_before(down, down_at)
  require clash.square.column
    == down.start.column
    == across.start.column + squares_before(across, across_at)
  claim is_real_clash(puzzle, clash)
    == (words.ordinary_form(across.typed.char_list()[across_at])
      != words.ordinary_form(down.typed.char_list()[down_at]))

  // The square holds the across answer's typed letter, in its ordinary form,
  words.letter_keeps_its_place(across.typed.char_list(), across_at)

  // and the down answer's too.
  words.letter_keeps_its_place(down.typed.char_list(), down_at)
}

spec fn is_typed_letter(entry: Entry, at: Size, rules: House) -> Bool {
  chars = entry.typed.char_list()
  puzzles.follows_house(entry, rules)
    and entry.answer.respellings.size == 0
    and at < chars.size
    and chars[at] is 'א'..='ת'
}

spec fn squares_before(entry: Entry, at: Size) -> Int {
  require at < entry.typed.char_list().size

  words.letters_in(entry.typed.char_list()[..at]).size
}

// Retyping any of a puzzle's answers with other points, or with other choices of final and
// ordinary forms, changes neither its real clashes nor whether it passes. This holds with house
// spellings too.
pub proof fn retyping_never_changes_the_verdict(a: [Counted], b: [Counted], rules: House) {
  require a.size == b.size
  require every at in 0..a.size { is_retyping(a[at].entry, b[at].entry, rules) }
  claim every clash: Clash { is_real_clash(a, clash) == is_real_clash(b, clash) }
  claim is_sound(a) == is_sound(b)

  prove every at in 0..a.size { is_filled_alike(a[at].entry, b[at].entry) } by {
    retyping_never_changes_the_squares(a[at].entry, b[at].entry, rules)
  }
}

pub proof fn retyping_never_changes_the_squares(a: Entry, b: Entry, rules: House) {
  require is_retyping(a, b, rules)
  claim is_filled_alike(a, b)

  words.bare_text_has_the_same_words(a.typed.char_list())
  words.bare_text_has_the_same_words(b.typed.char_list())
}

spec fn is_retyping(a: Entry, b: Entry, rules: House) -> Bool {
  puzzles.follows_house(a, rules)
    and puzzles.follows_house(b, rules)
    and words.bare(a.typed.char_list()) == words.bare(b.typed.char_list())
    and a.clue == b.clue
    and a.start == b.start
    and a.hint == b.hint
    and a.is_as_written == b.is_as_written
}

spec fn is_filled_alike(a: Entry, b: Entry) -> Bool {
  a.answer.squares == b.answer.squares and a.answer.lengths == b.answer.lengths
}
