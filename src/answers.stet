// Converts an answer to the squares that it fills.
import ./letters { Letter }
import ./words

pub type Answer {
  pub readonly squares: List<Letter>,
  pub readonly lengths: List<Int>,  // one for each word, in reading order
}
  claim @lengths.sum() == @squares.size

pub fn convert(text: Str) -> Answer {
  claim succeeds == words.is_readable(text.char_list())
  claim if succeeds { is_made_of(result, words.words_in(text.char_list(), :split)) }

  filled = words.read(text, :split)
  proof lengths_add_up(filled)
  Answer { squares: filled.flatten(), lengths: filled.map(word => word.size) }
}

spec fn is_made_of(answer: Answer, filled: [[Letter]]) -> Bool {
  answer.squares == words.in_a_row(filled) and answer.lengths == filled.map(word => word.size)
}

proof fn lengths_add_up(filled: [[Letter]]) {
  claim filled.map(word => word.size).sum() == words.in_a_row(filled).size
}
