// Words the results for the columnist.
//
// A terminal reorders digits and punctuation that follow Hebrew. So in every line here, Hebrew is
// followed only by an English word or the line's end.
import ./answers { Answer, Respelling }
import ./letters { Letter }

pub fn conversion(typed: Str, answer: Answer) -> List<Text> {
  [
    "answer: {visible(typed)}",
    "squares: {spelled(answer.squares, " ")}",
    "lengths: {hint(answer.lengths)}",
  ] + answer.respellings.map(respelling => "spelling: {substitution(respelling)}")
}

fn substitution(respelling: Respelling) -> Text {
  "{spelled(respelling.written, "")} is filled as {spelled(respelling.used, "")}"
}

fn hint(lengths: [Int]) -> Text { "({lengths.map(length => "{length}").join(",")})" }

fn spelled(squares: [Letter], between: Str) -> Text {
  squares.map(letter => "{letter}").join(between)
}

// Keeps typed text on one line, and stops its direction marks from reordering that line.
pub fn visible(typed: Str) -> Text {
  var shown = ""
  for c in typed.chars {
    if c.is_space() { shown.push(' ') } else if not c.is_unsafe_to_print() { shown.push_char(c) }
  }

  shown
}
