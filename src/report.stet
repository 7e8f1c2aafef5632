// Words the results for the columnist.
//
// A terminal reorders digits and punctuation that follow Hebrew. So in every line here, Hebrew is
// followed only by an English word or the line's end.
import ./answers { Answer, Respelling }
import ./grid { Clash, Placed }
import ./letters { Letter }
import ./puzzles { Clue }
import ./recheck { Counted, Findings }

pub fn conversion(typed: Str, answer: Answer) -> List<Text> {
  claim every respelling in answer.respellings { result.has(spelling_line(respelling)) }

  [
    "answer: {visible(typed)}",
    "squares: {spelled(answer.squares, " ")}",
    "lengths: {hint(answer.lengths)}",
  ] + answer.respellings.map(respelling => spelling_line(respelling))
}

fn spelling_line(respelling: Respelling) -> Text { "spelling: {substitution(respelling)}" }

pub fn findings(name: Str, found: Findings) -> List<Text> {
  claim every counted in found.puzzle {
    every respelling in counted.entry.answer.respellings {
      result.has(item_line(clue_substitution(counted.entry.clue, respelling)))
    }
  }

  puzzle = found.puzzle
  verdict = if found.has_faults() { "needs mending" } else { "is sound" }
  wrong = puzzle.filter(counted => recheck.hint_verdict(counted).is_wrong())
  alarms = puzzle.filter(counted => recheck.hint_verdict(counted) == :false_alarm)
  new_layout = puzzle.map(counted => counted.by_new_rules())
  old_layout = puzzle.map(counted => counted.by_old_helper())
  exposed = found.exposed_clashes.map(clash => clash_line(clash, puzzle, new_layout))
  known = found.known_clashes.map(clash => clash_line(clash, puzzle, new_layout))
  imagined = found.false_clashes.map(clash => clash_line(clash, puzzle, old_layout))

  ["{visible(name)} {verdict}: {puzzle.size.with_noun("answer", "answers")} checked"]
    + section("Wrong length hints", wrong.map(counted => wrong_hint(counted)))
    + section("Newly exposed clashes", exposed)
    + section("Clashes that the old helper also sees", known)
    + section("False clashes, which only the old helper sees", imagined)
    + section(
      "Right hints that the old helper disputes",
      alarms.map(counted => false_alarm(counted)),
    )
    + section("Spellings substituted", substitutions(puzzle))
}

fn section(title: Str, items: [Text]) -> List<Text> {
  claim every item in items { result.has(item_line(item)) }

  if items.is_empty() { return [] }
  ["  {title}:"] + items.map(item => item_line(item))
}

fn item_line(item: Str) -> Text { "    {item}" }

fn wrong_hint(counted: Counted) -> Text {
  entry = counted.entry
  lengths = entry.answer.lengths
  order = if entry.hint.reversed() == lengths { ", which is the reverse" } else { "" }
  helper: Text = if recheck.hint_verdict(counted) == :newly_wrong {
    "the old helper missed it"
  } else {
    "the old helper counts {counted.old_count.total}"
  }

  "{label(entry.clue)} has {hint(entry.hint)} but needs {hint(lengths)}{order}, and {helper}: {visible(entry.typed)}"
}

fn false_alarm(counted: Counted) -> Text {
  entry = counted.entry
  "{label(entry.clue)} has {hint(entry.hint)}, but the old helper counts {counted.old_count.total}: {visible(entry.typed)}"
}

fn clash_line(clash: Clash, puzzle: [Counted], layout: [Placed]) -> Text {
  sides = [clash.first, clash.second].map(at => {
    content = layout[at].at(clash.square) else panic("both answers of a clash fill its square")
    "{label(puzzle[at].entry.clue)} has {letters.name(content)}"
  })

  "row {clash.square.row}, column {clash.square.column}: {sides.join(" but ")}"
}

fn substitutions(puzzle: [Counted]) -> List<Text> {
  claim every counted in puzzle {
    every respelling in counted.entry.answer.respellings {
      result.has(clue_substitution(counted.entry.clue, respelling))
    }
  }

  var listed = List<Text>()
  for counted in puzzle {
    for respelling in counted.entry.answer.respellings {
      listed.push(clue_substitution(counted.entry.clue, respelling))
    }
  }

  listed
}

fn clue_substitution(clue: Clue, respelling: Respelling) -> Text {
  "{label(clue)}: {substitution(respelling)}"
}

fn label(clue: Clue) -> Text { "{clue.number} {clue.direction.name}" }

fn substitution(respelling: Respelling) -> Text {
  "{spelled(respelling.written, "")} is filled as {spelled(respelling.used, "")}"
}

fn hint(lengths: [Int]) -> Text { "({lengths.map(length => "{length}").join(",")})" }

fn spelled(squares: [Letter], between: Str) -> Text {
  squares.map(letter => "{letter}").join(between)
}

// Keeps typed text on one line, and stops its direction marks from reordering that line.
fn visible(typed: Str) -> Text {
  var shown = ""
  for c in typed.chars {
    if c.is_space() { shown.push(' ') } else if not c.is_unsafe_to_print() { shown.push_char(c) }
  }

  shown
}
