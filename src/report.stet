// Words the results for the columnist.
//
// A terminal reorders digits and punctuation that follow Hebrew. So in every line but a drawing's,
// Hebrew is followed only by an English word or the line's end.
part grid/drawings, grid/shape_sections

import system
import ./answers { Answer, Respelling }
import ./clashes { Clash, Placed }
import ./geometry { Square }
import ./grid/board { Board, Content }
import ./grid/shape { Fault, Survey }
import ./letters { Letter }
import ./lines { is_line_break }
import ./puzzles { Clue }
import ./recheck { Counted, Findings }
import ./reviews { Review }

pub fn conversion(typed: Str, answer: Answer) -> List<Text> {
  claim every respelling in answer.respellings { result.has(spelling_line(respelling)) }

  // No other spelling is listed.
  claim result.size >= 3 and result[3..] == answer.respellings.map(listed => spelling_line(listed))

  [
    "answer: {visible(typed)}",
    "squares: {spelled(answer.squares, " ")}",
    "lengths: {hint(answer.lengths)}",
  ] + answer.respellings.map(respelling => spelling_line(respelling))
}

fn spelling_line(respelling: Respelling) -> Text { "spelling: {substitution(respelling)}" }

// The sections of a puzzle's report, in the order that they're printed.
table Topic       | title: Str {
  wrong_hints     | "Wrong length hints"
  exposed_clashes | "Newly exposed clashes"
  known_clashes   | "Clashes that the old helper also sees"
  false_clashes   | "False clashes, which only the old helper sees"
  false_alarms    | "Right hints that the old helper disputes"
  spellings       | "Spellings substituted"
}

pub type Detail = full | brief

// A brief report keeps the spellings. They need no mending, but none may be substituted unlisted.
fn topics(detail: Detail) -> List<Topic> {
  claim if detail == :full { result == Topic.all }
  claim if detail == :brief {
    result == Topic.all.filter(topic => topic is not :false_clashes | :false_alarms)
  }

  match detail {
    :full => Topic.all
    :brief => [:wrong_hints, :exposed_clashes, :known_clashes, :spellings]
  }
}

pub fn on_puzzle(name: Str, review: Review, detail: Detail) -> List<Text> {
  // The report is the verdict, check's sections and whatever `grid` adds, with nothing else.
  claim result
    == [headline(name, review)] + check_sections(review.found, detail) + grid_sections(review)

  // Under `check`, a sound puzzle's brief report is one line, unless there's a spelling to list.
  spec puzzle = review.found.puzzle
  claim if detail == :brief and review.survey is none and recheck.is_sound(puzzle) {
    (result.size == 1) == every counted in puzzle { counted.entry.answer.respellings.is_empty() }
  }

  // Whatever the old helper says, and however brief the report, she's told of each wrong hint, real
  // clash, substitution and shape fault.
  claim every counted in puzzle {
    if counted.entry.hint != counted.entry.answer.lengths {
      result.has(item_line(wrong_hint(counted)))
    }
  }

  claim every clash: Clash {
    if recheck.is_real_clash(puzzle, clash) { result.has(item_line(real_clash(clash, puzzle))) }
  }

  claim every counted in puzzle {
    every respelling in counted.entry.answer.respellings {
      result.has(item_line(clue_substitution(counted.entry.clue, respelling)))
    }
  }

  claim if review.survey is some(survey) {
    every line in shape_sections(survey) { result.has(line) }
  }

  lines = [headline(name, review)] + check_sections(review.found, detail) + grid_sections(review)
  prove every line in check_sections(review.found, detail) { lines.has(line) }
  prove every topic in topics(detail) {
    every item: Text {
      if belongs_under(topic, item, puzzle) { lines.has(item_line(item)) }
    }
  }

  lines
}

fn headline(name: Str, review: Review) -> Text {
  claim if reviews.is_sound(review) {
    result == "{shown_name(name)} is sound: {answers_checked(review.found.puzzle.size)}"
  } else {
    result == "{shown_name(name)} needs mending: {answers_checked(review.found.puzzle.size)}"
  }

  verdict = if review.has_faults() { "needs mending" } else { "is sound" }
  "{shown_name(name)} {verdict}: {answers_checked(review.found.puzzle.size)}"
}

fn answers_checked(count: Size) -> Text { "{count.with_noun("answer", "answers")} checked" }

fn check_sections(found: Findings, detail: Detail) -> List<Text> {
  claim result == topics(detail).flat_map(topic => section(topic, found))
  claim every topic in topics(detail) {
    every item: Text {
      if belongs_under(topic, item, found.puzzle) { result.has(item_line(item)) }
    }
  }

  claim if detail == :brief and recheck.is_sound(found.puzzle) {
    result.is_empty()
      == every counted in found.puzzle { counted.entry.answer.respellings.is_empty() }
  }

  lines = topics(detail).flat_map(topic => section(topic, found))
  prove every topic in topics(detail) {
    every line in section(topic, found) { lines.has(line) }
  }

  lines
}

fn grid_sections(review: Review) -> List<Text> {
  claim if review.survey is some(survey) {
    result == shape_sections(survey) + drawings(survey, not reviews.is_sound(review))
  } else {
    result.is_empty()
  }

  survey = review.survey else return []
  shape_sections(survey) + drawings(survey, review.has_faults())
}

fn section(topic: Topic, found: Findings) -> List<Text> {
  claim every item: Text {
    if belongs_under(topic, item, found.puzzle) { result.has(item_line(item)) }
  }

  // Under the topic's title there's nothing but what belongs there. So a real clash is never called
  // false, and a right hint is never called wrong.
  claim result.is_empty() or result[0] == "  {topic.title}:"
  claim every at in 1..result.size {
    any item: Text {
      belongs_under(topic, item, found.puzzle) and result[at] == item_line(item)
    }
  }

  titled(topic.title, items(topic, found))
}

// An empty section is left out.
fn titled(title: Str, listed: [Text]) -> List<Text> {
  if listed.is_empty() { return [] }
  ["  {title}:"] + listed.map(item => item_line(item))
}

fn items(topic: Topic, found: Findings) -> List<Text> {
  claim every item: Text { result.has(item) == belongs_under(topic, item, found.puzzle) }

  puzzle = found.puzzle
  match topic {
    :wrong_hints => puzzle
      .filter(counted => recheck.hint_verdict(counted).is_wrong())
      .map(counted => wrong_hint(counted))
    :exposed_clashes => found.exposed_clashes.map(clash => real_clash(clash, puzzle))
    :known_clashes => found.known_clashes.map(clash => real_clash(clash, puzzle))
    :false_clashes => found.false_clashes.map(clash => false_clash(clash, puzzle))
    :false_alarms => puzzle
      .filter(counted => recheck.hint_verdict(counted) == :false_alarm)
      .map(counted => false_alarm(counted))
    :spellings => substitutions(puzzle)
  }
}

fn item_line(item: Str) -> Text { "    {item}" }

fn wrong_hint(counted: Counted) -> Text {
  entry = counted.entry
  lengths = entry.answer.lengths
  order = if entry.hint.reversed() == lengths { ", which is the reverse" } else { "" }
  helper: Text = if recheck.hint_verdict(counted) == :newly_wrong {
    "the old helper missed it"
  } else {
    "the old helper counts {counted.old_count.total}"
  }

  "{entry.clue.label()} has {hint(entry.hint)} but needs {hint(lengths)}{order}, and {helper}: {visible(entry.typed)}"
}

fn false_alarm(counted: Counted) -> Text {
  entry = counted.entry
  "{entry.clue.label()} has {hint(entry.hint)}, but the old helper counts {counted.old_count.total}: {visible(entry.typed)}"
}

fn real_clash(clash: Clash, puzzle: [Counted]) -> Text {
  clash_line(clash, puzzle, puzzle[clash.first].by_new_rules(), puzzle[clash.second].by_new_rules())
}

fn false_clash(clash: Clash, puzzle: [Counted]) -> Text {
  clash_line(
    clash,
    puzzle,
    puzzle[clash.first].by_old_helper(),
    puzzle[clash.second].by_old_helper(),
  )
}

fn clash_line(clash: Clash, puzzle: [Counted], first: Placed, second: Placed) -> Text {
  one = side(puzzle[clash.first].entry.clue, first, clash.square)
  other = side(puzzle[clash.second].entry.clue, second, clash.square)
  "row {clash.square.row}, column {clash.square.column}: {one} but {other}"
}

fn side(clue: Clue, answer: Placed, square: Square) -> Text {
  content = answer.at(square) else panic("both answers of a clash fill its square")
  "{clue.label()} has {letters.name(content)}"
}

fn substitutions(puzzle: [Counted]) -> List<Text> {
  claim every counted in puzzle {
    every respelling in counted.entry.answer.respellings {
      result.has(clue_substitution(counted.entry.clue, respelling))
    }
  }

  var listed = List<Text>()
  for counted in puzzle {
    for respelling in counted.entry.answer.respellings {
      listed.push(clue_substitution(counted.entry.clue, respelling))
    }
  }

  listed
}

fn clue_substitution(clue: Clue, respelling: Respelling) -> Text {
  "{clue.label()}: {substitution(respelling)}"
}

fn substitution(respelling: Respelling) -> Text {
  "{spelled(respelling.written, "")} is filled as {spelled(respelling.used, "")}"
}

fn hint(lengths: [Int]) -> Text { "({lengths.map(length => "{length}").join(",")})" }

fn spelled(squares: [Letter], between: Str) -> Text {
  squares.map(letter => "{letter}").join(between)
}

// Shows a file's name much as her folder does, but on one line and with nothing that a terminal
// would obey. The escaping comes last, since it would turn the direction marks into escapes too.
fn shown_name(name: Str) -> Text {
  var kept = ""
  for c in name.chars {
    // A line break is a space to Unicode, but it's left to be escaped.
    is_blank = c.is_space() and not is_line_break(c)
    if is_blank { kept.push(' ') } else if not letters.is_direction_mark(c) { kept.push_char(c) }
  }

  "{system.unquoted_line(kept)}"
}

// Keeps typed text on one line, and stops its direction marks from reordering that line.
fn visible(typed: Str) -> Text {
  var shown = ""
  for c in typed.chars {
    if c.is_space() { shown.push(' ') } else if not c.is_unsafe_to_print() { shown.push_char(c) }
  }

  shown
}

pub proof fn brief_never_changes_the_verdict(name: Str, review: Review) {
  claim on_puzzle(name, review, :brief)[0] == on_puzzle(name, review, :full)[0]
}

// Whatever a brief report lacks is in one of the two sections about the old helper's false alarms.
// By `on_puzzle`'s first claim, only check's sections depend on the detail.
pub proof fn brief_drops_only_false_alarms(found: Findings) {
  claim every line in check_sections(found, :full) {
    check_sections(found, :brief).has(line)
      or section(:false_clashes, found).has(line)
      or section(:false_alarms, found).has(line)
  }

  // Both are made of the same sections, and differ only in their topics.
  prove check_sections(found, :full) == topics(:full).flat_map(topic => section(topic, found))
  prove check_sections(found, :brief) == topics(:brief).flat_map(topic => section(topic, found))
}

// Just what each section has to list. It's worked out from the entries, and not from the findings.
spec fn belongs_under(topic: Topic, item: Text, puzzle: [Counted]) -> Bool {
  match topic {
    :wrong_hints => any counted in puzzle {
      counted.entry.hint != counted.entry.answer.lengths and item == wrong_hint(counted)
    }
    :exposed_clashes => any clash: Clash {
      recheck.is_real_clash(puzzle, clash)
        and not recheck.is_old_clash(puzzle, clash)
        and item == real_clash(clash, puzzle)
    }
    :known_clashes => any clash: Clash {
      recheck.is_real_clash(puzzle, clash)
        and recheck.is_old_clash(puzzle, clash)
        and item == real_clash(clash, puzzle)
    }
    :false_clashes => any clash: Clash {
      recheck.is_old_clash(puzzle, clash)
        and not recheck.is_real_clash(puzzle, clash)
        and item == false_clash(clash, puzzle)
    }
    :false_alarms => any counted in puzzle {
      counted.entry.hint == counted.entry.answer.lengths
        and counted.entry.hint.sum() != counted.old_count.total
        and item == false_alarm(counted)
    }
    :spellings => any counted in puzzle {
      any respelling in counted.entry.answer.respellings {
        item == clue_substitution(counted.entry.clue, respelling)
      }
    }
  }
}
