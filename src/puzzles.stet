// Reads a saved puzzle, which has a line for each answer:
//
//     CLUE DIRECTION ROW COLUMN [as-written] (HINT) ANSWER
import unicode
import ./answers { Answer }
import ./geometry { Direction, Number, Square, Start }
import ./house { House }
import ./letters
import ./lines
import ./words

pub data Clue { number: Number, direction: Direction }

pub fn Clue.label(self) -> Text { "{@number} {@direction.name}" }

pub data Entry {
  clue: Clue,
  start: Start,
  hint: List<Number>,
  typed: Text,          // with any invisible marks, since the old helper counts those
  is_as_written: Bool,  // whether the house spellings are kept off it
  answer: Answer,
}

// The square of the answer's letter at this position, counting from 0.
pub fn Entry.square(self, at: Int) -> Square { @start.moved(@clue.direction, at) }

pub type Problem =
  | bad_format
  | bad_hint
  | bad_number
  | bad_direction
  | bad_answer(words.TextError)
  | repeated_clue

pub type Error = empty | bad_line(Int, Problem)

pub Error is Shown {
  fn text(self) -> Text {
    :bad_line(number, problem) = self else return "the puzzle has no answers"
    reason: Text = match problem {
      :bad_format => "expected CLUE DIRECTION ROW COLUMN (HINT) ANSWER"
      :bad_hint => "a hint has to be numbers with commas or hyphens between them"
      :bad_number => "a clue number, row, column or length has to be from 1 to 1,000,000,000"
      :bad_direction => "the direction has to be across or down"
      :bad_answer(error) => "{error}"
      :repeated_clue => "an earlier line has the same clue number and direction"
    }

    "line {number}: {reason}"
  }
}

pub fn parse(file: Str, rules: House) -> List<Entry> {
  claim if succeeds { is_read_from(result, file, rules) }
  claim if succeeds { result.all_distinct(entry => entry.clue) }

  var entries = List<Entry>(), clues = Set<Clue>()
  for line in lines.with_content(file) {
    entry = parse_entry(line.text, rules) catch problem {
      fail Error.bad_line(line.number, problem)
    }

    if clues.has(entry.clue) { fail Error.bad_line(line.number, :repeated_clue) }
    clues.add(entry.clue)
    entries.push(entry)
  }

  if entries.is_empty() { fail Error.empty }
  entries
}

fn parse_entry(line: Str, rules: House) -> Entry {
  claim if succeeds { is_saved_as(result, line) }
  claim if succeeds { follows_house(result, rules) }

  (head, some(rest)) = line.cut('(') else fail Problem.bad_format
  (hint, some(tail)) = rest.cut(')') else fail Problem.bad_format
  place = lines.plain(head)
  fields = place.words().list()
  [number, direction, row, column, ..] = fields else fail Problem.bad_format
  is_as_written = match fields[4..] {
    [] => false
    ["as-written" | "ככתוב"] => true
    else => fail Problem.bad_format
  }

  typed = unicode.trim(tail)
  answer = convert(typed, rules, is_as_written) catch e { fail Problem.bad_answer(e) }
  Entry {
    clue: Clue { number: parse_number(number), direction: parse_direction(direction) },
    start: Square { row: parse_number(row), column: parse_number(column) },
    hint: parse_hint(hint),
    typed,
    is_as_written,
    answer,
  }
}

fn convert(typed: Str, rules: House, is_as_written: Bool) -> Answer {
  claim if succeeds {
    is_answer_to(result, typed.char_list(), rules, is_as_written)
  }

  if is_as_written {
    return answers.convert(typed, House { hyphens: rules.hyphens })
  }

  answers.convert(typed, rules)
}

fn parse_hint(text: Str) -> List<Number> {
  claim if succeeds { is_hint(result, text) }

  var with_commas = ""
  for c in text.chars {
    invariant with_commas.bytes + hyphens_as_commas(_rest) == hyphens_as_commas(text)

    with_commas.push_char(if letters.role(c) is :hyphen { ',' } else { c })
  }

  with_commas.split(',').map(length => parse_length(lines.plain(length)))
}

fn parse_length(text: Str) -> Number {
  if text.is_empty() or not text.bytes.all(byte => byte.is_digit()) { fail Problem.bad_hint }
  parse_number(text)
}

fn parse_number(text: Str) -> Number {
  number = text.parse_digits(10) else fail Problem.bad_number
  Number.of(number) else fail Problem.bad_number
}

fn parse_direction(text: Str) -> Direction {
  match text {
    "across" | "מאוזן" => :across
    "down" | "מאונך" => :down
    else => fail Problem.bad_direction
  }
}

// Each line that isn't blank or a comment gives one entry, so no answer goes unchecked.
pub spec fn is_read_from(entries: [Entry], file: Str, rules: House) -> Bool {
  saved = lines.split(file).filter(line => not lines.is_skipped(line))
  entries.size == saved.size and every at, entry in entries {
    is_saved_as(entry, saved[at]) and follows_house(entry, rules)
  }
}

// The line has the entry's clue, place, marker, hint and typed text, in README.md's format.
spec fn is_saved_as(entry: Entry, line: Str) -> Bool {
  (head, some(rest)) = line.cut('(') else return false
  (hint, some(tail)) = rest.cut(')') else return false
  fields = lines.as_seen(head).word_list()
  fields.size == (if entry.is_as_written { 5 } else { 4 })
    and fields[0].parse_digits(10) == entry.clue.number
    and (fields[1] == "across" or fields[1] == "מאוזן") == (entry.clue.direction == :across)
    and fields[2].parse_digits(10) == entry.start.row
    and fields[3].parse_digits(10) == entry.start.column
    and is_hint(entry.hint, hint)
    and entry.typed == unicode.trim(tail)
}

spec fn is_hint(hint: [Int], text: [u8]) -> Bool {
  lengths = hyphens_as_commas(text).parts(',')
  lengths.size == hint.size
    and every at, length in lengths { lines.as_seen(length).parse_digits(10) == hint[at] }
}

spec fn hyphens_as_commas(text: [u8]) -> [u8] {
  utf8_chars(text).flat_map(code => hint_bytes(code))
}

spec fn hint_bytes(code: Int) -> [u8] {
  number = u32.of(code) else return []
  c = Char.of(number) else return []
  if letters.role(c) is :hyphen { "," } else { utf8_of(code) }
}

// The entry's answer is what the rules make of its typed text.
pub spec fn follows_house(entry: Entry, rules: House) -> Bool {
  is_answer_to(entry.answer, entry.typed.char_list(), rules, entry.is_as_written)
}

// `as-written` turns off the house's spellings, but not its rule for hyphens.
spec fn is_answer_to(answer: Answer, typed: [Char], rules: House, is_as_written: Bool) -> Bool {
  written = words.compounds_in(typed)
  words.is_readable(typed)
    and (answer.respellings.size > 0 or answer.squares == words.letters_in(typed))
    and if is_as_written {
      answer.respellings.size == 0
        and answer.lengths == words.as_hinted(written, rules.hyphens).map(word => word.size)
    } else {
      answers.is_conversion(answer, written, rules)
    }
}
