// The columnist's house conventions, and the file that she keeps them in.
import ./lines
import ./words { Hyphens, Word }

pub data House {
  hyphens: Hyphens = :split,
  // The keys are squares, so that a word is found whatever its points and marks.
  spellings: Map<Word, Word> = Map(),
}

// Returns the squares that the house fills for a word. A spelling is never respelled in turn.
pub fn House.spelling(self, word: Word) -> Word { @spellings.get(word) else word }

pub type Problem = unknown_rule | bad_text(words.TextError) | not_one_word | contradiction
pub data Error { line: Int, problem: Problem }

pub Error is Shown {
  fn text(self) -> Text {
    reason: Text = match @problem {
      :unknown_rule => "expected `hyphens split`, `hyphens join` or `spelling WORD = WORD`"
      :bad_text(error) => "{error}"
      :not_one_word => "each side of a spelling has to be one word, with no hyphen"
      :contradiction => "this contradicts an earlier line"
    }

    "line {@line}: {reason}"
  }
}

pub fn parse(file: Str) -> House {
  var hyphens: Hyphens? = none, spellings = Map<Word, Word>()
  for line in lines.with_content(file) {
    rule = parse_rule(lines.plain(line.text)) catch problem {
      fail Error { line: line.number, problem }
    }

    is_consistent = match rule {
      :hyphens(choice) => (replace(edit hyphens, choice) else choice) == choice
      :spelling(written, used) => spellings.get_or_insert(written, used) == used
    }

    if not is_consistent { fail Error { line: line.number, problem: :contradiction } }
  }

  House { hyphens: hyphens else :split, spellings }
}

type Rule = hyphens(Hyphens) | spelling(written: Word, used: Word)

fn parse_rule(text: Str) -> Rule {
  match text.cut(' ') {
    ("hyphens", some(choice)) =>
      :hyphens(Hyphens.from_name(choice.trim()) else fail Problem.unknown_rule)
    ("spelling", some(sides)) => {
      (written, some(used)) = sides.cut('=') else fail Problem.unknown_rule
      :spelling(parse_word(written), parse_word(used))
    }
    else => fail Problem.unknown_rule
  }
}

fn parse_word(text: Str) -> Word {
  found = words.read(text) catch e { fail Problem.bad_text(e) }
  [[word]] = found else fail Problem.not_one_word
  word
}
