// A slow and obvious version of `check`, for check.tests to compare with. It calls nothing of the
// program's. A puzzle is built from fragments whose squares are written out by hand, and each
// square of a small grid is looked at in turn.

// `squares` has a space where a word ends, a hyphen where the house decides, and a period where
// its neighbors do.
table Fragment | typed: Str | squares: Str | old_kept: Str {
  mem          | "מ"        | "מ"          | "מ"
  final_mem    | "ם"        | "מ"          | "ם"
  vav          | "ו"        | "ו"          | "ו"
  pointed_vav  | "\u{fb4b}" | "ו"          | "\u{fb4b}"
  two_vavs     | "\u{5f0}"  | "וו"         | "\u{5f0}"
  point        | "\u{5b8}"  | ""           | "\u{5b8}"
  geresh       | "\u{5f3}"  | ""           | "\u{5f3}"
  apostrophe   | "'"        | ""           | ""
  period       | "."        | "."          | ""
  space        | " "        | " "          | ""
  maqaf        | "\u{5be}"  | "-"          | "\u{5be}"
}

type Small = Int where 1 <= it <= 3
type Hint = right | reversed | old_total | other(Small)

pub data Draft {
  is_across: Bool,
  row: Small,
  column: Small,
  fragments: Fragments,
  hint: Hint,
  is_as_written: Bool,
}

type Fragments = List<Fragment> where it.size <= 5
pub type Drafts = List<Draft> where 1 <= it.size <= 5

pub data Case { house: Text, puzzle: Text, report: Text, brief_report: Text, exit_code: u8 }

data Worked { draft: Draft, label: Text, squares: List<Char>, old_kept: List<Char> }

pub fn work_out(drafts: Drafts, joins: Bool) -> Case {
  var puzzle = "", worked = List<Worked>()
  var wrong = "", alarms = "", spellings = ""
  for at, draft in drafts {
    label = "{at + 1} {if draft.is_across { "across" } else { "down" }}"
    fragments = draft.fragments + [Fragment.final_mem]
    typed: Text = fragments.map(fragment => fragment.typed).join("").trim()
    old_kept = fragments.map(fragment => fragment.old_kept).join("").char_list()
    written = without_periods(fragments.map(fragment => fragment.squares).join(""))
    var spaced = ""
    for word in written.words() {
      for piece in word.split('-') {
        is_respelled = piece == "ממ" and not draft.is_as_written
        if is_respelled { spellings += "    {label}: ממ is filled as מומ\n" }
        spaced += if is_respelled { "מומ" } else { piece }
        if not joins { spaced += " " }
      }

      spaced += " "
    }

    filled = spaced.words().list()
    lengths = filled.map(word => word.char_count())
    hint: List<Int> = match draft.hint {
      :right => lengths
      :reversed => lengths.reversed()
      :old_total => [old_kept.size]
      :other(length) => [length]
    }

    counts = "the old helper counts {old_kept.size}"
    if hint != lengths {
      order = if hint == lengths.reversed() { ", which is the reverse" } else { "" }
      helper: Text = if hint.sum() == old_kept.size { "the old helper missed it" } else { counts }
      wrong += "    {label} has {printed(hint)} but needs {printed(lengths)}{order}, and {helper}: {typed}\n"
    } else if hint.sum() != old_kept.size {
      alarms += "    {label} has {printed(hint)}, but {counts}: {typed}\n"
    }

    marker = if draft.is_as_written { "as-written" } else { "" }
    puzzle += "{label} {draft.row} {draft.column} {marker} {printed(hint)} {typed}\n"
    worked.push(Worked { draft, label, squares: filled.join("").char_list(), old_kept })
  }

  (exposed, known, imagined) = clash_lists(worked)
  is_sound = wrong == "" and exposed == "" and known == ""
  verdict = if is_sound { "is sound" } else { "needs mending" }
  to_mend = "p {verdict}: {drafts.size} answer{if drafts.size > 1 { "s" } else { "" }} checked\n"
    + titled("Wrong length hints", wrong)
    + titled("Newly exposed clashes", exposed)
    + titled("Clashes that the old helper also sees", known)
  substituted = titled("Spellings substituted", spellings)
  report = to_mend
    + titled("False clashes, which only the old helper sees", imagined)
    + titled("Right hints that the old helper disputes", alarms)
    + substituted
  brief_report = to_mend + substituted
  house = "hyphens {if joins { "join" } else { "split" }}\nspelling מם = מום\n"
  Case { house, puzzle, report, brief_report, exit_code: if is_sound { 0 } else { 1 } }
}

// A period becomes a space if it follows another, or has one letter before it and more after it.
fn without_periods(squares: Str) -> Text {
  parts = squares.split('.').list()
  var text: Text = parts[0]
  for at in 1..parts.size {
    before = runs_of_letters(parts[at - 1]).reversed()[0]
    after = runs_of_letters(parts[at])[0]
    if (at > 1 and parts[at - 1] == "") or (before == 1 and after >= 2) { text += " " }
    text += parts[at]
  }

  text
}

fn runs_of_letters(part: Str) -> List<Int> {
  part.replace("-", " ").split(' ').map(run => run.char_count())
}

fn clash_lists(worked: [Worked]) -> (Text, Text, Text) {
  var exposed = "", known = "", imagined = ""
  for at, a in worked {
    for b in worked[at + 1..] {
      for row in 1..=15 {
        for column in 1..=15 {
          real = clash_line(a, a.squares, b, b.squares, row, column)
          seen = clash_line(a, a.old_kept, b, b.old_kept, row, column)
          if real == "" {
            imagined += seen
          } else if seen == "" {
            exposed += real
          } else {
            known += real
          }
        }
      }
    }
  }

  (exposed, known, imagined)
}

fn clash_line(a: Worked, in_a: [Char], b: Worked, in_b: [Char], row: Int, column: Int) -> Text {
  one = walk_to(a.draft, in_a, row, column) else return ""
  other = walk_to(b.draft, in_b, row, column) else return ""
  if one == other { return "" }
  "    row {row}, column {column}: {a.label} has {named(one)} but {b.label} has {named(other)}\n"
}

fn walk_to(draft: Draft, contents: [Char], row: Int, column: Int) -> Char? {
  var here: (Int, Int) = (draft.row, draft.column)
  for content in contents {
    if here == (row, column) { return content }
    if draft.is_across { here.1 += 1 } else { here.0 += 1 }
  }

  none
}

fn named(c: Char) -> Text {
  if c is 'מ' | 'ם' | 'ו' { "{c}" } else { "U+{Int(c).hex(4).upper_ascii()}" }
}

fn printed(lengths: [Int]) -> Text { "({lengths.map(length => "{length}").join(",")})" }

fn titled(title: Str, items: Str) -> Text {
  if items == "" { "" } else { "  {title}:\n{items}" }
}
