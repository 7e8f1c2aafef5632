import ./house { House }
import ./old_helper { OldHelper }

fn counted(file: Str) -> List<Counted> {
  puzzles.parse(file, House {})
    .map(entry => Counted { entry, old_count: OldHelper.count(entry.typed) })
}

fn verdict(hint_and_answer: Str) -> HintVerdict {
  hint_verdict(counted("1 across 1 1 {hint_and_answer}")[0])
}

test "a hint is judged by the new rules, and compared with the old helper's total" {
  expect verdict("(2,4) תל אביב") == :right
  expect verdict(each("(4) שָׁלוֹם", "(3) צה\u{5f4}ל", "(3,3) בית־ספר")) == :false_alarm
  expect verdict(each("(7) שָׁלוֹם", "(4) צה\u{5f4}ל", "(6) תל אביב", "(4,2) תל אביב")) == :newly_wrong
  expect verdict("(5) שלום") == :still_wrong
}
