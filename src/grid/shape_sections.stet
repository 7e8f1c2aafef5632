// Words the shape faults for a puzzle's report.
part of report

fn shape_sections(survey: Survey) -> List<Text> {
  claim every fault in survey.faults { result.has(item_line(fault_item(fault))) }

  kinds = survey.faults.chunks_by(fault => fault_title(fault))
  prove every fault in survey.faults {
    any alike in kinds { alike.has(fault) }
  }

  kinds.flat_map(alike => titled(fault_title(alike[0]), alike.map(fault => fault_item(fault))))
}

table fault_title(fault: Fault) -> Str {
  :shortfall(_)    => "Answers that fall short of their run"
  :unclued_run(_)  => "Runs with no clue"
  :cut_off(_)      => "Answers cut off from the rest"
  :one_letter(_)   => "Answers of one letter"
  :wrong_number(_) => "Wrong clue numbers"
}

fn fault_item(fault: Fault) -> Text {
  match fault {
    :shortfall(short) => "{short.clue.label()} fills {short.length} of {short.run_length} squares"
    :unclued_run(run) =>
      "row {run.start.row}, column {run.start.column}: {run.length} squares {run.direction.name}"
    :cut_off(clue) | :one_letter(clue) => clue.label()
    :wrong_number(wrong) => "{wrong.clue.label()} should be {wrong.right_number}"
  }
}
