// Words what `grid` adds to a puzzle's report.
part of report

pub fn with_grid(name: Str, survey: Survey) -> List<Text> {
  laid = survey.board
  [verdict_line(name, survey.has_faults(), laid.puzzle.size)]
    + Topic.all.flat_map(topic => section(topic, survey.found))
    + shape_sections(survey)
    + titled("Grid", drawing(laid, square => "{symbol(laid.at(square))}"))
    + titled("Blank grid", blank_grid(survey))
}

fn shape_sections(survey: Survey) -> List<Text> {
  titled("Answers that fall short of their run", survey.shortfalls.map(short => shortfall(short)))
    + titled("Runs with no clue", survey.unclued_runs.map(run => unclued_run(run)))
    + titled("Answers cut off from the rest", survey.cut_off.map(clue => clue.label()))
    + titled("Wrong clue numbers", survey.wrong_numbers.map(wrong => wrong_number(wrong)))
}

fn shortfall(short: Shortfall) -> Text {
  "{short.clue.label()} fills {short.length} of {short.run_length} squares"
}

fn unclued_run(run: Run) -> Text {
  "row {run.start.row}, column {run.start.column}: {run.length} squares {run.direction.name}"
}

fn wrong_number(wrong: WrongNumber) -> Text {
  "{wrong.clue.label()} should be {wrong.right_number}"
}

// A faulty puzzle gets none, so that it can't be sent to print.
fn blank_grid(survey: Survey) -> List<Text> {
  if survey.has_faults() { return [] }

  // The numbers count up from 1, so the highest is how many there are.
  width = "{survey.numbers.size}".size
  drawing(survey.board, square => blank_square(survey, square, width))
}

fn blank_square(survey: Survey, square: Square, width: Size) -> Text {
  if survey.numbers.get(square) is some(number) { return "{number}".pad_start(width) }
  if survey.board.is_white(square) { "_".repeat(width) } else { "#".repeat(width) }
}

fn drawing(laid: Board, show: fn(Square) -> Text) -> List<Text> {
  List.filled_by(laid.rows, above => {
    row_line(List.filled_by(laid.columns, at => show(Square { row: above + 1, column: at + 1 })))
  })
}

// The right-to-left marks keep column 1 on the right of her screen.
fn row_line(squares: [Text]) -> Text { "\u{200f}{squares.join(" ")}\u{200f}" }

fn symbol(content: Content) -> Char {
  match content {
    :black => '#'
    :letter(letter) => letter
    :clash => '?'
  }
}
