// A slow and obvious version of what `grid` adds to `check`, for grid.tests to compare with. It
// calls nothing of the program's. Answers that are placed at random are hardly ever sound, so a
// puzzle starts as the runs of a pattern, rightly numbered, and then gets a few slips.

const side = 12  // No answer reaches this row or column.

type Cell = (Int, Int)  // a row and a column
type Small = Int where 1 <= it <= 5

type Slip =
  | drop(u8)
  | renumber(u8, Small)
  | lengthen(u8)
  | misspell(u8)
  | repeat(u8)
  | add(Bool, Small, Small, Small)  // whether it's across, its row, its column and its length

type Slips = List<Slip> where it.size <= 3
pub data Draft { black: List<(Small, Small)>, rows: Small, columns: Small, slips: Slips }

// `faults` has the shape's sections. `blank` is only printed if the puzzle is sound.
pub data Case { puzzle: Text, count: Int, faults: Text, grid: Text, blank: Text }

data Line { number: Int, is_across: Bool, cells: List<Cell>, is_misspelled: Bool = false }

fn Line.way(self) -> Str {
  if @is_across { "across" } else { "down" }
}

fn Line.label(self) -> Text { "{@number} {@way()}" }

fn Line.letter(self, cell: Cell) -> Text {
  if @is_misspelled and cell == @cells[0] { return "ת" }
  "{"אבגדהוז".char_list()[(cell.0 * 3 + cell.1) % 7]}"
}

fn all_cells() -> List<Cell> {
  List.filled_by(side * side, at => (at / side + 1, at % side + 1))
}

fn next(cell: Cell, is_across: Bool, steps: Int = 1) -> Cell {
  if is_across { (cell.0, cell.1 + steps) } else { (cell.0 + steps, cell.1) }
}

fn runs_in(white: [Cell]) -> List<Line> {
  var runs = List<Line>()
  for start in all_cells() {
    for is_across in [true, false] {
      var cells = List<Cell>()
      while white.has(next(start, is_across, cells.size)) {
        cells.push(next(start, is_across, cells.size))
      }

      if cells.size >= 2 and not white.has(next(start, is_across, -1)) {
        runs.push(Line { number: 0, is_across, cells })
      }
    }
  }

  runs
}

fn number_at(cell: Cell, answers: [Line]) -> Int {
  all_cells().count(other => other <= cell and answers.any(answer => answer.cells[0] == other))
}

fn answers_of(draft: Draft) -> List<Line> {
  white = all_cells().filter(cell => {
    cell.0 <= draft.rows
      and cell.1 <= draft.columns
      and not draft.black.any(black => black.0 == cell.0 and black.1 == cell.1)
  })

  runs = runs_in(white)
  var answers = runs.map(run => Line { ..run, number: number_at(run.cells[0], runs) })
  if answers.is_empty() {
    answers.push(Line { number: 1, is_across: true, cells: [(1, 2)] })
  }

  for at, slip in draft.slips {
    unused = 100 * (at + 1)
    size = answers.size
    match slip {
      :drop(which) => if size > 1 { _ = answers.remove(which % size) }
      :renumber(which, number) => answers[which % size].number = unused + number
      :lengthen(which) => {
        edit answer = answers[which % size]
        answer.cells.push(next(answer.cells[0], answer.is_across, answer.cells.size))
      }
      :misspell(which) => answers[which % size].is_misspelled = true
      :repeat(which) => answers.push(Line { ..answers[which % size], number: unused })
      :add(is_across, row, column, length) => {
        cells = List.filled_by(length, steps => next((row, column), is_across, steps))
        answers.insert(0, Line { number: unused, is_across, cells })
      }
    }
  }

  answers
}

// Each white square takes the name of any earlier-named neighbor, until no name changes. So a piece
// ends up named by its first square.
fn piece_names(white: [Cell]) -> List<Int> {
  var names = List.filled_by(white.size, at => at), has_changed = true
  while has_changed {
    has_changed = false
    for a, one in white {
      for b, other in white {
        if (one.0 - other.0).abs() + (one.1 - other.1).abs() == 1 and names[b] < names[a] {
          names[a] = names[b]
          has_changed = true
        }
      }
    }
  }

  names
}

fn faults_of(answers: [Line], white: [Cell]) -> Text {
  runs = runs_in(white)
  names = piece_names(white)
  var main = 0
  for name in 0..white.size {
    if names.count(other => other == name) > names.count(other => other == main) { main = name }
  }

  var short = "", unclued = "", cut_off = "", one_letter = "", misnumbered = ""
  for answer in answers {
    for run in runs {
      if lies_in(answer, run) and run.cells.size > answer.cells.size {
        short += "    {answer.label()} fills {answer.cells.size} of {run.cells.size} squares\n"
      }
    }

    if answer.cells.any(cell => names[white.find(cell) else panic("it's white")] != main) {
      cut_off += "    {answer.label()}\n"
    }

    if answer.cells.size == 1 { one_letter += "    {answer.label()}\n" }

    number = number_at(answer.cells[0], answers)
    if answer.number != number { misnumbered += "    {answer.label()} should be {number}\n" }
  }

  for run in runs {
    if answers.any(answer => lies_in(answer, run)) { continue }
    (row, column) = run.cells[0]
    unclued += "    row {row}, column {column}: {run.cells.size} squares {run.way()}\n"
  }

  first_four = titled("Answers that fall short of their run", short)
    + titled("Runs with no clue", unclued)
    + titled("Answers cut off from the rest", cut_off)
    + titled("Answers of one letter", one_letter)
  if first_four == "" { titled("Wrong clue numbers", misnumbered) } else { first_four }
}

fn lies_in(answer: Line, run: Line) -> Bool {
  answer.is_across == run.is_across and answer.cells.all(cell => run.cells.has(cell))
}

fn drawn(white: [Cell], show: fn(Cell) -> Text) -> Text {
  var text = ""
  for row in 1..side {
    if not white.any(cell => cell.0 >= row) { break }
    text += "    \u{200f}{show((row, 1))}"
    for column in 2..side {
      if white.any(cell => cell.1 >= column) { text += " {show((row, column))}" }
    }

    text += "\u{200f}\n"
  }

  text
}

pub fn work_out(draft: Draft) -> Case {
  answers = answers_of(draft)
  var puzzle = "", width = 0
  for answer in answers {
    (row, column) = answer.cells[0]
    word = answer.cells.map(cell => answer.letter(cell)).join("")
    puzzle += "{answer.label()} {row} {column} ({answer.cells.size}) {word}\n"
    width = max(width, "{answer.number}".size)
  }

  white = all_cells().filter(cell => answers.any(answer => answer.cells.has(cell)))
  grid = drawn(white, cell => {
    held = answers.filter(answer => answer.cells.has(cell)).map(answer => answer.letter(cell))
    if held.is_empty() { "#" } else if held.all(one => one == held[0]) { held[0] } else { "?" }
  })

  blank = drawn(white, cell => {
    if answers.first_where(answer => answer.cells[0] == cell) is some(answer) {
      return " ".repeat(width - "{answer.number}".size) + "{answer.number}"
    }

    if white.has(cell) { "_".repeat(width) } else { "#".repeat(width) }
  })

  Case {
    puzzle,
    count: answers.size,
    faults: faults_of(answers, white),
    grid: titled("Grid", grid),
    blank: titled("Blank grid", blank),
  }
}

fn titled(title: Str, items: Str) -> Text {
  if items == "" { "" } else { "  {title}:\n{items}" }
}
