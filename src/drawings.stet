// Words what `grid` adds to a puzzle's report.
part of report

pub fn with_grid(name: Str, found: Findings, laid: Board) -> List<Text> {
  findings(name, found) + drawing("Grid", laid, square => "{symbol(laid.at(square))}")
}

fn drawing(title: Str, laid: Board, show: fn(Square) -> Text) -> List<Text> {
  var lines: List<Text> = ["  {title}:"]
  for row in 1..=laid.rows {
    lines.push(row_line(List.filled_by(laid.columns, at => show(Square { row, column: at + 1 }))))
  }

  lines
}

// The right-to-left marks keep column 1 on the right of her screen.
fn row_line(squares: [Text]) -> Text { item_line("\u{200f}{squares.join(" ")}\u{200f}") }

fn symbol(content: Content) -> Char {
  match content {
    :black => '#'
    :letter(letter) => letter
    :clash => '?'
  }
}
