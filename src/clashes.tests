import ./geometry { Number }

fn place(direction: Direction, row: Number, column: Number, text: Str) -> Placed {
  Placed { start: Square { row, column }, direction, contents: text.char_list() }
}

fn clash_at(first: Size, second: Size, row: Int, column: Int) -> Clash {
  Clash { first, second, square: Square { row, column } }
}

test "two answers clash where they cross with different letters" {
  across = place(:across, 2, 1, "אבג")
  expect among([across, place(:down, 1, 3, "דגל")]) == []
  expect among([across, place(:down, 1, 2, "דגל")]) == [clash_at(0, 1, 2, 2)]
}

test "an answer that stops one square short crosses nothing" {
  expect among([place(:across, 1, 1, "אב"), place(:down, 1, 3, "דג")]) == []
  expect among([place(:across, 3, 1, "אב"), place(:down, 1, 1, "דג")]) == []
}

test "an answer that runs into the next one in its row clashes with it" {
  expect among([place(:across, 1, 4, "דג"), place(:across, 1, 1, "שולחנ")])
    == [clash_at(0, 1, 1, 4), clash_at(0, 1, 1, 5)]
}

test "the far corner of the largest grid works" {
  last = 1_000_000_000
  expect among([place(:across, last, last, "אב"), place(:down, last, last, "דג")])
    == [clash_at(0, 1, last, last)]
}
