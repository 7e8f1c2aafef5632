test "blank lines and comments are skipped, whatever can't be seen in them, and still counted" {
  unseen = each("", " \t", "\u{a0}", "\u{200f}", "\u{2067} \u{2069}")
  expect with_content("{unseen}\n{unseen}# ים\nים # אם\r\n")
    == [Line { number: 3, text: "ים # אם" }]
}

expect plain("\u{200f} 1\u{a0}מאוזן\u{200e}\t2 ") == "1 מאוזן 2"
