test "blank lines and comments are skipped, whatever can't be seen in them, and still counted" {
  unseen = each("", " \t", "\u{a0}", "\u{200f}", "\u{2067} \u{2069}")
  expect with_content("{unseen}\n{unseen}# ים\nים # אם\r\n")
    == [Line { number: 3, text: "ים # אם" }]
}

expect plain("\u{200f} 1\u{a0}מאוזן\u{200e}\t2 ") == "1 מאוזן 2"

test "each kind of line break ends one line" {
  end = each("\n", "\r\n", "\r", "\u{b}", "\u{c}", "\u{85}", "\u{2028}", "\u{2029}")
  expect with_content("# a{end}ים{end}{end}אם{end}")
    == [Line { number: 2, text: "ים" }, Line { number: 4, text: "אם" }]
}
