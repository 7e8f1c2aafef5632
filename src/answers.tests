test "a phrase's lengths are in reading order" {
  answer = convert("תֵּל אָבִיב־יָפוֹ")
  expect answer.squares == "תלאביביפו".char_list() and answer.lengths == [2, 4, 3]
}
