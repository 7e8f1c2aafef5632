test "the old helper strips the characters that it knows" {
  expect OldHelper.count("בית ספר") == OldCount { kept: "ביתספר", total: 6 }
  expect OldHelper.count("א.ב-ג'ד\"ה") == OldCount { kept: "אבגדה", total: 5 }
}

test "it keeps final forms, and counts vowel points and Hebrew punctuation" {
  expect OldHelper.count("שלום").kept == "שלום"
  expect OldHelper.count("שָׁלוֹם").total == 7
  expect OldHelper.count("צה\u{05f4}ל").total == 4
  expect OldHelper.count("בית־ספר").total == 7
}
