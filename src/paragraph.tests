test "a paragraph is as high as its lines are many, even if it's empty" {
  (text, expected) =
    each(("", ""), ("Paint", "Paint"), ("Paint the hall", "Paint the|hall"), ("A\nB", "A|B"))
  expect lines(text, 10).join("|") == expected and height(text, 10) == lines(text, 10).size
}
