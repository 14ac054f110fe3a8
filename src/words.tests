test "a word ends at anything but a letter, its accents, a digit or _" {
  (text, word) = each(
    (" # a comment\n x_1y>2", "x_1y"),
    ("o\u{301}ro\u{301}i,", "órói"),
    ("e\u{302}\u{323}2", "\u{1ec7}2"),
    ("x1\u{301}", "x1"),
    ("x\u{fe0f}", "x"),
    ("\u{301}x", ""),
    ("(x)", ""),
  )
  var input = scan.new(text, scan.Comments { line: "#" })
  expect read(edit input).text == word
}

test "a keyword is accepted only as a whole word" {
  var input = scan.new(each("notað", "not_", "not\u{323}", "no"))
  expect not accept(edit input, "not") and input.offset() == 0
  input = scan.new(" not(")
  expect accept(edit input, "not") and input.rest == "("
}
