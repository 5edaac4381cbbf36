test "a bracket stops at its ], or else at the next [ or the end of its line" {
  page = Page.new("] [see [a] b] []\n[lost\n]")
  brackets = find_brackets(page)
  expect brackets.map(bracket => (bracket.span, bracket.inside.utf8_lossy(), bracket.is_closed))
    == [
      (Span { line: 0, open: 2, close: 7 }, "see ", false),
      (Span { line: 0, open: 7, close: 9 }, "a", true),
      (Span { line: 0, open: 14, close: 15 }, "", true),
      (Span { line: 1, open: 0, close: 5 }, "lost", false),
    ]
}

test "a bracket is in ( ) just when its [ is" {
  page = Page.new("([a]) [b] ([c) d] [e (f]) ([g]")
  expect find_brackets(page).map(bracket => bracket.is_in_parentheses)
    == [true, false, true, false, false]
}
