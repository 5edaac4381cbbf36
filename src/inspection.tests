import ./samples { sheet_of }

// Expects just these marks, whether the tubes start with none or all have one.
fn expect_marks(picture: [Str]) {
  (from, to) = each(("?", "o"), ("o", "?"))
  start = picture.map(line => line.replace(from, to))
  expect with_inspection_marks(sheet_of(start.map(line => line[..]))) == sheet_of(picture)
}

test "among staggered rows, it takes four plugs out of six" {
  expect_marks([
    "o o o o o o o o o o",
    " o X X o o o X X o",
    "o X ? X o o X o o o",
    " o o o o o o o o o",
  ])
}

test "among rows that are in line, it takes three out of four, and diagonals don't count" {
  expect_marks([
    "o o o o o o o o o",
    "o o X o o X X X o",
    "o X ? X o X o o o",
    "o o o o o X o X o",
    "o o o o o o o o o",
  ])
}

test "at an edge, it takes most of the neighbors that there are" {
  expect_marks(["? X o", " X ?"])
  expect_marks(["o X o", " o o"])
  expect_marks(["? X"])
  expect_marks(["o"])
}

test "neighbors go by the drawing, and not by position numbers" {
  expect_marks(["X X       X X", " X         ?"])
  expect_marks(["X X X", "        o"])
}

test "a gap or an empty line parts tubes" {
  expect_marks(["X   o  X"])
  expect_marks(["X X", "", " o", "===", "X X"])
}

test "a support parts tubes, unless it only stands nearby" {
  expect_marks(["X|o#X"])
  expect_marks(["X/", "/o"])
  expect_marks(["X#", " ?"])
  expect_marks(["#X#", "#?#"])
}

test "a hole is nobody's neighbor, and no shield" {
  expect_marks([". ? X", " . ."])
  expect_marks(["X . o"])
  expect_marks(["X.", ".?"])
}
