import ./samples { sheet_of }

pub const one_view = """
  Cooling water + steam -- see + below
    +- Bundle A inlet -+
  1 | o X # ?          | pulled 2019, o X o
  2 |o o o|o           |
    +------------------+
  """

fn flaw_in(text: Str) -> Text {
  _ = find_views(Page.new(text)) catch flaw { return flaw.message }
  "no flaw"
}

test "a view is read from inside its frame" {
  expect find_views(Page.new(one_view)) == [
    View {
      bundle: "A",
      end: :inlet,
      frame: Frame { top: 2, left: 3, height: 2, width: 18 },
      drawn: sheet_of([" o X # ?          ", "o o o|o           "]),
    },
  ]
}

test "views can stand side by side, at different heights" {
  views = find_views(Page.new("""
       +- bundle 1-a INLET -+
    07 |o                   |  +- Bundle B outlet -+
       |====================|9 |\to              |
       +--------------------+  +-------------------+
    """))
  expect views.map(view => (view.bundle, view.end)) == [("1-A", :inlet), ("B", :outlet)]
  expect views[0].drawn.lines.map(line => line.row) == [7, none]
  expect views[1].drawn.locate(9, 1, :inlet_left).x == 4
}

test "a tab can part a row's number from its frame" {
  views =
    find_views(Page.new("\t+- Bundle A inlet -+\n12\t|o                 |\n\t+------------------+"))
  expect views[0].drawn.lines[0].row == 12
}

test "a title that's nearly right is refused" {
  title = each("Bundle A intel", "Bundle   inlet", "Bundle # inlet", "Bundle A B out")
  expect flaw_in(one_view.replace("Bundle A inlet", title))
    == `line 2, column 3: expected a title such as "Bundle A inlet" or "Bundle A outlet"`
}

test "a broken frame is refused" {
  expect flaw_in(one_view.replace("# ? ", "# ?"))
    == "line 3, column 22: expected the frame's right side, |"
  expect flaw_in(one_view.replace("2 |", "2  "))
    == "line 4, column 3: expected the frame's left side, |, or its bottom edge, +---+"
  expect flaw_in(one_view.trim_suffix("+"))
    == "line 5, column 22: expected the frame's left side, |, or its bottom edge, +---+"
  expect flaw_in(one_view.replace("+------------------+", "+ o o o o o o o o  +"))
    == "line 5, column 4: expected the frame's left side, |, or its bottom edge, +---+"
  expect flaw_in(one_view + "\n3 |o o               |")
    == "line 5, column 3: the frame goes on below this edge: draw it as |---|"
}

test "a character that might be a mistyped tube is refused" {
  expect flaw_in(one_view.replace("o X #", "o {each("x", "O", "0", "ö", "*")} #"))
    == `line 3, column 7: expected a tube (o X ?), a hole (.), a support (# = | - + / \) or a space`
}

test "a setting inside a frame is refused" {
  expect flaw_in(one_view.replace("o X # ?    ", "[numbering]"))
    == "line 3, column 5: totals, numbering and notes go outside the frames"
}

test "a tube that's struck through is refused" {
  expect flaw_in(one_view.replace("o X #", "o {each("X\u{336}", "o\u{338}")} #"))
    == `line 3, column 7: expected a tube (o X ?), a hole (.), a support (# = | - + / \) or a space`
}

test "tubes that touch are refused" {
  expect flaw_in(one_view.replace("o X #", "oX  #"))
    == "line 3, column 6: tubes and holes in a row have to be at least two columns apart"
}

test "a hole that touches a tube or another hole is refused" {
  expect flaw_in(one_view.replace("o X #", "{each("o.", ".X", "..")}  #"))
    == "line 3, column 6: tubes and holes in a row have to be at least two columns apart"
  expect flaw_in(one_view.replace("o X #", "o|.# ")) == "no flaw"
}

test "a line that has only holes keeps its number, but needs none" {
  (margin, row) = each(("2 ", some(2)), ("  ", none))
  views = find_views(Page.new(one_view.replace("2 |o o o|o", "{margin}|. . .|.")))
  expect views[0].drawn.lines[1].row == row
}

test "a row needs a number" {
  expect flaw_in(one_view.replace("2 |", "{each("  ", "R2", "-2", ".2")}|"))
    == "line 4, column 3: expected a row number left of the frame"
}
