import ./page { Flaw }
import ./samples { sheet_of }

const one_view = """
  Cooling water + steam -- see + below
    +- Bundle A inlet -+
  1 | o X # ?          | pulled 2019, o X o
  2 |o o o|o           |
    +------------------+
  """

fn flaw_in(text: Str) -> Text {
  _ = find_views(Page.new(text)) catch flaw { return flaw.message }
  "no flaw"
}

test "a view is read from inside its frame" {
  expect find_views(Page.new(one_view)) == [
    View {
      bundle: "A",
      end: :inlet,
      frame: Frame { top: 2, left: 3, height: 2, width: 18 },
      drawn: sheet_of([" o X # ?          ", "o o o|o           "]),
    },
  ]
}

test "views can stand side by side, at different heights" {
  views = find_views(Page.new("""
       +- bundle 1-a INLET -+
    07 |o                   |  +- Bundle B outlet -+
       |====================|9 |\to              |
       +--------------------+  +-------------------+
    """))
  expect views.map(view => (view.bundle, view.end)) == [("1-A", :inlet), ("B", :outlet)]
  expect views[0].drawn.lines.map(line => line.row) == [7, none]
  expect views[1].drawn.locate(9, 1, :inlet_left).x == 4
}

test "a box with another title is a note" {
  expect find_views(Page.new("""
      +- Key to symbols -+
    1 | o sound          |
      | o X ?            |
      +------------------+
    """))
    .is_empty()
}

test "numbered rows of tubes under another title are refused" {
  title = each("- Key to symbols -", "- Bundel A inlet -", "= Bundle A inlet =")
  expect flaw_in(one_view.replace("- Bundle A inlet -", title))
    == "line 3, column 3: this row isn't in a frame with a title such as +- Bundle A inlet -+"
}

test "a stray row is refused whichever side of a real view it's on" {
  (stray, message) =
    ("  |\n1 |o o|\n", "this row isn't in a frame with a title such as +- Bundle A inlet -+")
  expect flaw_in(stray + one_view) == "line 2, column 3: {message}"
  expect flaw_in(one_view + "\n" + stray) == "line 7, column 3: {message}"
  expect flaw_in(one_view.replace("pulled 2019,", "7 |o o|")) == "line 3, column 26: {message}"
}

test "a note is no frame, though it has a bundle's name or touches one" {
  expect flaw_in(one_view + "\nsee A + bundle B + C") == "no flaw"
  expect flaw_in(one_view + "\n{" ".repeat(each(2, 21))}| a leader line") == "no flaw"
}

test "a tab can part a row's number from its frame" {
  views =
    find_views(Page.new("\t+- Bundle A inlet -+\n12\t|o                 |\n\t+------------------+"))
  expect views[0].drawn.lines[0].row == 12
}

test "a title that's nearly right is refused" {
  title = each("Bundle A intel", "Bundle   inlet", "Bundle # inlet", "Bundle A B out")
  expect flaw_in(one_view.replace("Bundle A inlet", title))
    == `line 2, column 3: expected a title such as "Bundle A inlet" or "Bundle A outlet"`
}

test "a broken frame is refused" {
  expect flaw_in(one_view.replace("# ? ", "# ?"))
    == "line 3, column 22: expected the frame's right side, |"
  expect flaw_in(one_view.replace("2 |", "2  "))
    == "line 4, column 3: expected the frame's left side, |, or its bottom edge, +---+"
  expect flaw_in(one_view.trim_suffix("+"))
    == "line 5, column 22: expected the frame's left side, |, or its bottom edge, +---+"
  expect flaw_in(one_view.replace("+------------------+", "+ o o o o o o o o  +"))
    == "line 5, column 4: expected the frame's left side, |, or its bottom edge, +---+"
  expect flaw_in(one_view + "\n3 |o o               |")
    == "line 5, column 3: the frame goes on below this edge: draw it as |---|"
}

test "a character that might be a mistyped tube is refused" {
  expect flaw_in(one_view.replace("o X #", "o {each("x", "O", "0", "ö", "*")} #"))
    == `line 3, column 7: expected a tube (o X ?), a hole (.), a support (# = | - + / \) or a space`
}

test "a setting inside a frame is refused" {
  expect flaw_in(one_view.replace("o X # ?    ", "[numbering]"))
    == "line 3, column 5: totals, numbering and notes go outside the frames"
}

test "a tube that's struck through is refused" {
  expect flaw_in(one_view.replace("o X #", "o {each("X\u{336}", "o\u{338}")} #"))
    == `line 3, column 7: expected a tube (o X ?), a hole (.), a support (# = | - + / \) or a space`
}

test "tubes that touch are refused" {
  expect flaw_in(one_view.replace("o X #", "oX  #"))
    == "line 3, column 6: tubes and holes in a row have to be at least two columns apart"
}

test "a hole that touches a tube or another hole is refused" {
  expect flaw_in(one_view.replace("o X #", "{each("o.", ".X", "..")}  #"))
    == "line 3, column 6: tubes and holes in a row have to be at least two columns apart"
  expect flaw_in(one_view.replace("o X #", "o|.# ")) == "no flaw"
}

test "a line that has only holes keeps its number, but needs none" {
  (margin, row) = each(("2 ", some(2)), ("  ", none))
  views = find_views(Page.new(one_view.replace("2 |o o o|o", "{margin}|. . .|.")))
  expect views[0].drawn.lines[1].row == row
}

test "rows under a mistyped title are refused, though each has a hole" {
  map = one_view.replace("o X #", ". X #").replace("|o o o", "|o . o")
  expect flaw_in(
    map.replace("- Bundle A inlet -", each("- Bundel A inlet -", "= Bundle A inlet ="))
  ) == "line 3, column 3: this row isn't in a frame with a title such as +- Bundle A inlet -+"
}

test "dots in a note or a table aren't holes" {
  note = each(
    "1 | o . o |",
    "2019 | X... |",
    "+---+---+---+ leaks\n| 3 | . | X |\n+---+---+---+",
    "  +- Key -+\n1 | . . . |\n  +-------+",
  )
  expect flaw_in(each("{note}\n{one_view}", "{one_view}\n{note}")) == "no flaw"
}

test "a row needs a number" {
  expect flaw_in(one_view.replace("2 |", "{each("  ", "R2", "-2", ".2")}|"))
    == "line 4, column 3: expected a row number left of the frame"
}

const boxed_frame = "a frame is drawn with +, - and |, not with box-drawing characters"

test "a title is refused between box-drawing characters, and is a note between any others" {
  for code in 0x80..0x3000 {
    character = Char.of(u32(code)) else continue
    expected = if 0x2500 <= code <= 0x257f { "line 1, column 1: {boxed_frame}" } else { "no flaw" }
    expect (code, flaw_in("{character} Bundle B inlet ─")) == (code, expected)
    expect (code, flaw_in("─ Bundle B inlet {character}")) == (code, expected)
  }
}

test "a boxed title is refused however it's typed, and wherever it is" {
  title = each("Bundle B inlet", "BUNDLE 1-a.2 Outlet", "bundle  b\tin\u{200b}let")
  (before, column) = each(("", 1), ("復水\t│ key ", 15), ("1 | é | ", 9))
  boxed = "{before}╡{each("", "   ", "\t")}{title}{each("", "   ")}╞{each("", "═╗ note", "\r\n")}"
  expect flaw_in(boxed) == "line 1, column {column}: {boxed_frame}"
  expect flaw_in("{one_view}\n{boxed}") == "line 6, column {column}: {boxed_frame}"
}

test "a box that holds anything but a title is a note" {
  note = each(
    "│ Bundle A inlet valve │",
    "│ see Bundle A inlet │",
    "│ Bundle A inlet ° │",
    "│ Bundle A │ inlet │",
    "│ Bundle inlet │",
    "│ Bundle # inlet │",
    "│ Bundle A intel │",
    "│ Pump A inlet │",
    "│ Bundle A inlet\n│",
    "Bundle A inlet ─►",
  )
  expect find_views(Page.new("{one_view}\n{note}")) == find_views(Page.new(one_view))
}

test "a frame that's only partly in box-drawing characters is told how to draw one" {
  expect flaw_in(one_view.replace("- Bundle A inlet -", "─ Bundle A inlet ─"))
    == "line 2, column 4: {boxed_frame}"
}

test "a boxed title is still refused if a stray byte keeps the page from being UTF-8" {
  page = Page.new(concat(["│ Bundle B inlet │\n9", [0xb0], "C"]))
  expect find_views(page) fails Flaw { message: "line 1, column 3: {boxed_frame}" }
}
