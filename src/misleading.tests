// The tests of a side in a note are in notes.tests.
import ./marking { mark }
import ./samples { flaw_in, map_of }
import ./views { find_views, one_view }

// This is the outlet that goes with `one_view`.
const other_view = """
    +- Bundle A outlet +
  1 |          ? # X o |
  2 |           o|o o o|
    +------------------+
  """

fn with_other_view(text: Str) -> Text { "{text}\n{other_view}" }

const boxed_frame = "a frame is drawn with +, - and |, not with box-drawing characters"

// What can be written left of a row's number, which @ stands for.
table Margin   | text: Str              | offers_another_number: Bool {
  nothing      | ""                     | false
  count        | "7"                    | true
  zero         | "0"                    | true
  huge         | "99999999999999999999" | true
  after_a_bar  | "x|8"                  | true
  after_own    | "@ 7"                  | true
  own          | "@"                    | false
  own_padded   | "00@"                  | false
  before_own   | "7 @"                  | false
  before_a_bar | "7 |"                  | false
  before_word  | "7 tubes"              | false
  name         | "N7"                   | false
  bracketed    | "(7)"                  | false
  date         | "2019-07"              | false
}

table Gap | text: Str {
  space   | " "
  spaces  | "   "
  tab     | "\t"
}

// The view has a row of tubes, a row of holes and a baffle, each with its line's number.
fn view_with_margins(end: Str, margins: [Margin; 3], gap: Gap) -> Text {
  indent = " ".repeat(32)
  var view = "{indent}+{"- Bundle A {end} ".pad_end(19, '-')}+\n"
  for y, drawing in ["o o", ". .", "==="] {
    margin = "{margins[y].text}{gap.text}@".replace("@", "{y + 1}")
    view.add("{margin}{"\t".repeat(4 - Page.new(margin).lines[0].size / 8)}")
    view.add("|        {drawing}        |\n")
  }

  view + "{indent}+{"-".repeat(19)}+\n"
}

// Titles between box-drawing characters.

test "a title is refused between box-drawing characters, and is a note between any others" {
  map = with_other_view(one_view)
  for code in 0x80..0x3000 {
    character = Char.of(u32(code)) else continue
    expected = if 0x2500 <= code <= 0x257f { "line 1, column 1: {boxed_frame}" } else { "no flaw" }
    expect (code, flaw_in("{character} Bundle B inlet ─\n{map}")) == (code, expected)
    expect (code, flaw_in("─ Bundle B inlet {character}\n{map}")) == (code, expected)
  }
}

test "a boxed title is refused however it's typed, and wherever it is" {
  title = each("Bundle B inlet", "BUNDLE 1-a.2 Outlet", "bundle  b\tin\u{200b}let")
  (before, column) = each(("", 1), ("復水\t│ key ", 15), ("1 | é | ", 9))
  boxed = "{before}╡{each("", "   ", "\t")}{title}{each("", "   ")}╞{each("", "═╗ note", "\r\n")}"
  expect flaw_in(boxed) == "line 1, column {column}: {boxed_frame}"
  expect flaw_in("{one_view}\n{boxed}") == "line 6, column {column}: {boxed_frame}"
}

test "a box that holds anything but a title is a note" {
  note = each(
    "│ Bundle A inlet valve │",
    "│ see Bundle A inlet │",
    "│ Bundle A inlet ° │",
    "│ Bundle A │ inlet │",
    "│ Bundle inlet │",
    "│ Bundle # inlet │",
    "│ Bundle A intel │",
    "│ Pump A inlet │",
    "│ Bundle A inlet\n│",
    "Bundle A inlet ─►",
  )
  expect find_views(Page.new("{one_view}\n{note}")) == find_views(Page.new(one_view))
  expect flaw_in(with_other_view("{one_view}\n{note}")) == "no flaw"
}

test "a frame that's only partly in box-drawing characters is told how to draw one" {
  expect flaw_in(one_view.replace("- Bundle A inlet -", "─ Bundle A inlet ─"))
    == "line 2, column 4: {boxed_frame}"
}

test "a boxed title is still refused if a stray byte keeps the page from being UTF-8" {
  map = concat(["│ Bundle B inlet │\n9", [0xb0], "C"])
  expect flaw_in(map) == "line 1, column 3: {boxed_frame}"
}

// Stray rows.

test "a box with another title is a note" {
  key = """
      +- Key to symbols -+
    1 | o sound          |
      | o X ?            |
      +------------------+
    """
  expect find_views(Page.new(key)).is_empty()
  expect flaw_in(with_other_view("{key}\n{one_view}")) == "no flaw"
}

test "numbered rows of tubes under another title are refused" {
  title = each("- Key to symbols -", "- Bundel A inlet -", "= Bundle A inlet =")
  expect flaw_in(one_view.replace("- Bundle A inlet -", title))
    == "line 3, column 3: this row isn't in a frame with a title such as +- Bundle A inlet -+"
}

test "a stray row is refused whichever side of a real view it's on" {
  (stray, message) =
    ("  |\n1 |o o|\n", "this row isn't in a frame with a title such as +- Bundle A inlet -+")
  expect flaw_in(stray + one_view) == "line 2, column 3: {message}"
  expect flaw_in(one_view + "\n" + stray) == "line 7, column 3: {message}"
  expect flaw_in(one_view.replace("pulled 2019,", "7 |o o|")) == "line 3, column 26: {message}"
}

test "a note is no frame, though it has a bundle's name or touches one" {
  expect flaw_in(with_other_view(one_view + "\nsee A + bundle B + C")) == "no flaw"
  expect flaw_in(with_other_view(one_view + "\n{" ".repeat(each(2, 21))}| a leader line"))
    == "no flaw"
}

test "rows under a mistyped title are refused, though each has a hole" {
  map = one_view.replace("o X #", ". X #").replace("|o o o", "|o . o")
  expect flaw_in(
    map.replace("- Bundle A inlet -", each("- Bundel A inlet -", "= Bundle A inlet ="))
  ) == "line 3, column 3: this row isn't in a frame with a title such as +- Bundle A inlet -+"
}

test "dots in a note or a table aren't holes" {
  note = each(
    "1 | o . o |",
    "2019 | X... |",
    "+---+---+---+ leaks\n| 3 | . | X |\n+---+---+---+",
    "  +- Key -+\n1 | . . . |\n  +-------+",
  )
  expect flaw_in(with_other_view(each("{note}\n{one_view}", "{one_view}\n{note}"))) == "no flaw"
}

// Two numbers beside a row.

test "a map is refused just when both views leave a row's number in doubt" (
  inlet: [Margin; 3],
  outlet: [Margin; 3],
  gaps: [Gap; 2],
) {
  map = view_with_margins("inlet", inlet, gaps[0]) + view_with_margins("outlet", outlet, gaps[1])
  if [0, 1].first_where(y => inlet[y].offers_another_number and outlet[y].offers_another_number)
      is some(y) {
    expect flaw_in(map).starts_with("line {y + 2}, ") and flaw_in(map).contains("two numbers")
  } else {
    expect mark(map, "").before[0].sheet.lines.map(line => line.row) == [1, 2, none]
  }
}

test "a line of holes that has no number in one view has no second number there" {
  inlet = view_with_margins("inlet", [:nothing, :count, :nothing], :space)
  outlet = view_with_margins("outlet", [:nothing, :count, :nothing], :space).replace("7 2", "7 x")
  expect flaw_in(inlet + outlet) == "no flaw"
}

// Wide spacing.

test "wide spaces are gaps if no row has three tubes, or any row has two that are close" {
  picture: List<Text> = each(["o   o", "  o   X"], ["o   o   o", "", "      ? X"], ["o   o   o|o"])
  expect flaw_in(map_of(picture)) == "no flaw"
}

test "lines without tubes are gaps if there are just two rows, or any two adjoin" {
  picture: List<Text> = each(["o o", "", "o o", "", "==="], ["o o", "", "o o", "", "o", "      X"])
  expect flaw_in(map_of(picture)) == "no flaw"
}

test "a support counts as neither a tube nor a row in a bundle's spacing" {
  expect flaw_in(map_of(["o # X # ?"]))
    == "line 1, column 4: bundle A's spacing is too wide: draw a row's tubes two columns apart"
  expect flaw_in(map_of(["o", "===", "X", "===", "?"]))
    == "line 1, column 4: bundle A's spacing is too wide: draw its rows on adjoining lines"
}

test "a hole is a gap in a bundle's spacing" {
  expect flaw_in(map_of(["o . o . o"])).contains("spacing is too wide")
  expect flaw_in(map_of(["o", ".", "o", ".", "o"])).contains("spacing is too wide")
  expect flaw_in(map_of(["o   .   o", "", ".", "", "o"])) == "no flaw"
}
