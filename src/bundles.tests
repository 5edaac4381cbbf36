import ./samples { map_of }

const two_views = """
    +- Bundle A inlet --+    +- Bundle A outlet -+
  1 | o X # o           |  1 |           o # X o |
  2 |o o o|o            |  2 |            o|o o o|
    +-------------------+    +-------------------+
  """

fn flaw_in(text: Str) -> Text {
  _ = read_bundles(Page.new(text)) catch flaw { return flaw.message }
  "no flaw"
}

test "a mark is drawn in both views, mirrored" {
  var page = Page.new(two_views), bundle = read_bundles(page).remove(0)
  bundle.sheet.lines[0].cells[3] = :tube(:sound)
  bundle.sheet.lines[1].cells[0] = :tube(:plugged)
  bundle.sheet.lines[1].cells[6] = :tube(:inspect)
  bundle.draw(edit page)
  expect page.bytes.utf8() == """
      +- Bundle A inlet --+    +- Bundle A outlet -+
    1 | o o # o           |  1 |           o # o o |
    2 |X o o|?            |  2 |            ?|o o X|
      +-------------------+    +-------------------+
    """
}

test "views that aren't mirror images are refused" {
  expect flaw_in(two_views.replace("o # X o", "o # o X"))
    == "line 2, column 5: the inlet view has a sound tube, but the outlet view has a plugged tube at line 2, column 46"
  expect flaw_in(two_views.replace("o # X o", "o   X o"))
    == "line 2, column 9: the inlet view has a support, but the outlet view has a gap at line 2, column 42"
  expect flaw_in(two_views.replace("  o # X o", "o o # X o"))
    == "line 2, column 13: the inlet view has a gap, but the outlet view has a sound tube at line 2, column 38"
  expect flaw_in(two_views.replace("|  2 |", "|  3 |"))
    == "line 3, column 28: row 3 is row 2 in the inlet view"
  expect flaw_in(two_views.replace("|  2 |", "|  1 |"))
    == "line 3, column 28: row 1 is row 2 in the inlet view"
}

test "the views may differ in an inspection mark, or in how a support is drawn" {
  expect flaw_in(two_views.replace("o # X o", "? = X o")) == "no flaw"
}

fn empty_frame(title: Str) -> Text { "+- {title} -+\n+{"-".repeat(title.size + 4)}+\n" }

test "each bundle needs one view of each end, of the same size" {
  expect flaw_in("notes") == "no frame has a title such as +- Bundle A inlet -+"
  expect flaw_in(empty_frame("Bundle B inlet")) == "line 1, column 1: bundle B has no outlet view"
  expect flaw_in(empty_frame("Bundle B outlet")) == "line 1, column 1: bundle B has no inlet view"
  expect flaw_in(empty_frame("Bundle a inlet") + two_views)
    == "line 3, column 3: bundle A already has an inlet view, at line 1, column 1"
  expect flaw_in(empty_frame("Bundle B inlet") + empty_frame("Bundle B outlet"))
    == "line 3, column 1: this frame isn't the same size as the inlet's, at line 1, column 1"

  shorter = empty_frame("Bundle B inlet ")
  taller = empty_frame("Bundle B outlet").replace("+\n+", "+\n|{" ".repeat(19)}|\n+")
  expect flaw_in(shorter + taller)
    == "line 3, column 1: this frame isn't the same size as the inlet's, at line 1, column 1"
}

test "wide spaces are gaps if no row has three tubes, or any row has two that are close" {
  picture: List<Text> = each(["o   o", "  o   X"], ["o   o   o", "", "      ? X"], ["o   o   o|o"])
  expect flaw_in(map_of(picture)) == "no flaw"
}

test "lines without tubes are gaps if there are just two rows, or any two adjoin" {
  picture: List<Text> = each(["o o", "", "o o", "", "==="], ["o o", "", "o o", "", "o", "      X"])
  expect flaw_in(map_of(picture)) == "no flaw"
}

test "a support counts as neither a tube nor a row in a bundle's spacing" {
  expect flaw_in(map_of(["o # X # ?"]))
    == "line 1, column 4: bundle A's spacing is too wide: draw a row's tubes two columns apart"
  expect flaw_in(map_of(["o", "===", "X", "===", "?"]))
    == "line 1, column 4: bundle A's spacing is too wide: draw its rows on adjoining lines"
}

test "both views have to have a hole" {
  expect flaw_in(two_views.replace("o X # o  ", "o X # o ."))
    == "line 2, column 13: the inlet view has a hole, but the outlet view has a gap at line 2, column 38"
  expect flaw_in(two_views.replace("o # X o", "o # X ."))
    == "line 2, column 5: the inlet view has a sound tube, but the outlet view has a hole at line 2, column 46"
}

test "a hole is a gap in a bundle's spacing" {
  expect flaw_in(map_of(["o . o . o"])).contains("spacing is too wide")
  expect flaw_in(map_of(["o", ".", "o", ".", "o"])).contains("spacing is too wide")
  expect flaw_in(map_of(["o   .   o", "", ".", "", "o"])) == "no flaw"
}

// What can be written left of a row's number, which @ stands for.
table Margin   | text: Str              | offers_another_number: Bool {
  nothing      | ""                     | false
  count        | "7"                    | true
  zero         | "0"                    | true
  huge         | "99999999999999999999" | true
  after_a_bar  | "x|8"                  | true
  after_own    | "@ 7"                  | true
  own          | "@"                    | false
  own_padded   | "00@"                  | false
  before_own   | "7 @"                  | false
  before_a_bar | "7 |"                  | false
  before_word  | "7 tubes"              | false
  name         | "N7"                   | false
  bracketed    | "(7)"                  | false
  date         | "2019-07"              | false
}

table Gap | text: Str {
  space   | " "
  spaces  | "   "
  tab     | "\t"
}

// The view has a row of tubes, a row of holes and a baffle, each with its line's number.
fn view_with_margins(end: Str, margins: [Margin; 3], gap: Gap) -> Text {
  indent = " ".repeat(32)
  var view = "{indent}+{"- Bundle A {end} ".pad_end(19, '-')}+\n"
  for y, drawing in ["o o", ". .", "==="] {
    margin = "{margins[y].text}{gap.text}@".replace("@", "{y + 1}")
    view.add("{margin}{"\t".repeat(4 - Page.new(margin).lines[0].size / 8)}")
    view.add("|        {drawing}        |\n")
  }

  view + "{indent}+{"-".repeat(19)}+\n"
}

test "a map is refused just when both views leave a row's number in doubt" (
  inlet: [Margin; 3],
  outlet: [Margin; 3],
  gaps: [Gap; 2],
) {
  map = view_with_margins("inlet", inlet, gaps[0]) + view_with_margins("outlet", outlet, gaps[1])
  if [0, 1].first_where(y => inlet[y].offers_another_number and outlet[y].offers_another_number)
      is some(y) {
    expect flaw_in(map).starts_with("line {y + 2}, ") and flaw_in(map).contains("two numbers")
  } else {
    expect read_bundles(Page.new(map))[0].sheet.lines.map(line => line.row) == [1, 2, none]
  }
}

test "a line of holes that has no number in one view has no second number there" {
  inlet = view_with_margins("inlet", [:nothing, :count, :nothing], :space)
  outlet = view_with_margins("outlet", [:nothing, :count, :nothing], :space).replace("7 2", "7 x")
  expect flaw_in(inlet + outlet) == "no flaw"
}
