import ./drawing { read_drawing }
import ./samples { flaw_in }

const two_views = """
    +- Bundle A inlet --+    +- Bundle A outlet -+
  1 | o X # o           |  1 |           o # X o |
  2 |o o o|o            |  2 |            o|o o o|
    +-------------------+    +-------------------+
  """

test "a mark is drawn in both views, mirrored" {
  var page = Page.new(two_views), bundle = copy read_drawing(page).bundles[0]
  bundle.sheet.lines[0].cells[3] = :tube(:sound)
  bundle.sheet.lines[1].cells[0] = :tube(:plugged)
  bundle.sheet.lines[1].cells[6] = :tube(:inspect)
  bundle.draw(edit page)
  expect page.bytes.utf8() == """
      +- Bundle A inlet --+    +- Bundle A outlet -+
    1 | o o # o           |  1 |           o # o o |
    2 |X o o|?            |  2 |            ?|o o X|
      +-------------------+    +-------------------+
    """
}

test "views that aren't mirror images are refused" {
  expect flaw_in(two_views.replace("o # X o", "o # o X"))
    == "line 2, column 5: the inlet view has a sound tube, but the outlet view has a plugged tube at line 2, column 46"
  expect flaw_in(two_views.replace("o # X o", "o   X o"))
    == "line 2, column 9: the inlet view has a support, but the outlet view has a gap at line 2, column 42"
  expect flaw_in(two_views.replace("  o # X o", "o o # X o"))
    == "line 2, column 13: the inlet view has a gap, but the outlet view has a sound tube at line 2, column 38"
  expect flaw_in(two_views.replace("|  2 |", "|  3 |"))
    == "line 3, column 28: row 3 is row 2 in the inlet view"
  expect flaw_in(two_views.replace("|  2 |", "|  1 |"))
    == "line 3, column 28: row 1 is row 2 in the inlet view"
}

test "the views may differ in an inspection mark, or in how a support is drawn" {
  expect flaw_in(two_views.replace("o # X o", "? = X o")) == "no flaw"
}

fn empty_frame(title: Str) -> Text { "+- {title} -+\n+{"-".repeat(title.size + 4)}+\n" }

test "each bundle needs one view of each end, of the same size" {
  expect flaw_in("notes") == "no frame has a title such as +- Bundle A inlet -+"
  expect flaw_in(empty_frame("Bundle B inlet")) == "line 1, column 1: bundle B has no outlet view"
  expect flaw_in(empty_frame("Bundle B outlet")) == "line 1, column 1: bundle B has no inlet view"
  expect flaw_in(empty_frame("Bundle a inlet") + two_views)
    == "line 3, column 3: bundle A already has an inlet view, at line 1, column 1"
  expect flaw_in(empty_frame("Bundle B inlet") + empty_frame("Bundle B outlet"))
    == "line 3, column 1: this frame isn't the same size as the inlet's, at line 1, column 1"

  shorter = empty_frame("Bundle B inlet ")
  taller = empty_frame("Bundle B outlet").replace("+\n+", "+\n|{" ".repeat(19)}|\n+")
  expect flaw_in(shorter + taller)
    == "line 3, column 1: this frame isn't the same size as the inlet's, at line 1, column 1"
}

test "both views have to have a hole" {
  expect flaw_in(two_views.replace("o X # o  ", "o X # o ."))
    == "line 2, column 13: the inlet view has a hole, but the outlet view has a gap at line 2, column 38"
  expect flaw_in(two_views.replace("o # X o", "o # X ."))
    == "line 2, column 5: the inlet view has a sound tube, but the outlet view has a hole at line 2, column 46"
}
