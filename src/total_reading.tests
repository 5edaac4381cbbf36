import ./totals { refreshed, two_bundles, with_foot }
import ./tubesheet { Measure }

const no_colon = "this total has no colon: add one before its number, or put a note in ( )"
const no_bracket = "this total has no ]: add one after its number, or put a note in ( )"

fn with_margins(left: Str, middle: Str, right: Str) -> Text {
  two_bundles
    .replace("(left margin)", left)
    .replace("(the middle.)", middle)
    .replace("(right side.)", right)
}

fn good_label() -> Text {
  each("", "row ", "A ", " b\t") + each("tubes", "Plugged", "SOUND", "inspect")
}

test "notes aren't totals" {
  notes = "plugged: 12 (plugged: 12) [see drawing: A4] [12] [] [: 1] ]"
  expect with_foot(notes) == notes
  expect with_foot("{notes} [plugged: 12") == "line 7, column 61: {no_bracket}"
}

test "a row's total belongs to the view on its left, or else to the one on its right" {
  expect refreshed(with_margins("[row tubes: ]", "[row tubes: ]", "[row tubes: ]"))
    == with_margins("[row tubes:4]", "[row tubes:4]", "[row tubes:2]")
}

test "a row's total means that row, even if a bundle is named ROW" {
  map = with_margins("[row tubes: ]", "(the middle.)", "")
    .replace("- Bundle B inlet --", "- Bundle ROW inlet ")
    .replace("- Bundle B outlet -", "- Bundle ROW outlet")
  expect refreshed(map) == map.replace("[row tubes: ]", "[row tubes:4]")
}

test "a total that can't be worked out is refused" {
  expect with_foot("[row plugged: 1]") == "line 7, column 1: this total isn't beside a row"
  expect with_foot("[{each("C", "A B", "last year")} plugged: 1]")
    == `line 7, column 1: a total's label can only begin with "row" or with a bundle on the map`
  expect with_foot("[A pluged: 1]")
    == "line 7, column 1: a total counts tubes, plugged, sound or inspect: put a note in ( )"
  expect with_foot("[plugged:{each("1,200", "1 2", "n/a", "\t3", "-3")}]")
    == "line 7, column 1: expected only digits and spaces after this total's colon"
}

test "a number that's struck through isn't typed over" {
  expect with_foot("[plugged: 1\u{336}2\u{336}]")
    == "line 7, column 1: expected only digits and spaces after this total's colon"
}

test "a total with any good label is refused once it has lost its colon" {
  number = each("9", " 2019", "\t0 ", " 1 200", " 99999999999999999999")
  expect with_foot("[1] [{good_label()}{number}]") == "line 7, column 5: {no_colon}"
}

test "a total with any good label is refused once it has lost its closing bracket" {
  field = each(":", " : 9", ": see below")
  rest = each("", "\r\n]", " [tubes: 6]", "[")
  expect with_foot("[1] [{good_label()}{field}{rest}") == "line 7, column 5: {no_bracket}"
}

test "no total goes stale when any one character after its opening bracket is lost" {
  total = "[{each("", "A ", "B ")}{each(Measure.all).name}: 99]"
  lost = each(1..total.size)
  foot = with_foot(total[..lost] + total[lost + 1..] + each("", " [tubes: 6]"))
  expect foot.starts_with("line 7, column 1: ") or not foot.contains("9")
}

test "brackets are a note unless they begin with a good label and go on as a total does" {
  note = each(
    "[tubes 3-5 leak]",
    "[plugged in 2019]",
    "[Note: A plugged: 9]",
    "[Note: A plugged: 9",
    "[plugged 2019 leak]",
    "[A plugged ]",
    "[A plugged 9",
    "[C plugged 9]",
    "[C plugged: 9",
    "[A B plugged 9]",
    "[unplugged 9]",
    "[row 9]",
    "[see] plugged: 9",
    "[[1] plugged 9]",
    "(plugged 2019)",
  )
  expect with_foot(note) == note
}
