// Whole runs on maps whose notes hold a side, a total or a setting, in ( ) or outside them.
import ./marking { mark }
import ./page { Flaw }
import ./samples { map_of, marked_or_flaw }
import ./sides { Side }

// Plugs A 1 1 on a map that has this as its first line. Returns the new map, or else the flaw.
fn plugged_under(heading: Str) -> Text {
  marked_or_flaw("{heading}\n{map_of(["o o o o"])}", "plug A 1 1")
}

test "however a setting is damaged around its side, no tube is plugged from the other end" {
  setting = "[{each("", "A ")}numbering: @]"
  at = each(0..setting.size)
  if setting[at] == '@' { return }
  damaged = setting[..at] + each("", "x", " x ", "(", ")", "[", "]") + setting[at + each(0, 1)..]
  heading = damaged.replace("@", "outlet-left")
  outcome = plugged_under(heading)
  expect outcome.starts_with("line 1, ") or outcome == "{heading}\n{map_of(["o o o X"])}"
}

table Piece | text: Str {
  open      | "("
  close     | ")"
  space     | " "
  word      | "from"
  remark    | "[see 4]"
  bracket   | "[see "
  closing   | "]"
}

fn text_of(pieces: [Piece]) -> Text { pieces.map(piece => piece.text).join("") }

// Takes out an innermost ( ), with all that's in it, until there are none.
fn outside_parentheses(line: Str) -> Text {
  for close, byte in line.bytes {
    if byte == ')' and line[..close].find_last('(') is some(open) {
      return outside_parentheses(line[..open] + line[close + 1..])
    }
  }

  line
}

test "a side in any note is refused, just when it isn't in ( )" (
  before: List<Piece>,
  side: Side,
  is_in_capitals: Bool,
  after: List<Piece>,
) {
  (left, right) = (text_of(before), text_of(after))
  heading = left + (if is_in_capitals { side.label.upper_ascii() } else { side.label }) + right
  outcome = plugged_under(heading)
  if outside_parentheses("{left}@{right}").has('@') {
    expect outcome.starts_with("line 1, column {left.size + 1}: ")
    expect outcome.contains("[numbering: {side.label}]")
  } else {
    expect outcome == "{heading}\n{map_of(["X o o o"])}"
  }
}

test "a side is found in a note wherever that is, and beside whatever isn't one" {
  (old_text, new_text, place) = each(
    ("|\n", "| inlet-right\n", "line 2, column 37"),
    ("+\n01", "+inlet-right\n01", "line 1, column 36"),
    ("+\n   +", "+\n+- inlet-right -+\n   +", "line 4, column 4"),
    ("+\n   +", "+\n(see\ninlet-right)\n   +", "line 5, column 1"),
    ("+\n   +", "+\n[numbering: inlet-right]inlet-\u{200b}right\n   +", "line 4, column 25"),
    ("+\n   +", "+\n[tubes:]inlet-right[tubes: 4]\n   +", "line 4, column 9"),
  )
  map = map_of(["o o o o"]).bytes.replace_first(old_text, new_text)
  expect mark(map, "") fails Flaw {
    message: "{place}: a side in a note sets no numbering: write [numbering: inlet-right], "
      + "or for one bundle [A numbering: inlet-right], or put the side in ( )",
  }
}

test "a bundle can be named after a side" {
  map = "[Inlet-left plugged: 0] [inlet-left numbering: outlet-left]\n"
    + map_of(["o o o o"])
      .replace("A inlet ---------", "inlet-left inlet ")
      .replace("A outlet ---------", "inlet-left outlet ")
  expect mark(map, "plug inlet-left 1 1").map.utf8_lossy()
    == map.replace(": 0]", ": 1]").replace("|o o o o", "|o o o X").replace("o o o o|", "X o o o|")
}

// `refreshed` and `row` are what the map has once A 1 1 is plugged.
table Record     | text: Str                    | refreshed: Str               | row: Str {
  total          | "[plugged: 3]"               | "[plugged: 1]"               | "X o o o"
  blank_total    | "[A tubes: ]"                | "[A tubes:4]"                | "X o o o"
  right_total    | "[tubes: 4]"                 | "[tubes: 4]"                 | "X o o o"
  setting        | "[numbering: outlet-left]"   | "[numbering: outlet-left]"   | "o o o X"
  bundle_setting | "[a numbering: inlet-right]" | "[a numbering: inlet-right]" | "o o o X"
}

test "any total or setting is refused in ( ), and takes effect anywhere else" (
  before: List<Piece>,
  record: Record,
  after: List<Piece>,
) {
  (left, right) = (text_of(before), text_of(after))
  outcome = plugged_under(left + record.text + right)
  if outside_parentheses("{left}@{right}").has('@') {
    expect outcome == "{left}{record.refreshed}{right}\n{map_of([record.row])}"
  } else {
    expect outcome.starts_with("line 1, column {left.size + 1}: ")
    expect outcome.ends_with("note: take out either the ( ) or the [ ]")
  }
}

test "an old record is refused as one, though it no longer fits the map" {
  record = each("numbering: inlet-left", "B numbering: inlet-left", "B plugged: 3", "row tubes: 3")
  outcome = plugged_under("[numbering: outlet-left] (2019: [{record}])")
  expect outcome.starts_with("line 1, column 33: ") and outcome.contains("is in ( )")
}

test "( ) end with their line" {
  expect plugged_under("(2019:\n[plugged: 3])") == "(2019:\n[plugged: 1])\n{map_of(["X o o o"])}"
}
