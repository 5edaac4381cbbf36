import ./marking { mark }
import ./page { Flaw }
import ./samples { map_of }
import ./sides { Side }

// Plugs A 1 1 on a map that has this as its first line. Returns the new map, or else the flaw.
fn plugged_under(heading: Str) -> Text {
  marking = mark("{heading}\n{map_of(["o o o o"])}", "plug A 1 1") catch Flaw(flaw) {
    return flaw.message
  }

  marking.map.utf8_lossy()
}

test "however a setting is damaged around its side, no tube is plugged from the other end" {
  setting = "[{each("", "A ")}numbering: @]"
  at = each(0..setting.size)
  if setting[at] == '@' { return }
  damaged = setting[..at] + each("", "x", " x ", "(", ")", "[", "]") + setting[at + each(0, 1)..]
  heading = damaged.replace("@", "outlet-left")
  outcome = plugged_under(heading)
  expect outcome.starts_with("line 1, ") or outcome == "{heading}\n{map_of(["o o o X"])}"
}

table Piece | text: Str {
  open      | "("
  close     | ")"
  space     | " "
  word      | "from"
  remark    | "[see 4]"
  bracket   | "[see "
  closing   | "]"
}

fn text_of(pieces: [Piece]) -> Text { pieces.map(piece => piece.text).join("") }

// Takes out an innermost ( ), with all that's in it, until there are none.
fn outside_parentheses(line: Str) -> Text {
  for close, byte in line.bytes {
    if byte == ')' and line[..close].find_last('(') is some(open) {
      return outside_parentheses(line[..open] + line[close + 1..])
    }
  }

  line
}

test "a side in any note is refused, just when it isn't in ( )" (
  before: List<Piece>,
  side: Side,
  is_in_capitals: Bool,
  after: List<Piece>,
) {
  (left, right) = (text_of(before), text_of(after))
  heading = left + (if is_in_capitals { side.label.upper_ascii() } else { side.label }) + right
  outcome = plugged_under(heading)
  if outside_parentheses("{left}@{right}").has('@') {
    expect outcome.starts_with("line 1, column {left.size + 1}: ")
    expect outcome.contains("[numbering: {side.label}]")
  } else {
    expect outcome == "{heading}\n{map_of(["X o o o"])}"
  }
}
