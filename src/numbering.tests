import ./brackets { find_brackets }
import ./page { Page }

fn sides_of_a_and_b(text: Str) -> (Side?, Side?) {
  settings = read_settings(find_brackets(Page.new(text)), ["A", "B"])
  (numbering_of("A", settings), numbering_of("B", settings))
}

fn flaw_in(text: Str) -> Text {
  _ = sides_of_a_and_b(text) catch flaw { return flaw.message }
  "no flaw"
}

test "a bundle's numbering wins over the condenser's, wherever each is" {
  (whole, own) = ("[numbering: inlet-right]", "[B numbering: outlet-right]")
  expect sides_of_a_and_b(whole) == (:inlet_right, :inlet_right)
  expect sides_of_a_and_b(own) == (none, :outlet_right)
  expect sides_of_a_and_b(each(whole + own, "{own}\r\n[see {whole}"))
    == (:inlet_right, :outlet_right)
}

test "case and spacing don't matter in a setting" {
  setting = each("[b Numbering:OUTLET-Left]", "[ B\tnumbering :\toutlet-left ]")
  expect sides_of_a_and_b(setting) == (none, :outlet_left)
}

test "an unknown side or bundle is refused" {
  expect flaw_in(
    "[numbering:{each("", "left", "map", "3", "inlet left", "inlet_left", "inlet-left: 2")}]"
  )
    == "line 1, column 1: a numbering's side is inlet-left, inlet-right, outlet-left or outlet-right"
  expect flaw_in("[{each("C", "row", "Süd", "A,B")} numbering: inlet-left]")
    == "line 1, column 1: this numbering is for a bundle that isn't on the map"
}

test "a second setting is refused, even if it agrees" {
  (first, second) = each(("", ""), ("A ", "a "))
  side = each("inlet-left", "outlet-left")
  expect flaw_in("[{first}numbering: inlet-left]\n [{second}numbering: {side}]")
    == "line 2, column 2: this numbering is already set, at line 1, column 1"
}

test "any other bracket whose first or second word is numbering is refused" {
  broken = each(
    "[numbering]",
    "[NUMBERING",
    "[A numbering outlet-left",
    "[numbering: outlet-left [tubes: 3]",
    "[numbering: outlet-left\r\n]",
    "[numbering=outlet-left]",
    "[numbering A: outlet-left]",
    "[A: numbering: outlet-left]",
    "[: numbering]",
    "[A numbering from: outlet-left]",
    "[see numbering, sheet 4]",
  )
  expect flaw_in("[1] {broken}")
    == "line 1, column 5: expected [numbering: SIDE] or [BUNDLE numbering: SIDE]: put a note in ( )"
}

test "a setting that has lost its colon or its closing bracket never passes for a note" {
  setting = "[{each("", "B ")}numbering:{each("", " ")}{each(Side.all).label}]"
  expect flaw_in(setting.replace(each(":", "]"), "")).contains("numbering")
}

test "other mentions of numbering are no settings" {
  note = each(
    "numbering: outlet-left",
    "(numbering: outlet-left)",
    "[see the numbering: outlet-left]",
    "[A] numbering",
    "[renumbering: 2019]",
    "[re-numbering]",
    "[numberings differ]",
    "[see numbering.txt]",
    "[\nnumbering]",
  )
  expect sides_of_a_and_b(note) == (none, none)
}
