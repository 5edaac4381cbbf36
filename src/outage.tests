import unicode
import ./samples { sheet_of }
import ./views { Frame }

fn bundle_of(name: Str, picture: [Str]) -> Bundle {
  frame = Frame { top: 1, left: 1, height: picture.size, width: picture[0].size }
  Bundle { name, inlet: frame, outlet: frame, sheet: sheet_of(picture), numbering: none }
}

fn two_bundles() -> List<Bundle> {
  [bundle_of("A", ["o X o", " ? o "]), bundle_of("B", ["o # o"])]
}

fn after(list: [u8]) -> List<Bundle> {
  var bundles = two_bundles()
  carry_out(orders_for(read_entries(list), bundles), edit bundles)
  bundles
}

fn refusals(list: [u8], bundles: [Bundle]) -> List<Text> {
  _ = orders_for(read_entries(list), bundles) catch rejection { return rejection.messages }
  []
}

test "the listed tubes change, and no others" {
  expect after("plug A 2 1\nrestore A 1 2\nplug B 1 2\n")
    == [bundle_of("A", ["o o o", " X o "]), bundle_of("B", ["o # X"])]
  expect after("") == two_bundles()
}

test "a list can have comments and blank lines, or come from a spreadsheet" {
  list =
    each("# spring\n\n  plug\tB 1 2  # leak\n", "\u{feff}Plugged,b,01,2\r\n,,,\r\n", "plug B, 1, 2")
  expect after(list) == after("plug B 1 2")
  expect after(concat(["plug B 1 2 # 40", [0xb0]])) == after("plug B 1 2")
}

test "a comment ends with its line, however lines end" {
  line_end = each("\n", "\r\n", "\r", "\u{2028}", "\r\n\u{c}")
  list = "# spring\nplug A 1 1 # leak\nplug B 1 2\n".replace("\n", line_end)
  expect after(list) == after("plug A 1 1\nplug B 1 2")
  expect refusals(list + "plug C 1 1", two_bundles()) == ["line 4: C 1 1: the map has no bundle C"]
}

test "no byte but # hides the entry that follows it" {
  byte = u8(each(0..256))
  entries = read_entries(concat(["plug A 1 1 ", [byte], "plug A 1 2"]))
  expect entries == match byte {
    '#' => read_entries("plug A 1 1")
    '\n' | '\r' | 0x0b | 0x0c => read_entries("plug A 1 1") + read_entries("plug A 1 2")
    else => [:malformed]
  }
}

test "a tube that's listed twice gets one order" {
  expect orders_for(read_entries("plug A 1 1\nplug a 1 01"), two_bundles()).size == 1
}

test "a tube can't be both plugged and restored" {
  expect refusals("plug A 1 1\n\nrestore a 1 1", two_bundles())
    == ["line 3: A 1 1: line 1 has it plugged"]
}

test "every address that isn't exactly one tube is reported" {
  var bundles = two_bundles()
  bundles[0].sheet.lines[1].row = 1
  expect refusals("plug C 1 1\nplug B 2 1\nplug B 1 1\nplug B 1 3\nplug B 1 0\nplug A 1 1", bundles)
    == [
      "line 1: C 1 1: the map has no bundle C",
      "line 2: B 2 1: the bundle has no row 2",
      "line 4: B 1 3: the row's positions are 1 to 2",
      "line 5: B 1 0: the row's positions are 1 to 2",
      "line 6: A 1 1: more than one row is numbered 1",
    ]
}

test "a malformed line is refused" {
  line = each(
    "plug A 1",
    "plug A 1 1 2",
    "pull A 1 1",
    "plug A 1 -1",
    "plug A 1 1-3",
    "plug A 1 99999999999999999999",
    "from",
    "from outlet",
    "from outlet left",
    "from map A",
    "form map",
    "outlet-left",
  )
  expect refusals(line, two_bundles()) == [
    "line 1: expected plug or restore, then a bundle, a row and a position; or from, then map, inlet-left, inlet-right, outlet-left or outlet-right",
  ]
}

const empty_field_on_line_1 =
  "line 1: a field is empty: fill it in or take it out, and use spaces to line up a list"

test "an address with an empty field is refused" {
  expect refusals(each("plug,A,,1,2", "plug,A,1,,2"), two_bundles()) == [empty_field_on_line_1]
}

test "a spreadsheet's values are only ever read from their own columns" {
  (delimiter, empty) = (each(",", "\t"), each("", " ", "\t"))
  cells = ["plug", each("7", empty), each("1", empty), each("2", empty), each("3", empty), empty]
  comment = each("", "# a{delimiter}{delimiter}b")
  line = "{empty}{delimiter}".repeat(each(0..3)) + cells.join(delimiter) + comment
  is_whole = cells[..5] == ["plug", "7", "1", "2", empty]
  request = Entry.request(:plug, Address { bundle: "7", row: 1, position: 2 })
  filled = cells.filter(cell => cell != empty)
  refusal: Entry = if cells[..filled.size].has(empty) { :empty_field } else { :malformed }
  expect read_entries(line) == [if is_whole { request } else { refusal }]
}

test "between two words, any separators will do unless they leave a field empty" {
  var between = ""
  for _ in 0..each(1..=4) { between.add(each(" ", "\t", ",")) }
  (start, end) = each(("plug", "B 1 2"), ("plug B", "1 2"), ("plug B 1", "2"))
  list = start + between + end
  if between.count(",") > 1 or between.replace(" ", "").contains("\t\t") {
    expect refusals(list, two_bundles()) == [empty_field_on_line_1]
  } else {
    expect read_entries(list) == read_entries("plug B 1 2")
  }
}

test "a comment doesn't hide the entry after a line separator" {
  expect after("# spring\u{2028}plug B 1 2") == after("plug B 1 2")
}

// Unicode's line and paragraph separators, and each control character that's a space, but a tab.
fn starts_a_new_line(character: Char) -> Bool {
  match unicode.category(character) {
    :line_separator | :paragraph_separator => true
    :control => character.is_space() and character != '\t'
    else => false
  }
}

test "a comment ends at each character that starts a new line, and at no other" {
  (hidden, shown) = (read_entries("#"), read_entries("#\nplug A 1 1"))
  for code in 0..0x10000 {
    character = Char.of(u32(code)) else continue
    expect (code, read_entries("# spring{character}plug A 1 1"))
      == (code, if starts_a_new_line(character) { shown } else { hidden })
  }
}

test "a from line sets the side in every bundle, until the next one" {
  expect after("plug A 2 1\nfrom outlet-left\nplug A 1 1\n\nplug B 1 2\nfrom map\nplug A 1 1")
    == after("plug A 2 1\nplug A 1 3\nplug B 1 1\nplug A 1 1")
}

test "a from line takes the usual separators and comments" {
  line = each("FROM,Outlet-Left,,", "\tfrom\tinlet-right  # from map", "from , outlet-left")
  expect after("{line}\nplug B 1 1") == after("plug B 1 2")
  expect refusals(each("from,,map", "from\t\tinlet-left"), two_bundles()) == [empty_field_on_line_1]
}

test "refusals quote positions as they were listed" {
  list = "plug A 1 1\nfrom outlet-left\nrestore A 1 3\nrestore A 1 1\nplug A 1 4\nplug A 1 0"
  expect refusals(list, two_bundles()) == [
    "line 3: A 1 3: line 1 has it plugged",
    "line 5: A 1 4: the row's positions are 1 to 3",
    "line 6: A 1 0: the row's positions are 1 to 3",
  ]
}
