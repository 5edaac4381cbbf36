import ./marking { mark }
import ./samples { map_of, marked_or_flaw }

// Marks a map of 100 sound tubes, which has this as its first line.
fn with_heading(heading: Str) -> Text {
  body = "\n" + map_of(List.filled(10, "o o o o o o o o o o"))
  marked_or_flaw(heading + body).trim_suffix(body)
}

fn no_room(place: Str, value: Int) -> Text {
  "{place}: there's no room for {value}: widen this total by hand, since what follows it has to move"
}

test "a total grows by as many digits as it lacks" {
  expect with_heading("[tubes:{each("", " ", "9", " 9", "9 ", "99")}]") == "[tubes:100]"
}

test "a total grows over the spaces after it, and the rest of its line stays put" {
  expect with_heading("[tubes:9]    note") == "[tubes:100]  note"
  expect with_heading("[tubes:9]  2019") == "[tubes:100]2019"
  expect with_heading("[tubes:9] \r") == "[tubes:100]\r"
  expect with_heading("[tubes:]    [A sound:99]  [plugged: 7] [inspect:]")
    == "[tubes:100] [A sound:100] [plugged: 0] [inspect:0]"
}

test "a tab is only taken out once it's wholly covered" {
  expect with_heading("[tubes:9]\tnote") == "[tubes:100]\tnote"
  expect with_heading("     [tubes:9]\tnote") == "     [tubes:100]note"
  expect with_heading("      [tubes:9]\t\tnote") == "      [tubes:100]\tnote"
}

test "invisible characters in and after a widened total are kept" {
  expect with_heading("[tubes:\u{200b}9]\u{200b}  \u{200b}note")
    == "[tubes:\u{200b}100]\u{200b}\u{200b}note"
}

test "a total never grows over anything but blanks" {
  expect with_heading(
    "[tubes:9] {each("note", "[sound:100]", "0", "]", "復", "\u{a0}", " \u{336}")}"
  ) == no_room("line 1, column 8", 100)
}

// Each margin is 16 columns wide.
fn with_margins(left: Str, middle: Str) -> Text {
  space = " ".repeat(16)
  """
    {space}+- Bundle A inlet --+{space}+- Bundle A outlet -+
    {left}|o o o o o o o o o o|{middle}|o o o o o o o o o o|
    {space}+-------------------+{space}+-------------------+
    """
}

test "a total grows towards a frame, but not up against its row's number" {
  (plain, roomy, tight) = ("              1 ", "[row tubes:9]  1", "[row tubes:9] 1 ")
  expect marked_or_flaw(with_margins(roomy, roomy))
    == with_margins("[row tubes:10] 1", "[row tubes:10] 1")
  expect marked_or_flaw(with_margins(tight, plain)) == no_room("line 2, column 12", 10)
  expect marked_or_flaw(with_margins(plain, tight)) == no_room("line 2, column 49", 10)
  expect marked_or_flaw(with_margins("[tubes:9] 0   1 ", plain))
    == with_margins("[tubes:10]0   1 ", plain)
}

test "the last check notices a character that has left its column" {
  body = "\n" + map_of(["o o o o o o o o o o"])
  map = "[tubes:9]  2019\t復 x" + body
  marking = mark(map, "")
  (heading, is_kept) = each(
    ("[tubes:10] 2019\t復 x", true),
    ("[tubes:10]  2019\t復 x", false),
    ("[tubes:10]2019 \t復 x", false),
    ("[tubes:10] 2019\t 復x", false),
    ("[tubes:10] 2019\t復 ", false),
    ("[tubes:10] 2019\t復 x\n", false),
  )
  expect keeps_columns(Page.new(map), Page.new(heading + body), marking.totals, marking.after)
    == is_kept
}

table Piece  | text: Str {
  space      | " "
  spaces     | "   "
  tab        | "\t"
  note       | "é"
  digit      | "7"
  invisible  | "\u{200b}"
  no_columns | "[tubes:]"
  one_column | "[A sound:9]"
  wide       | "[tubes:100]"
}

// The character in each column of a line that's made of pieces.
fn columns_of(line: Str) -> List<Char> {
  var columns = List<Char>()
  for character in line.chars {
    match character {
      '\t' => columns.grow_by(8 - columns.size % 8, ' ')
      '\u{200b}' => {}
      else => columns.push(character)
    }
  }

  columns
}

// Writes "100]" after each colon, as if with a pen. Returns none if that would spoil anything.
fn written_over(before: [Char]) -> List<Char>? {
  var columns = copy before
  for colon, character in before {
    if character != ':' { continue }
    bracket = colon + try before[colon..].find(']')
    if before[bracket + 1..].first_items(colon + 4 - bracket).any(other => other != ' ') {
      return none
    }

    columns.grow_to(colon + 5, ' ')
    for index, written in "100]".char_list() { columns[colon + 1 + index] = written }
  }

  columns
}

test "totals are widened just when nothing has to shift, and the map is then up to date" (
  pieces: List<Piece>,
  gap: Piece,
) {
  heading = pieces.map(piece => piece.text).join(each("", gap.text))
  new_heading = with_heading(heading)
  expected = written_over(columns_of(heading)) else {
    expect new_heading.contains("there's no room for 100")
    return
  }

  expect columns_of(new_heading) == expected
  expect new_heading.count("\u{200b}") == heading.count("\u{200b}")
  expect with_heading(new_heading) == new_heading
}
