// The maps and helpers that the tests share.
import ./marking { Marking, mark }
import ./page { Flaw }
import ./tubesheet { Cell, Line, Mark, Tubesheet }

fn cell_for(symbol: u8) -> Cell {
  if Mark.all.first_where(mark => mark.symbol == symbol) is some(mark) { return :tube(mark) }
  if symbol == '.' { return :hole }
  if symbol == ' ' { :gap } else { :support }
}

// Makes a tubesheet from a picture of it, and numbers its lines from 1.
pub fn sheet_of(picture: [Str]) -> Tubesheet {
  Tubesheet {
    lines: List.filled_by(picture.size, y => Line {
      row: y + 1,
      cells: picture[y].bytes.map(symbol => cell_for(symbol)),
    }),
  }
}

// Draws both views of bundle A from a picture of its inlet, and numbers its lines from 1.
pub fn map_of(picture: [Text]) -> Text {
  width = 30
  var map = ""
  for end in ["inlet", "outlet"] {
    map.add("   +{"- Bundle A {end} ".pad_end(width, '-')}+\n")
    for y, line in picture {
      inlet = line.pad_end(width)
      drawing = if end == "inlet" { inlet } else { inlet.bytes.reversed().utf8_lossy() }
      map.add("{(y + 1).zero_pad(2)} |{drawing}|\n")
    }

    map.add("   +{"-".repeat(width)}+\n")
  }

  map
}

pub fn new_map_of(marking: Marking) -> Text { marking.map.utf8_lossy() }

// Returns the new map, or whatever else `show` makes of the run. If the map is refused, it returns
// the flaw.
pub fn marked_or_flaw(map: [u8], list: Str = "", show: fn(Marking) -> Text = new_map_of) -> Text {
  marking = mark(map, list) catch Flaw(flaw) { return flaw.message }
  show(marking)
}

pub fn flaw_in(map: [u8], list: Str = "") -> Text { marked_or_flaw(map, list, _ => "no flaw") }

pub fn in_cp437(text: Str) -> List<u8> {
  codes: [(Str, u8); 6] = [
    ("┌", 0xda),
    ("─", 0xc4),
    ("┐", 0xbf),
    ("│", 0xb3),
    ("└", 0xc0),
    ("┘", 0xd9),
  ]
  var bytes = copy text.bytes
  for (character, code) in codes { bytes = bytes.replace(character, [code]) }
  bytes
}

pub const small_map = """
  Unit 2, 32 °C  [plugged: 1] [inspect: 0]
    +- Bundle A inlet --+    +- Bundle A outlet -+
  1 | o o o # o         |  1 |         o # o o o | [row plugged: 0]
  2 |X o o o o o        |  2 |        o o o o o X| [row plugged: 1]
  3 | o o o   o         |  3 |         o   o o o | [row plugged: 0] X-ray 2019
    +-------------------+    +-------------------+

  """

pub const small_list = "plug A 1 1\nplug A 1 2\nplug A 2 3\nplug A 3 1\nrestore A 2 1\nplug A 3 4\n"

pub const small_map_marked = """
  Unit 2, 32 °C  [plugged: 5] [inspect: 3]
    +- Bundle A inlet --+    +- Bundle A outlet -+
  1 | X X ? # o         |  1 |         o # ? X X | [row plugged: 2]
  2 |? ? X o o o        |  2 |        o o o X ? ?| [row plugged: 1]
  3 | X o o   X         |  3 |         X   o o X | [row plugged: 2] X-ray 2019
    +-------------------+    +-------------------+

  """

pub const one_plug = """
    +- Bundle A inlet --+   +- Bundle A outlet -+
  1 | o o X o o         | 1 |         o o X o o |
    +-------------------+   +-------------------+

  """

pub const ten_tubes = """
    +- Bundle A inlet --+   +- Bundle A outlet -+
  1 | o o o o o         | 1 |         o o o o o |
  2 |  o o o o o        | 2 |        o o o o o  |
    +-------------------+   +-------------------+

  """

pub const outlet_numbered_map = """
  UNIT 3  [numbering: outlet-left]
    +- Bundle A inlet ----+    +- Bundle A outlet ---+
  1 | o o o o o           |  1 |           o o o o o |
  2 |o X o o o o          |  2 |          o o o o X o|
  3 | o o o o o           |  3 |           o o o o o |
    +---------------------+    +---------------------+
  [plugged:  1]  [inspect:  0]

  """

pub const outlet_numbered_list = "plug A 1 1\nplug A 2 2\nplug A 3 1\nrestore A 2 5\n"
