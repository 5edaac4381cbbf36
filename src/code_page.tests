// Compares a map that's in an old code page with its twin in ASCII, which has a ~ for each byte
// that isn't plain. An editor shows the two in the same columns.
import ./marking { Marking }
import ./report { report }
import ./samples { marked_or_flaw }

// Bytes that would be one character in UTF-8, of each size and width, or else any one byte.
type Piece = narrow | box | wide | emoji | stroke | invisible | tab | byte(u8)

fn Piece.bytes(self) -> List<u8> {
  match self {
    :narrow => "é".bytes
    :box => "─".bytes
    :wide => "復".bytes
    :emoji => "🔧".bytes
    :stroke => "\u{336}".bytes
    :invisible => "\u{feff}".bytes
    :tab => "\t".bytes
    :byte(byte) => if byte == '\n' { [] } else { [byte] }
  }
}

fn twin_of(map: [u8]) -> List<u8> {
  List.filled_by(map.size, offset => {
    is_kept = map[offset] is ' '..='~' | '\t' | '\n' or map[offset..].starts_with("\r\n")
    if is_kept { map[offset] } else { '~' }
  })
}

fn report_and_twin(marking: Marking) -> Text { report(marking) + twin_of(marking.map).utf8_lossy() }

test "a map in an old code page is marked as its twin is, whatever its notes" (
  beside_row: List<Piece>,
  before_total: List<Piece>,
  after_total: List<Piece>,
) {
  (margin, before, after) = (
    beside_row.flat_map(piece => piece.bytes()),
    before_total.flat_map(piece => piece.bytes()),
    after_total.flat_map(piece => piece.bytes()),
  )
  indent = margin.map(byte => if byte == '\t' { byte } else { ' ' })
  end = each("\n", "\r\n")
  map = concat([
    indent,
    "   +- Bundle A inlet --+   +- Bundle A outlet -+{end}",
    margin,
    " 1 |o o o o o o o o o o| 1 |o o o o o o o o o o|{end}",
    indent,
    "   +-------------------+   +-------------------+{end}",
    before,
    "[tubes:]{each("", "\t")}",
    after,
    "{end}9",
    [0xb0],
    "C",
  ])
  expect marked_or_flaw(map, "plug A 1 1", report_and_twin)
    == marked_or_flaw(twin_of(map), "plug A 1 1", report_and_twin)
}
