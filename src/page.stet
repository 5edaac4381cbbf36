// A text file seen as an editor shows it, in lines and columns. A page can only be changed by
// typing one plain character over another, so nothing on it ever shifts.
import unicode

const tab_width = 8

// What a column holds if its character is neither plain nor a tab, or has an accent or a stroke.
const other_character: u8 = 0

// Both count from 0.
pub data Place { line: Size, column: Size }

pub Place is Shown {
  fn text(self) -> LogLine { "line {@line + 1}, column {@column + 1}" }
}

pub type Page {
  // The file, with whatever has been typed over it.
  pub readonly bytes: List<u8>,
  // One byte for each column of each line.
  pub readonly lines: List<List<u8>>,
  // Where each of those columns' characters starts in `bytes`.
  pub readonly offsets: List<List<Size>>,
  is_utf8: Bool,
  pub readonly original: ProofOnly<List<u8>>,
}
  claim is_unshifted(@original, @bytes)

// Every byte is where it was, unless one plain character has taken the place of another.
spec fn is_unshifted(before: [u8], after: [u8]) -> Bool {
  before.size == after.size and every offset in 0..before.size {
    after[offset] == before[offset] or (32 <= before[offset] <= 126 and 32 <= after[offset] <= 126)
  }
}

// A plain character is one byte long and one column wide.
pub fn is_plain(byte: u8) -> Bool { byte is ' '..='~' }

pub fn is_blank(byte: u8) -> Bool { byte is ' ' | '\t' }

// Returns the size in bytes and the width in columns of the character at `offset`.
fn size_and_width(bytes: [u8], is_utf8: Bool, offset: Size, column: Size) -> (Size, Size) {
  if bytes[offset] == '\t' { return (1, tab_width - column % tab_width) }
  if bytes[offset] == '\n' or (bytes[offset] == '\r' and bytes.get(offset + 1) == '\n') {
    return (1, 0)
  }

  // Older drawings are in a code page such as CP437, where each byte fills one column, even if it
  // and the next happen to spell a character in UTF-8.
  if not is_utf8 { return (1, 1) }
  (character, size) = bytes.decode_char(offset) else panic("UTF-8 is made of whole characters")
  (size, unicode.char_width(character))
}

// Whether the character at `offset` is drawn over the one before it, as an accent or a stroke is.
fn is_overlay(bytes: [u8], offset: Size) -> Bool {
  (character, _) = bytes.decode_char(offset) else return false
  unicode.char_width(character) == 0
    and unicode.category(character) != :control
    and not unicode.is_default_ignorable(character)
}

// Where the character in this line and column starts in `bytes`.
pub spec fn Page.offset(self, line: Int, column: Int) -> Size? {
  (try @offsets.get(line)).get(column)
}

// Each plain character or tab in the lines is the byte at its offset.
spec fn are_in_step(bytes: [u8], lines: [List<u8>], offsets: [List<Size>]) -> Bool {
  lines.size == offsets.size and every line, columns in lines {
    columns.size == offsets[line].size and every column, byte in columns {
      if 32 <= byte <= 126 or byte == '\t' { bytes.get(offsets[line][column]) == byte }
    }
  }
}

pub spec fn Page.is_in_step(self) -> Bool { are_in_step(@bytes, @lines, @offsets) }

pub spec fn Page.has_layout_of(self, other: Page) -> Bool {
  @offsets == other.offsets and @bytes.size == other.bytes.size
}

pub fn Page.new(bytes: [u8]) -> Page {
  claim result.original == bytes and result.bytes == bytes
  claim result.is_in_step()

  is_utf8 = bytes.utf8() is not none
  var lines: List<List<u8>> = [[]], offsets: List<List<Size>> = [[]], offset = 0
  while offset < bytes.size {
    byte = bytes[offset]
    line = lines.size - 1
    (size, width) = size_and_width(bytes, is_utf8, offset, lines[line].size)
    lines[line].grow_by(width, if is_plain(byte) or byte == '\t' { byte } else { other_character })
    offsets[line].grow_by(width, offset)
    if is_utf8 and is_overlay(bytes, offset) and edit lines[line].last() is some(column) {
      column = other_character
    }

    if byte == '\n' {
      lines.push([])
      offsets.push([])
    }

    offset += size
  }

  Page { bytes, lines, offsets, is_utf8, original: proof_only(bytes) }
}

// The page is blank beyond the end of each line, and below the last.
pub fn Page.at(self, place: Place) -> u8 {
  if place.line < @lines.size and place.column < @lines[place.line].size {
    @lines[place.line][place.column]
  } else {
    ' '
  }
}

fn Page.starts_box_drawing(self, offset: Int) -> Bool {
  @bytes.decode_char(offset) is some((character, _)) and character is '\u{2500}'..='\u{257f}'
}

// Only finds one that's in UTF-8.
pub fn Page.has_box_drawing_at(self, place: Place) -> Bool {
  if @at(place) != other_character { return false }
  offset = @offsets[place.line][place.column]
  if @is_utf8 { return @starts_box_drawing(offset) }

  // Each byte has a column, so this may be any of the character's three.
  [0, 1, 2].any(back => @starts_box_drawing(offset - back))
}

// `at`, for the sums that claims work out.
pub spec fn Page.symbol(self, line: Int, column: Int) -> u8 {
  if 0 <= line < @lines.size and 0 <= column < @lines[line].size {
    @lines[line][column]
  } else {
    ' '
  }
}

pub fn Page.type_over(edit self, place: Place, byte: u8) {
  require place.line < @lines.size and place.column < @lines[place.line].size
  require is_plain(byte)
  claim @has_layout_of(old self)
  claim every offset in 0..@bytes.size {
    @bytes[offset]
      == if @offset(place.line, place.column) == offset { byte } else { (old @bytes)[offset] }
  }

  offset = @offsets[place.line][place.column]
  if not is_plain(@bytes[offset]) { panic("only a plain character can be typed over") }
  @bytes[offset] = byte
  @lines[place.line][place.column] = byte
}

// Something on the page that keeps it from being used.
pub data Flaw { message: Text }

pub fn Place.flaw(self, message: Str) -> Flaw { Flaw { message: "{self}: {message}" } }
