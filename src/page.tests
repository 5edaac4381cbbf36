fn column_of_x(line: [u8]) -> Int? { Page.new(line).lines[0].find('x') }

test "columns are counted as an editor shows them" {
  expect column_of_x("abx") == 2
  expect column_of_x("9°Cx") == 3
  expect column_of_x("e\u{301}x") == 1
  expect column_of_x("復水器x") == 6
  expect column_of_x("\u{feff}x") == 0
  expect column_of_x("\tx") == 8
  expect column_of_x("1234567\tx") == 8
  expect column_of_x("12345678\tx") == 16
  expect column_of_x(['9', 0xb0, 'C', 'x']) == 3
}

test "unless the whole page is UTF-8, every byte but a tab or a line's end takes one column" {
  page = Page.new(concat(["é\u{336}\u{c}\tx\r\r\n", [0xb0]]))
  expect page.lines == [[0, 0, 0, 0, 0, '\t', '\t', '\t', 'x', 0], [0]]
}

test "nothing that can be seen is left out of the columns" {
  for code in 0..0x20000 {
    character = Char.of(u32(code)) else continue
    is_invisible =
      unicode.category(character) == :control or unicode.is_default_ignorable(character)
    if is_invisible { continue }
    expect (code, Page.new("o{character}").lines) != (code, Page.new("o").lines)
  }
}

test "a stroke changes only the column that it's on, and what's invisible changes none" {
  expect Page.new("\u{336}o X\u{200b}\u{336} o\n\u{336}o").lines
    == [['o', ' ', other_character, ' ', 'o'], ['o']]
  expect Page.new(" \u{300}").lines == [[other_character]]
  expect Page.new("o{each("\u{0}", "\u{200b}", "\u{fe0e}")} X").lines == [['o', ' ', 'X']]
}

test "a line ends at LF or CR LF" { expect Page.new("a\r\nb\nc").lines == [['a'], ['b'], ['c']] }

test "the page is blank beyond its text" {
  page = Page.new("ab\n")
  expect page.at(Place { line: 0, column: 1 }) == 'b'
  expect page.at(Place { line: 0, column: 2 }) == ' '
  expect page.at(Place { line: 9, column: 0 }) == ' '
}

test "typing over a character changes that byte alone" {
  var page = Page.new("é\to\r\n復o")
  page.type_over(Place { line: 0, column: 8 }, 'X')
  page.type_over(Place { line: 1, column: 2 }, '?')
  expect page.bytes == "é\tX\r\n復?".bytes
}

// Whether an accent or a stroke comes before the next column or line.
fn starts_with_overlay(rest: [u8]) -> Bool {
  (character, size) = rest.decode_char(0) else return false
  if character is '\t' | '\n' or unicode.char_width(character) > 0 { return false }
  is_overlay(rest, 0) or starts_with_overlay(rest[size..])
}

test "a page that's been typed over reads back the same" (any_bytes: List<u8>, text: Text) {
  bytes = each(any_bytes, copy text.bytes)
  original = Page.new(bytes)
  var page = copy original
  for line, columns in original.lines {
    for column, byte in columns {
      if is_plain(byte) { page.type_over(Place { line, column }, 'X') }
    }
  }

  expect page.bytes == List.filled_by(bytes.size, offset => {
    byte = bytes[offset]
    is_struck = bytes.utf8() is not none and starts_with_overlay(bytes[offset + 1..])
    if is_plain(byte) and not is_struck { 'X' } else { byte }
  })

  reread = Page.new(page.bytes)
  expect reread.lines == page.lines and reread.offsets == page.offsets
}
