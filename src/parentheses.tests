// The column of the ) that matches the ( at `open`.
fn match_of(line: [u8], open: Size) -> Int? {
  var depth = 0
  for column in open..line.size {
    if line[column] == '(' { depth += 1 }
    if line[column] == ')' { depth -= 1 }
    if depth == 0 { return column }
  }

  none
}

test "in every short line, just what's between a ( and its matching ) is in ( )" {
  size = 8
  for code in 0..3.pow(size) {
    line = List.filled_by(size, column => "(x)"[code / 3.pow(column) % 3])
    var expected = List.filled(size, false)
    for open, byte in line {
      if byte == '(' and match_of(line, open) is some(close) {
        for column in open + 1..close { expected[column] = true }
      }
    }

    expect (line, in_parentheses(line)) == (line, expected)
  }
}
