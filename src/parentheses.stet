// Finds what's in ( ), which is how a map shows that something is only a note.

// Follows "this total" or "this numbering". Either could be today's, or an old record of one.
pub const may_be_a_note = "is in ( ), so it may be a note: take out either the ( ) or the [ ]"

// For each column of a line, whether it's between a ( and its matching ). That's so just when the
// text before it has a spare (, and the text after it has a spare ).
pub fn in_parentheses(columns: [u8]) -> List<Bool> {
  var is_inside = List<Bool>(), open = 0
  for byte in columns {
    if byte == ')' and open > 0 { open -= 1 }
    is_inside.push(open > 0)
    if byte == '(' { open += 1 }
  }

  var closing = 0
  for column, byte in reverse columns {
    if byte == '(' and closing > 0 { closing -= 1 }
    if closing == 0 { is_inside[column] = false }
    if byte == ')' { closing += 1 }
  }

  is_inside
}
