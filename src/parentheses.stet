// Finds what's in ( ), which is how a map shows that something is only a note.

// For each column of a line, whether it's between a ( and its matching ). That's so just when the
// text before it has a spare (, and the text after it has a spare ).
pub fn in_parentheses(columns: [u8]) -> List<Bool> {
  var is_inside = List.filled(columns.size, false)
  first = columns.find('(') else return is_inside
  last = columns.find_last(')') else return is_inside

  var open = 0
  for column in first..last {
    if columns[column] == ')' and open > 0 { open -= 1 }
    is_inside[column] = open > 0
    if columns[column] == '(' { open += 1 }
  }

  var closing = 0
  for column in reverse first..=last {
    if columns[column] == '(' and closing > 0 { closing -= 1 }
    if closing == 0 { is_inside[column] = false }
    if columns[column] == ')' { closing += 1 }
  }

  is_inside
}
