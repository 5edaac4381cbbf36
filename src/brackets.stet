// Finds the square brackets on a page. Each holds a setting, a total or a note.
import ./page { Flaw, Page, Place }
import ./parentheses { in_parentheses }

const bracket_symbols = ascii_set("[]")

// The columns of a [ and of the ] that closes it.
pub data Span { line: Size, open: Size, close: Size }

pub fn Span.opening(self) -> Place { Place { line: @line, column: @open } }

pub fn Span.closing(self) -> Place { Place { line: @line, column: @close } }

// Brackets don't nest. One that isn't closed stops at the next [ or at the end of its line.
pub data Bracket { span: Span, inside: [u8], is_closed: Bool, is_in_parentheses: Bool }

pub fn Bracket.flaw(self, message: Str) -> Flaw { @span.opening().flaw(message) }

// A total or a setting that's in ( ) could be today's, or an old record of one.
pub fn Bracket.refuse_in_parentheses(self, noun: Str) {
  if @is_in_parentheses {
    fail @flaw("this {noun} is in ( ), so it may be a note: take out either the ( ) or the [ ]")
  }
}

// If it's closed, then its text and its ] are on the page, where its span says.
pub spec fn Bracket.is_read_from(self, page: Page) -> Bool {
  Span { line, open, close } = @span
  not @is_closed
    or (open < close
      and page.symbol(line, close) == ']'
      and @inside == page.lines[line][open + 1..close])
}

// These columns have a [ and the ] that closes it.
pub spec fn is_pair(columns: [u8], open: Int, close: Int) -> Bool {
  0 <= open < close < columns.size
    and columns[open] == '['
    and columns[close] == ']'
    and every x in open + 1..close { columns[x] is not '[' | ']' }
}

// Each pair that opens on this line, before the column `end`, is among the brackets.
spec fn has_pairs(brackets: [Bracket], line: Int, columns: [u8], end: Int) -> Bool {
  every open in 0..end {
    every close in 0..columns.size {
      if is_pair(columns, open, close) {
        any bracket in brackets {
          bracket.is_closed
            and bracket.span.line == line
            and bracket.span.open == open
            and bracket.span.close == close
        }
      }
    }
  }
}

pub spec fn are_brackets_of(brackets: [Bracket], page: Page) -> Bool {
  (every line, columns in page.lines { has_pairs(brackets, line, columns, columns.size) })
    and every bracket in brackets { bracket.is_read_from(page) }
}

// Returns them in reading order.
pub fn find_brackets(page: Page) -> List<Bracket> {
  claim are_brackets_of(result, page)

  var brackets = List<Bracket>()
  for line, columns in page.lines {
    if not columns.has('[') { continue }
    is_in_parentheses = in_parentheses(columns)
    for open, byte in columns {
      if byte != '[' { continue }
      rest = columns[open + 1..]
      close = open + 1 + (rest.find_in(bracket_symbols) else rest.size)
      brackets.push(Bracket {
        span: Span { line, open, close },
        inside: columns[open + 1..close],
        is_closed: columns.get(close) == ']',
        is_in_parentheses: is_in_parentheses[open],
      })
    }
  }

  brackets
}
