// Finds the end views on a page. Each is in a frame, and whatever is outside the frames is notes.
//
//       +- Bundle A inlet -+
//     1 |   o o X # o o    |
//     2 |  o o o o#o o o   |
//       +------------------+
import ./names { bundle_name }
import ./page { Page, Place, is_blank }
import ./tubesheet { Cell, Line, Mark, Measure, Tubesheet }

const support_symbols = ascii_set(`#=|-+/\`)
pub const hole_symbol: u8 = '.'
const title_padding = ascii_set("- ")

pub type End = inlet | outlet

// The area inside a frame's edges.
pub data Frame { top: Size, left: Size, height: Size, width: Size }

// `drawn` is laid out as it is on the page, whichever end it shows.
pub data View { bundle: Text, end: End, frame: Frame, drawn: Tubesheet }

pub fn Frame.corner(self) -> Place { Place { line: @top - 1, column: @left - 1 } }

// The symbol that's `y` lines down and `x` columns across from the frame's top left cell.
pub spec fn Frame.symbol(self, page: Page, y: Int, x: Int) -> u8 {
  page.symbol(@top + y, @left + x)
}

pub spec fn stands_for(symbol: u8, cell: Cell) -> Bool {
  match cell {
    :gap => symbol is ' ' | '\t'
    :support => symbol is '#' | '=' | '|' | '-' | '+' | '/' | '\\'
    :hole => symbol == '.'
    :tube(:sound) => symbol == 'o'
    :tube(:plugged) => symbol == 'X'
    :tube(:inspect) => symbol == '?'
  }
}

spec fn Frame.shows_line(self, page: Page, y: Int, line: Line) -> Bool {
  line.cells.size == @width
    and every x, cell in line.cells { stands_for(@symbol(page, y, x), cell) }
}

// The sheet has a cell for each symbol in the frame, and nothing else.
pub spec fn Frame.shows(self, page: Page, sheet: Tubesheet) -> Bool {
  sheet.lines.size == @height and every y, line in sheet.lines { @shows_line(page, y, line) }
}

spec fn is_counted(symbol: u8, measure: Measure) -> Bool {
  match measure {
    :tubes => symbol is 'o' | 'X' | '?'
    :plugged => symbol == 'X'
    :sound => symbol is 'o' | '?'
    :inspect => symbol == '?'
  }
}

pub spec fn Frame.marks_in_line(self, page: Page, y: Int, measure: Measure) -> Int {
  range_list(0, @width).count(x => is_counted(@symbol(page, y, x), measure))
}

pub spec fn Frame.marks(self, page: Page, measure: Measure) -> Int {
  range_list(0, @height).sum(y => @marks_in_line(page, y, measure))
}

pub proof fn line_counts_its_marks(frame: Frame, page: Page, y: Int, line: Line, measure: Measure) {
  require frame.shows_line(page, y, line)

  about frame.shows_line(page, y, line), frame.marks_in_line(page, y, measure)
  claim line.count(measure) == frame.marks_in_line(page, y, measure)
}

pub proof fn sheet_counts_its_marks(frame: Frame, page: Page, sheet: Tubesheet, measure: Measure) {
  require frame.shows(page, sheet)

  about frame.shows(page, sheet), frame.marks(page, measure)
  claim sheet.count(measure) == frame.marks(page, measure)
}

// Returns none unless the words are just "Bundle", a name and an end.
pub fn parse_title(words: [[u8]]) -> (Text, End)? {
  [first_word, name_word, end_word] = words else return none
  if not first_word.equals_no_case_ascii("bundle") { return none }
  end = try End.all.first_where(end => end_word.equals_no_case_ascii(end.name))
  (try bundle_name(name_word), end)
}

// Returns none if this isn't the top edge of an end view. `edge` is the text between two corners.
fn read_title(edge: [u8], corner: Place) -> (Text, End)? {
  words = edge.trim_chars(title_padding).words().list()
  if not (edge.starts_with("-") and (try words.first()).equals_no_case_ascii("bundle")) {
    return none
  }

  if parse_title(words) is some(title) { return title }
  fail corner.flaw("expected a title such as \"Bundle A inlet\" or \"Bundle A outlet\"")
}

// Follows a frame's sides down from its top corners.
fn trace_frame(page: Page, corner: Place, right: Size) -> Frame {
  left = corner.column
  var line = corner.line + 1
  while page.at(Place { line, column: left }) == '|' {
    side = Place { line, column: right }
    if page.at(side) != '|' { fail side.flaw("expected the frame's right side, |") }
    line += 1
  }

  for column in left..=right {
    place = Place { line, column }
    expected: u8 = if column == left or column == right { '+' } else { '-' }
    if page.at(place) != expected {
      fail place.flaw("expected the frame's left side, |, or its bottom edge, +---+")
    }
  }

  // If a divider passed for the bottom edge, the tubes below it would go uncounted.
  if [left, right].all(column => page.at(Place { line: line + 1, column }) == '|') {
    fail Place { line, column: left }.flaw("the frame goes on below this edge: draw it as |---|")
  }

  top = corner.line + 1
  Frame { top, left: left + 1, height: line - top, width: right - left - 1 }
}

pub fn cell_for(symbol: u8) -> Cell? {
  claim every cell: Cell { (result == cell) == stands_for(symbol, cell) }

  if is_blank(symbol) { return :gap }
  if support_symbols.has(symbol) { return :support }
  if symbol == hole_symbol { return :hole }
  :tube(try Mark.all.first_where(mark => mark.symbol == symbol))
}

// Skipping an unknown character would renumber the rest of its row, if it was meant as a tube.
fn read_cell(page: Page, place: Place) -> Cell {
  symbol = page.at(place)
  if cell_for(symbol) is some(cell) { return cell }
  if symbol == '[' {
    fail place.flaw("totals, numbering and notes go outside the frames")
  }

  fail place.flaw(`expected a tube (o X ?), a hole (.), a support (# = | - + / \) or a space`)
}

// Returns the last word before `end` and where it starts. It's empty if a | comes first.
pub fn word_before(page: Page, end: Place) -> ([u8], Place) {
  margin = page.lines[end.line][..end.column].trim_end()
  start = (margin.find_last_where(byte => is_blank(byte) or byte == '|') else -1) + 1
  (margin[start..], Place { line: end.line, column: start })
}

// The row number is the last word before the frame's left side.
pub fn row_number(page: Page, side: Place) -> Int? { word_before(page, side).0.parse_digits(10) }

fn read_line(page: Page, frame: Frame, line: Size) -> Line {
  claim if succeeds { frame.shows_line(page, line - frame.top, result) }

  var cells = List<Cell>()
  for column in frame.left..frame.left + frame.width {
    place = Place { line, column }
    cell = read_cell(page, place)
    if cell.has_position() and cells.last() is some(previous) and previous.has_position() {
      fail place.flaw("tubes and holes in a row have to be at least two columns apart")
    }

    cells.push(cell)
  }

  if not cells.any(cell => cell.has_position()) { return Line { row: none, cells } }
  side = Place { line, column: frame.left - 1 }
  row = row_number(page, side)
  if row is none and cells.any(cell => cell.is_tube()) {
    fail side.flaw("expected a row number left of the frame")
  }

  Line { row, cells }
}

// Returns them in reading order.
pub fn find_views(page: Page) -> List<View> {
  claim if succeeds {
    every view in result { view.frame.shows(page, view.drawn) }
  }

  var views = List<View>()
  for line, columns in page.lines {
    var previous_plus: Size? = none
    for right, byte in columns {
      if byte != '+' { continue }
      left = replace(edit previous_plus, right) else continue
      corner = Place { line, column: left }
      (bundle, end) = read_title(columns[left + 1..right], corner) else continue
      frame = trace_frame(page, corner, right)
      var lines = List<Line>()
      for y in 0..frame.height { lines.push(read_line(page, frame, frame.top + y)) }
      views.push(View { bundle, end, frame, drawn: Tubesheet { lines } })
    }
  }

  views
}
