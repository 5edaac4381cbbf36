// Finds the end views on a page. Each is in a frame, and whatever is outside the frames is notes.
//
//       +- Bundle A inlet -+
//     1 |   o o X # o o    |
//     2 |  o o o o#o o o   |
//       +------------------+
import ./names { bundle_name }
import ./page { Page, Place, is_blank, is_plain }
import ./tubesheet { Cell, Line, Mark, Measure, Tubesheet }

const support_symbols = ascii_set(`#=|-+/\`)
const hole_symbol: u8 = '.'
const title_padding = ascii_set("- ")

pub type End = inlet | outlet

// The area inside a frame's edges.
pub data Frame { top: Size, left: Size, height: Size, width: Size }

// `drawn` is laid out as it is on the page, whichever end it shows.
pub data View { bundle: Text, end: End, frame: Frame, drawn: Tubesheet }

pub fn Frame.corner(self) -> Place { Place { line: @top - 1, column: @left - 1 } }

// The symbol that's `y` lines down and `x` columns across from the frame's top left cell.
pub spec fn Frame.symbol(self, page: Page, y: Int, x: Int) -> u8 {
  page.symbol(@top + y, @left + x)
}

pub spec fn stands_for(symbol: u8, cell: Cell) -> Bool {
  match cell {
    :gap => symbol is ' ' | '\t'
    :support => symbol is '#' | '=' | '|' | '-' | '+' | '/' | '\\'
    :hole => symbol == '.'
    :tube(:sound) => symbol == 'o'
    :tube(:plugged) => symbol == 'X'
    :tube(:inspect) => symbol == '?'
  }
}

spec fn Frame.shows_line(self, page: Page, y: Int, line: Line) -> Bool {
  line.cells.size == @width
    and every x, cell in line.cells { stands_for(@symbol(page, y, x), cell) }
}

// The sheet has a cell for each symbol in the frame, and nothing else.
pub spec fn Frame.shows(self, page: Page, sheet: Tubesheet) -> Bool {
  sheet.lines.size == @height and every y, line in sheet.lines { @shows_line(page, y, line) }
}

spec fn is_counted(symbol: u8, measure: Measure) -> Bool {
  match measure {
    :tubes => symbol is 'o' | 'X' | '?'
    :plugged => symbol == 'X'
    :sound => symbol is 'o' | '?'
    :inspect => symbol == '?'
  }
}

pub spec fn Frame.marks_in_line(self, page: Page, y: Int, measure: Measure) -> Int {
  range_list(0, @width).count(x => is_counted(@symbol(page, y, x), measure))
}

pub spec fn Frame.marks(self, page: Page, measure: Measure) -> Int {
  range_list(0, @height).sum(y => @marks_in_line(page, y, measure))
}

pub proof fn line_counts_its_marks(frame: Frame, page: Page, y: Int, line: Line, measure: Measure) {
  require frame.shows_line(page, y, line)

  about frame.shows_line(page, y, line), frame.marks_in_line(page, y, measure)
  claim line.count(measure) == frame.marks_in_line(page, y, measure)
}

pub proof fn sheet_counts_its_marks(frame: Frame, page: Page, sheet: Tubesheet, measure: Measure) {
  require frame.shows(page, sheet)

  about frame.shows(page, sheet), frame.marks(page, measure)
  claim sheet.count(measure) == frame.marks(page, measure)
}

// Returns none unless the words are just "Bundle", a name and an end.
fn parse_title(words: [[u8]]) -> (Text, End)? {
  [first_word, name_word, end_word] = words else return none
  if not first_word.equals_no_case_ascii("bundle") { return none }
  end = try End.all.first_where(end => end_word.equals_no_case_ascii(end.name))
  (try bundle_name(name_word), end)
}

// Returns none if this isn't the top edge of an end view. `edge` is the text between two corners.
fn read_title(edge: [u8], corner: Place) -> (Text, End)? {
  words = edge.trim_chars(title_padding).words().list()
  if not (edge.starts_with("-") and (try words.first()).equals_no_case_ascii("bundle")) {
    return none
  }

  if parse_title(words) is some(title) { return title }
  fail corner.flaw("expected a title such as \"Bundle A inlet\" or \"Bundle A outlet\"")
}

// Follows a frame's sides down from its top corners.
fn trace_frame(page: Page, corner: Place, right: Size) -> Frame {
  left = corner.column
  var line = corner.line + 1
  while page.at(Place { line, column: left }) == '|' {
    side = Place { line, column: right }
    if page.at(side) != '|' { fail side.flaw("expected the frame's right side, |") }
    line += 1
  }

  for column in left..=right {
    place = Place { line, column }
    expected: u8 = if column == left or column == right { '+' } else { '-' }
    if page.at(place) != expected {
      fail place.flaw("expected the frame's left side, |, or its bottom edge, +---+")
    }
  }

  // If a divider passed for the bottom edge, the tubes below it would go uncounted.
  if [left, right].all(column => page.at(Place { line: line + 1, column }) == '|') {
    fail Place { line, column: left }.flaw("the frame goes on below this edge: draw it as |---|")
  }

  top = corner.line + 1
  Frame { top, left: left + 1, height: line - top, width: right - left - 1 }
}

fn cell_for(symbol: u8) -> Cell? {
  claim every cell: Cell { (result == cell) == stands_for(symbol, cell) }

  if is_blank(symbol) { return :gap }
  if support_symbols.has(symbol) { return :support }
  if symbol == hole_symbol { return :hole }
  :tube(try Mark.all.first_where(mark => mark.symbol == symbol))
}

// Skipping an unknown character would renumber the rest of its row, if it was meant as a tube.
fn read_cell(page: Page, place: Place) -> Cell {
  symbol = page.at(place)
  if cell_for(symbol) is some(cell) { return cell }
  if symbol == '[' {
    fail place.flaw("totals, numbering and notes go outside the frames")
  }

  fail place.flaw(`expected a tube (o X ?), a hole (.), a support (# = | - + / \) or a space`)
}

// Returns the last word before `end` and where it starts. It's empty if a | comes first.
fn word_before(page: Page, end: Place) -> ([u8], Place) {
  margin = page.lines[end.line][..end.column].trim_end()
  start = (margin.find_last_where(byte => is_blank(byte) or byte == '|') else -1) + 1
  (margin[start..], Place { line: end.line, column: start })
}

// The row number is the last word before the frame's left side.
fn row_number(page: Page, side: Place) -> Int? { word_before(page, side).0.parse_digits(10) }

// If the frame's line `y` has a number, finds a different one just left of it.
pub fn Frame.second_number(self, page: Page, y: Size) -> Place? {
  (row_word, row_start) = word_before(page, Place { line: @top + y, column: @left - 1 })
  row = try row_word.parse_digits(10)
  (word, start) = word_before(page, row_start)
  is_number = not word.is_empty() and word.all(byte => byte.is_digit())
  if is_number and word.parse_digits(10) != row { start } else { none }
}

fn read_line(page: Page, frame: Frame, line: Size) -> Line {
  claim if succeeds { frame.shows_line(page, line - frame.top, result) }

  var cells = List<Cell>()
  for column in frame.left..frame.left + frame.width {
    place = Place { line, column }
    cell = read_cell(page, place)
    if cell.has_position() and cells.last() is some(previous) and previous.has_position() {
      fail place.flaw("tubes and holes in a row have to be at least two columns apart")
    }

    cells.push(cell)
  }

  if not cells.any(cell => cell.has_position()) { return Line { row: none, cells } }
  side = Place { line, column: frame.left - 1 }
  row = row_number(page, side)
  if row is none and cells.any(cell => cell.is_tube()) {
    fail side.flaw("expected a row number left of the frame")
  }

  Line { row, cells }
}

// Whether the | at `side` leads up to a corner, and the edge from that corner has words in it.
fn is_in_titled_box(page: Page, side: Place) -> Bool {
  var top = side
  while top.line > 0 and page.at(top) == '|' { top.line -= 1 }
  page.at(top) == '+'
    and page.lines[top.line][top.column + 1..].cut('+') is (edge, some(_))
    and edge.any(byte => byte.is_letter())
}

// Whether the | at `side` has tubes after it, up to another |. A dot is only a hole in what might
// be meant as a frame, and elsewhere it's part of a note.
fn starts_a_row(page: Page, side: Place) -> Bool {
  rest = page.lines[side.line][side.column + 1..]
  symbols = rest[..rest.find_where(byte => cell_for(byte) is none) else rest.size]
  drawing = if symbols.find(hole_symbol) is some(dot) and not is_in_titled_box(page, side) {
    symbols[..dot]
  } else {
    symbols
  }

  other_side = drawing.find_last('|') else return false
  drawing[..other_side].any(byte => cell_for(byte) is some(:tube(_)))
}

fn Frame.has_left_side_at(self, place: Place) -> Bool {
  place.column == @left - 1 and @top <= place.line < @top + @height
}

// If both of a bundle's titles had the same typo, it would pass for notes and go uncounted.
fn refuse_stray_rows(page: Page, views: [View]) {
  for line, columns in page.lines {
    for column, byte in columns {
      side = Place { line, column }
      if byte == '|'
          and row_number(page, side) is not none
          and not views.any(view => view.frame.has_left_side_at(side))
          and starts_a_row(page, side) {
        fail side.flaw("this row isn't in a frame with a title such as +- Bundle A inlet -+")
      }
    }
  }
}

// A bundle that's framed in box-drawing characters would pass for notes and go uncounted.
fn refuse_boxed_titles(page: Page) {
  for line, columns in page.lines {
    var previous_box: Size? = none
    for right, byte in columns {
      if is_plain(byte) or not page.has_box_drawing_at(Place { line, column: right }) { continue }
      left = replace(edit previous_box, right) else continue
      if parse_title(columns[left + 1..right].words().list()) is not none {
        fail Place { line, column: left }.flaw(
          "a frame is drawn with +, - and |, not with box-drawing characters"
        )
      }
    }
  }
}

// Returns them in reading order.
pub fn find_views(page: Page) -> List<View> {
  claim if succeeds {
    every view in result { view.frame.shows(page, view.drawn) }
  }

  refuse_boxed_titles(page)

  var views = List<View>()
  for line, columns in page.lines {
    var previous_plus: Size? = none
    for right, byte in columns {
      if byte != '+' { continue }
      left = replace(edit previous_plus, right) else continue
      corner = Place { line, column: left }
      (bundle, end) = read_title(columns[left + 1..right], corner) else continue
      frame = trace_frame(page, corner, right)
      var lines = List<Line>()
      for y in 0..frame.height { lines.push(read_line(page, frame, frame.top + y)) }
      views.push(View { bundle, end, frame, drawn: Tubesheet { lines } })
    }
  }

  refuse_stray_rows(page, views)
  views
}
