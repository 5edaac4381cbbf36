// Refuses the drawings that could be read, but probably not as they were meant. Each would get a
// wrong tube marked or a wrong total printed, with no warning.
import ./bundles { Bundle }
import ./numbering { Setting }
import ./page { Page, Place, is_plain }
import ./parentheses { in_parentheses }
import ./sides { Side }
import ./totals { Total }
import ./tubesheet { Line }
import ./views { Frame, View, cell_for, hole_symbol, parse_title, row_number, word_before }

// A bundle that's framed in box-drawing characters would pass for notes and go uncounted.
pub fn refuse_boxed_titles(page: Page) {
  for line, columns in page.lines {
    var previous_box: Size? = none
    for right, byte in columns {
      if is_plain(byte) or not page.has_box_drawing_at(Place { line, column: right }) { continue }
      left = replace(edit previous_box, right) else continue
      if parse_title(columns[left + 1..right].words().list()) is not none {
        fail Place { line, column: left }.flaw(
          "a frame is drawn with +, - and |, not with box-drawing characters"
        )
      }
    }
  }
}

// Whether the | at `side` leads up to a corner, and the edge from that corner has words in it.
fn is_in_titled_box(page: Page, side: Place) -> Bool {
  var top = side
  while top.line > 0 and page.at(top) == '|' { top.line -= 1 }
  page.at(top) == '+'
    and page.lines[top.line][top.column + 1..].cut('+') is (edge, some(_))
    and edge.any(byte => byte.is_letter())
}

// Whether the | at `side` has tubes after it, up to another |. A dot is only a hole in what might
// be meant as a frame, and elsewhere it's part of a note.
fn starts_a_row(page: Page, side: Place) -> Bool {
  rest = page.lines[side.line][side.column + 1..]
  symbols = rest[..rest.find_where(byte => cell_for(byte) is none) else rest.size]
  drawing = if symbols.find(hole_symbol) is some(dot) and not is_in_titled_box(page, side) {
    symbols[..dot]
  } else {
    symbols
  }

  other_side = drawing.find_last('|') else return false
  drawing[..other_side].any(byte => cell_for(byte) is some(:tube(_)))
}

fn is_left_side(frame: Frame, place: Place) -> Bool {
  place.column == frame.left - 1 and frame.top <= place.line < frame.top + frame.height
}

// If both of a bundle's titles had the same typo, it would pass for notes and go uncounted.
pub fn refuse_stray_rows(page: Page, views: [View]) {
  for line, columns in page.lines {
    for column, byte in columns {
      side = Place { line, column }
      if byte == '|'
          and row_number(page, side) is not none
          and not views.any(view => is_left_side(view.frame, side))
          and starts_a_row(page, side) {
        fail side.flaw("this row isn't in a frame with a title such as +- Bundle A inlet -+")
      }
    }
  }
}

// If the frame's line `y` has a number, finds a different one just left of it.
fn second_number(page: Page, frame: Frame, y: Size) -> Place? {
  (row_word, row_start) = word_before(page, Place { line: frame.top + y, column: frame.left - 1 })
  row = try row_word.parse_digits(10)
  (word, start) = word_before(page, row_start)
  is_number = not word.is_empty() and word.all(byte => byte.is_digit())
  if is_number and word.parse_digits(10) != row { start } else { none }
}

// Either number could be the row's, so a list might plug the wrong row.
pub fn refuse_two_numbers(page: Page, bundle: Bundle) {
  for y, line in bundle.sheet.lines {
    if line.row is not none
        and second_number(page, bundle.inlet, y) is some(place)
        and second_number(page, bundle.outlet, y) is not none {
      fail place.flaw(
        "this row has two numbers beside it in both views: "
          + "write its own next to the frame, and take the other out or put it in ( )"
      )
    }
  }
}

// Whether some row has three tubes or more, yet no row has two that are two columns apart.
fn has_widely_spaced_tubes(lines: [Line]) -> Bool {
  for line in lines {
    for x in 2..line.cells.size {
      if line.cells[x - 2].is_tube() and line.cells[x].is_tube() { return false }
    }
  }

  lines.any(line => line.count(:tubes) >= 3)
}

// Whether there are three rows of tubes or more, yet no two are on adjoining lines.
fn has_widely_spaced_rows(lines: [Line]) -> Bool {
  for y in 1..lines.size {
    if lines[y - 1].count(:tubes) > 0 and lines[y].count(:tubes) > 0 { return false }
  }

  lines.count(line => line.count(:tubes) > 0) >= 3
}

// A wider spacing reads as gaps between the tubes, so one that's ringed by plugs would get no `?`.
pub fn refuse_wide_spacing(bundle: Bundle) {
  advice = if has_widely_spaced_tubes(bundle.sheet.lines) {
    "draw a row's tubes two columns apart"
  } else if has_widely_spaced_rows(bundle.sheet.lines) {
    "draw its rows on adjoining lines"
  } else {
    return
  }

  fail bundle.inlet.corner().flaw("bundle {bundle.name}'s spacing is too wide: {advice}")
}

// The page's lines without their settings, totals and titles. A bundle can be named after a side,
// so any of those can hold one.
fn notes_on(page: Page, bundles: [Bundle], settings: [Setting], totals: [Total]) -> List<List<u8>> {
  var lines = copy page.lines
  for span in settings.map(setting => setting.span) + totals.map(total => total.span) {
    lines[span.line][span.open..=span.close].fill(' ')
  }

  for bundle in bundles {
    for frame in [bundle.inlet, bundle.outlet] {
      lines[frame.corner().line][frame.left..frame.left + frame.width].fill(' ')
    }
  }

  lines
}

// Finds the first side in a line that isn't in ( ), and the column where it starts.
fn find_bare_side(columns: [u8]) -> (Size, Side)? {
  lowered = columns.lower_ascii()
  sides = Side.all.filter(side => lowered.contains(side.label))
  if sides.is_empty() { return none }

  for column, is_in_parentheses in in_parentheses(columns) {
    if is_in_parentheses { continue }
    side = sides.first_where(side => lowered[column..].starts_with(side.label)) else continue
    return (column, side)
  }

  none
}

// A note that has a side in it may be meant as the numbering. If it were ignored, a list would plug
// tubes from the wrong end.
pub fn refuse_sides_in_notes(page: Page, bundles: [Bundle], settings: [Setting], totals: [Total]) {
  for line, columns in notes_on(page, bundles, settings, totals) {
    (column, side) = find_bare_side(columns) else continue
    fail Place { line, column }.flaw(
      "a side in a note sets no numbering: write [numbering: {side}], "
        + "or for one bundle [{bundles[0].name} numbering: {side}], or put the side in ( )"
    )
  }
}
