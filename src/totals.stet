// Finds the totals in a map's margins, and refreshes them. A total is in square brackets, and its
// label says what it counts: [plugged:  12], [A tubes: 480] or [row inspect: 1].
import ./bundles { Bundle }
import ./names { bundle_name }
import ./page { Page, Place, is_plain }
import ./parentheses { in_parentheses, may_be_a_note }
import ./tubesheet { Measure }

const digits_and_blanks = ascii_set("0123456789 \t")

// Bundles are indexes into the map's list of them, and `y` is a line of that bundle's tubesheet.
type Scope = condenser | bundle(Size) | row(bundle: Size, y: Size)

// The number has the `width` columns from `start`, which are all those between : and ].
pub type Total {
  scope: Scope,
  measure: Measure,
  pub readonly start: Place,
  width: Size,
  // This is none if it's been left blank.
  pub readonly printed: Int?,
}

// It's a row that's drawn on this line of the page, in one of its bundle's views.
spec fn Scope.is_row_on(self, line: Int, bundles: [Bundle]) -> Bool {
  self is :row(index, y)
    and bundles.get(index) is some(bundle)
    and any frame in [bundle.inlet, bundle.outlet] { y < frame.height and frame.top + y == line }
}

// A row's total belongs to the nearest view to its left, or if there's none, to its right.
fn row_beside(bundles: [Bundle], place: Place) -> Scope? {
  claim if result is some(scope) { scope.is_row_on(place.line, bundles) }

  var candidates = List<(Bool, Int, Scope)>()
  for index, bundle in bundles {
    for frame in [bundle.inlet, bundle.outlet] {
      if frame.top <= place.line < frame.top + frame.height {
        distance = (place.column - frame.left).abs()
        candidates.push((frame.left > place.column, distance, :row(index, place.line - frame.top)))
      }
    }
  }

  (try candidates.min_by(((is_to_right, distance, _)) => (is_to_right, distance))).2
}

fn find_measure(word: [u8]) -> Measure? {
  Measure.all.first_where(measure => word.equals_no_case_ascii(measure.name))
}

fn find_bundle(word: [u8], bundles: [Bundle]) -> Size? {
  name = try bundle_name(word)
  bundles.find_where(bundle => bundle.name == name)
}

// `words` are those of the label that come before its measure.
fn read_scope(words: [[u8]], bundles: [Bundle], place: Place) -> Scope {
  claim if succeeds {
    match result {
      :condenser => words.size == 0
      :bundle(index) => words.size == 1
        and index < bundles.size
        and bundles[index].name == words[0].map(byte => byte.upper_ascii())
      :row(_, _) => words.size == 1
        and words[0].equals_no_case_ascii("row")
        and result.is_row_on(place.line, bundles)
    }
  }

  if words.is_empty() { return :condenser }
  if words is [word] and word.equals_no_case_ascii("row") {
    return row_beside(bundles, place) else fail place.flaw("this total isn't beside a row")
  }

  if words is [word] and find_bundle(word, bundles) is some(index) { return :bundle(index) }
  fail place.flaw("a total's label can only begin with \"row\" or with a bundle on the map")
}

// A good label is a measure, alone or after "row" or the name of a bundle on the map.
fn is_good_label(label: [u8], bundles: [Bundle]) -> Bool {
  match label.words().list() {
    [measure] => find_measure(measure) is not none
    [scope, measure] => find_measure(measure) is not none
      and (scope.equals_no_case_ascii("row") or find_bundle(scope, bundles) is not none)
    else => false
  }
}

// `inside` is the text between the bracket at `place` and the one that closes it.
fn refuse_lost_colon(inside: [u8], place: Place, bundles: [Bundle]) {
  label = inside.trim_end_chars(digits_and_blanks)
  if inside[label.size..].any(byte => byte.is_digit()) and is_good_label(label, bundles) {
    fail place.flaw("this total has no colon: add one before its number, or put a note in ( )")
  }
}

// Nothing closes the bracket at `place`. `rest` follows it, up to the next [ or the line's end.
fn refuse_lost_bracket(rest: [u8], place: Place, bundles: [Bundle]) {
  if rest.cut(':') is (label, some(_)) and is_good_label(label, bundles) {
    fail place.flaw("this total has no ]: add one after its number, or put a note in ( )")
  }
}

// A label, a colon and a number.
spec fn looks_like_a_total(inside: [u8]) -> Bool {
  inside.cut(':') is (label, some(field))
    and label.word_list().size > 0
    and field.trim().parse_digits(10) is not none
}

// `inside` is the text between the bracket at `place` and the one that closes it. Returns none if
// that's a note. What looks like half a total is refused, or a typo would leave it stale for ever.
fn read_total(inside: [u8], place: Place, is_in_parentheses: Bool, bundles: [Bundle]) -> Total? {
  claim if succeeds and looks_like_a_total(inside) { result is not none }
  claim if succeeds and result is some(total) {
    inside.cut(':').0.word_list().last() is some(word)
      and word.equals_no_case_ascii(total.measure.name)
  }

  claim if succeeds and result is some(total) {
    field_start = total.start.column - place.column - 1
    total.start.line == place.line
      and 1 <= field_start
      and field_start + total.width == inside.size
      and inside[field_start - 1] == ':'
      and (every x in field_start..inside.size { inside[x] is ' ' | '0'..='9' })
      and total.printed == inside[field_start..].trim().parse_digits(10)
  }

  (label, some(field)) = inside.cut(':') else {
    refuse_lost_colon(inside, place, bundles)
    return none
  }

  words = label.words().list()
  last_word = try words.last()
  number = field.trim()
  printed = number.parse_digits(10)
  measure = find_measure(last_word) else {
    if printed is none { return none }
    fail place.flaw("a total counts tubes, plugged, sound or inspect: put a note in ( )")
  }

  if not field.all(byte => is_plain(byte)) or (printed is none and not number.is_empty()) {
    fail place.flaw("expected only digits and spaces after this total's colon")
  }

  if is_in_parentheses { fail place.flaw("this total {may_be_a_note}") }

  Total {
    scope: read_scope(words[..words.size - 1], bundles, place),
    measure,
    start: Place { line: place.line, column: place.column + label.size + 2 },
    width: field.size,
    printed,
  }
}

// Its columns are between : and ], and hold only spaces and the digits of what's printed.
pub spec fn Total.is_read_from(self, page: Page) -> Bool {
  Place { line, column } = @start
  page.symbol(line, column - 1) == ':'
    and page.symbol(line, column + @width) == ']'
    and (every x in column..column + @width { page.symbol(line, x) is ' ' | '0'..='9' })
    and @printed == page.lines[line][column..column + @width].trim().parse_digits(10)
}

// `open` and `close` are a pair of brackets around something like "plugged: 12".
spec fn has_total_between(columns: [u8], open: Int, close: Int) -> Bool {
  0 <= open < close < columns.size
    and columns[open] == '['
    and columns[close] == ']'
    and (every x in open + 1..close { columns[x] is not '[' | ']' })
    and looks_like_a_total(columns[open + 1..close])
}

// Each such pair that closes on this line, before the column `end`, is among the totals.
spec fn misses_none(totals: [Total], line: Int, columns: [u8], end: Int) -> Bool {
  every close in 0..end {
    every open in 0..close {
      if has_total_between(columns, open, close) {
        any total in totals {
          total.start.line == line and total.start.column + total.width == close
        }
      }
    }
  }
}

pub fn find_totals(page: Page, bundles: [Bundle]) -> List<Total> {
  claim if succeeds {
    every line, columns in page.lines { misses_none(result, line, columns, columns.size) }
  }

  claim if succeeds {
    every total in result { total.is_read_from(page) }
  }

  var totals = List<Total>()
  for line, columns in page.lines {
    is_in_parentheses = in_parentheses(columns)
    var opening: Size? = none
    for column, byte in columns {
      invariant every open in 0..column {
        if columns[open] == '[' and every x in open + 1..column { columns[x] is not '[' | ']' } {
          opening == open
        }
      }

      invariant every done in 0..line {
        misses_none(totals, done, page.lines[done], page.lines[done].size)
      }

      if byte == '[' and replace(edit opening, column) is some(start) {
        refuse_lost_bracket(columns[start + 1..column], Place { line, column: start }, bundles)
      }

      if byte == ']' and opening.take() is some(start) {
        (inside, place) = (columns[start + 1..column], Place { line, column: start })
        if read_total(inside, place, is_in_parentheses[start], bundles) is some(total) {
          totals.push(total)
        }
      }
    }

    if opening is some(start) {
      refuse_lost_bracket(columns[start + 1..], Place { line, column: start }, bundles)
    }
  }

  totals
}

// How many of the symbols that it counts are on the page, in the inlet views.
pub spec fn Total.marks_drawn(self, page: Page, bundles: [Bundle]) -> Int? {
  match @scope {
    :condenser => bundles.sum(bundle => bundle.inlet.marks(page, @measure))
    :bundle(index) => (try bundles.get(index)).inlet.marks(page, @measure)
    :row(index, y) => (try bundles.get(index)).inlet.marks_in_line(page, y, @measure)
  }
}

pub fn Total.value(self, bundles: [Bundle]) -> Int {
  claim every page: Page {
    if every bundle in bundles { bundle.inlet.shows(page, bundle.sheet) } {
      result == @marks_drawn(page, bundles)
    }
  }

  match @scope {
    :condenser => bundles.sum(bundle => bundle.sheet.count(@measure))
    :bundle(index) => bundles[index].sheet.count(@measure)
    :row(index, y) => bundles[index].sheet.lines[y].count(@measure)
  }
}

pub fn Total.closing_bracket(self) -> Place {
  Place { line: @start.line, column: @start.column + @width }
}

// The last digits of its value, for which it has no columns.
pub fn Total.extra_digits(self, bundles: [Bundle]) -> Text {
  claim result.is_empty() == ("{@value(bundles)}".size <= @width)
  claim every byte in result.bytes { byte is '0'..='9' }

  digits = "{@value(bundles)}"
  digits[min(@width, digits.size)..]
}

// The byte at `offset` is between its colon and its closing bracket.
pub spec fn Total.has_column_at(self, page: Page, offset: Int) -> Bool {
  any place: Place {
    place.line == @start.line
      and @start.column <= place.column < @start.column + @width
      and page.offset(place.line, place.column) == offset
  }
}

// Wherever the total has a column on `page`, the file that was first read had a digit or a space.
pub proof fn columns_are_digits(total: Total, first: Page, page: Page) {
  require first.is_in_step() and total.is_read_from(first) and page.has_layout_of(first)
  claim every offset, byte in first.bytes {
    if total.has_column_at(page, offset) {
      total.has_column_at(first, offset) and byte is ' ' | '0'..='9'
    }
  }
}

spec fn Total.changes_only_its_digits(self, before: Page, after: Page) -> Bool {
  after.has_layout_of(before) and every offset, byte in after.bytes {
    byte == before.bytes[offset] or (byte is ' ' | '0'..='9' and @has_column_at(before, offset))
  }
}

// A total that's already right is left as it was typed. Any other is aligned to the right, and
// gets all but its extra digits.
pub fn Total.draw(self, bundles: [Bundle], edit page: Page) {
  claim @changes_only_its_digits(old page, page)

  value = @value(bundles)
  if @printed == value { return }

  for index, byte in "{value}".pad_start(@width).bytes[..@width] {
    place = Place { line: @start.line, column: @start.column + index }
    prove index < @width
    prove if (old page).offset(place.line, place.column) is some(offset) {
      @has_column_at(old page, offset)
    }

    page.type_over(place, byte)
  }
}
