// Counts and draws the totals in a map's margins. A total is in square brackets, and its label says
// what it counts: [plugged:  12], [A tubes: 480] or [row inspect: 1].
import ./brackets { Span }
import ./bundles { Bundle }
import ./page { Page, Place }
import ./tubesheet { Measure }

// Bundles are indexes into the map's list of them, and `y` is a line of that bundle's tubesheet.
pub type Scope = condenser | bundle(Size) | row(bundle: Size, y: Size)

// Its number has all the columns between the colon and the ].
pub data Total {
  scope: Scope,
  measure: Measure,
  span: Span,
  colon: Size,
  // This is none if it's been left blank.
  printed: Int?,
}

pub fn Total.number_start(self) -> Place { Place { line: @span.line, column: @colon + 1 } }

fn Total.width(self) -> Int { @span.close - @colon - 1 }

// Its columns are between : and ], and hold only spaces and the digits of what's printed.
pub spec fn Total.is_read_from(self, page: Page) -> Bool {
  Span { line, close, .. } = @span
  @colon < close
    and page.symbol(line, @colon) == ':'
    and page.symbol(line, close) == ']'
    and (every x in @colon + 1..close { page.symbol(line, x) is ' ' | '0'..='9' })
    and @printed == page.lines[line][@colon + 1..close].trim().parse_digits(10)
}

// How many of the symbols that it counts are on the page, in the inlet views.
pub spec fn Total.marks_drawn(self, page: Page, bundles: [Bundle]) -> Int? {
  match @scope {
    :condenser => bundles.sum(bundle => bundle.inlet.marks(page, @measure))
    :bundle(index) => (try bundles.get(index)).inlet.marks(page, @measure)
    :row(index, y) => (try bundles.get(index)).inlet.marks_in_line(page, y, @measure)
  }
}

pub fn Total.value(self, bundles: [Bundle]) -> Int {
  claim every page: Page {
    if every bundle in bundles { bundle.inlet.shows(page, bundle.sheet) } {
      result == @marks_drawn(page, bundles)
    }
  }

  match @scope {
    :condenser => bundles.sum(bundle => bundle.sheet.count(@measure))
    :bundle(index) => bundles[index].sheet.count(@measure)
    :row(index, y) => bundles[index].sheet.lines[y].count(@measure)
  }
}

// The last digits of its value, for which it has no columns.
pub fn Total.extra_digits(self, bundles: [Bundle]) -> Text {
  claim result.is_empty() == ("{@value(bundles)}".size <= @width())
  claim every byte in result.bytes { byte is '0'..='9' }

  digits = "{@value(bundles)}"
  digits[min(@width(), digits.size)..]
}

// The byte at `offset` is between its colon and its closing bracket.
pub spec fn Total.has_column_at(self, page: Page, offset: Int) -> Bool {
  any place: Place {
    place.line == @span.line
      and @colon < place.column < @span.close
      and page.offset(place.line, place.column) == offset
  }
}

// Wherever the total has a column on `page`, the file that was first read had a digit or a space.
pub proof fn columns_are_digits(total: Total, first: Page, page: Page) {
  require first.is_in_step() and total.is_read_from(first) and page.has_layout_of(first)
  claim every offset, byte in first.bytes {
    if total.has_column_at(page, offset) {
      total.has_column_at(first, offset) and byte is ' ' | '0'..='9'
    }
  }
}

spec fn Total.changes_only_its_digits(self, before: Page, after: Page) -> Bool {
  after.has_layout_of(before) and every offset, byte in after.bytes {
    byte == before.bytes[offset] or (byte is ' ' | '0'..='9' and @has_column_at(before, offset))
  }
}

// A total that's already right is left as it was typed. Any other is aligned to the right, and
// gets all but its extra digits.
pub fn Total.draw(self, bundles: [Bundle], edit page: Page) {
  claim @changes_only_its_digits(old page, page)

  value = @value(bundles)
  if @printed == value { return }

  for index, byte in "{value}".pad_start(@width()).bytes[..@width()] {
    place = Place { line: @span.line, column: @colon + 1 + index }
    prove index < @width()
    prove if (old page).offset(place.line, place.column) is some(offset) {
      @has_column_at(old page, offset)
    }

    page.type_over(place, byte)
  }
}
