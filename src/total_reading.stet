// Tells which of a map's brackets are totals, and refuses those that are broken.
import ./brackets { Bracket, are_brackets_of, is_pair }
import ./bundles { Bundle }
import ./labels { Subject, read_label }
import ./page { Page, Place, is_plain }
import ./totals { Scope, Total }

const digits_and_blanks = ascii_set("0123456789 \t")

// It's a row that's drawn on this line of the page, in one of its bundle's views.
spec fn is_row_on(scope: Scope, line: Int, bundles: [Bundle]) -> Bool {
  scope is :row(index, y)
    and bundles.get(index) is some(bundle)
    and any frame in [bundle.inlet, bundle.outlet] { y < frame.height and frame.top + y == line }
}

// A row's total belongs to the nearest view to its left, or if there's none, to its right.
fn row_beside(bundles: [Bundle], place: Place) -> Scope? {
  claim if result is some(scope) { is_row_on(scope, place.line, bundles) }

  var candidates = List<(Bool, Int, Scope)>()
  for index, bundle in bundles {
    for frame in [bundle.inlet, bundle.outlet] {
      if frame.top <= place.line < frame.top + frame.height {
        distance = (place.column - frame.left).abs()
        candidates.push((frame.left > place.column, distance, :row(index, place.line - frame.top)))
      }
    }
  }

  (try candidates.min_by(((is_to_right, distance, _)) => (is_to_right, distance))).2
}

// `place` is where the total is on the page.
fn scope_of(subject: Subject, place: Place, bundles: [Bundle]) -> Scope {
  claim if succeeds {
    match subject {
      :condenser => result == :condenser
      :bundle(index) => result == :bundle(index)
      :row => is_row_on(result, place.line, bundles)
    }
  }

  match subject {
    :condenser => :condenser
    :bundle(index) => :bundle(index)
    :row => row_beside(bundles, place) else fail place.flaw("this total isn't beside a row")
  }
}

fn refuse_lost_colon(bracket: Bracket, bundles: [Bundle]) {
  label = bracket.inside.trim_end_chars(digits_and_blanks)
  if bracket.inside[label.size..].any(byte => byte.is_digit())
      and read_label(label, bundles) is :good(_, _) {
    fail bracket.flaw("this total has no colon: add one before its number, or put a note in ( )")
  }
}

fn refuse_lost_bracket(bracket: Bracket, bundles: [Bundle]) {
  if bracket.inside.cut(':') is (label, some(_)) and read_label(label, bundles) is :good(_, _) {
    fail bracket.flaw("this total has no ]: add one after its number, or put a note in ( )")
  }
}

// A label, a colon and a number.
spec fn looks_like_a_total(inside: [u8]) -> Bool {
  inside.cut(':') is (label, some(field))
    and label.word_list().size > 0
    and field.trim().parse_digits(10) is not none
}

// Returns none if the bracket is a note. What looks like half a total is refused, or a typo would
// leave it stale for ever.
fn read_total(bracket: Bracket, bundles: [Bundle]) -> Total? {
  claim if succeeds and bracket.is_closed and looks_like_a_total(bracket.inside) {
    result is not none
  }

  claim if succeeds and result is some(total) {
    bracket.inside.cut(':').0.word_list().last() is some(word)
      and word.equals_no_case_ascii(total.measure.name)
  }

  claim if succeeds and result is some(total) {
    (inside, field_start) = (bracket.inside, total.colon - bracket.span.open)
    bracket.is_closed
      and total.span == bracket.span
      and 1 <= field_start <= inside.size
      and inside[field_start - 1] == ':'
      and (every x in field_start..inside.size { inside[x] is ' ' | '0'..='9' })
      and total.printed == inside[field_start..].trim().parse_digits(10)
  }

  if not bracket.is_closed {
    refuse_lost_bracket(bracket, bundles)
    return none
  }

  (label_text, some(field)) = bracket.inside.cut(':') else {
    refuse_lost_colon(bracket, bundles)
    return none
  }

  label = read_label(label_text, bundles)
  number = field.trim()
  printed = number.parse_digits(10)
  if label is :blank { return none }
  if label is :unknown_measure {
    if printed is none { return none }
    fail bracket.flaw("a total counts tubes, plugged, sound or inspect: put a note in ( )")
  }

  if not field.all(byte => is_plain(byte)) or (printed is none and not number.is_empty()) {
    fail bracket.flaw("expected only digits and spaces after this total's colon")
  }

  bracket.refuse_in_parentheses("total")
  :good(subject, measure) = label else fail bracket.flaw(
    "a total's label can only begin with \"row\" or with a bundle on the map"
  )

  Total {
    scope: scope_of(subject, bracket.span.opening(), bundles),
    measure,
    span: bracket.span,
    colon: bracket.span.open + 1 + label_text.size,
    printed,
  }
}

// Each pair of brackets around something like "plugged: 12" is among the totals.
pub spec fn misses_none(totals: [Total], page: Page) -> Bool {
  every line, columns in page.lines {
    every open: Int, close: Int {
      if is_pair(columns, open, close) and looks_like_a_total(columns[open + 1..close]) {
        any total in totals { total.span.line == line and total.span.close == close }
      }
    }
  }
}

pub fn read_totals(brackets: [Bracket], bundles: [Bundle]) -> List<Total> {
  claim every page: Page {
    if succeeds and are_brackets_of(brackets, page) {
      misses_none(result, page) and every total in result { total.is_read_from(page) }
    }
  }

  var totals = List<Total>()
  for index, bracket in brackets {
    invariant every done in brackets[..index] {
      if done.is_closed and looks_like_a_total(done.inside) {
        any total in totals { total.span == done.span }
      }
    }

    invariant every page: Page {
      if are_brackets_of(brackets, page) {
        every total in totals { total.is_read_from(page) }
      }
    }

    if read_total(bracket, bundles) is some(total) { totals.push(total) }
  }

  totals
}
