// Makes room for the totals that have outgrown their brackets. The digits that fit are typed over
// the page as usual, and the rest are put in before the ]. That moves right over the blanks that
// follow it, which are taken out, so the rest of the line stays in its columns.
import ./bundles { Bundle }
import ./page { Page, Place, is_blank }
import ./totals { Total }

// The digits to put in before the byte at each offset, and the offsets of the blanks to take out.
pub data Widening { added: Map<Size, Text>, dropped: Set<Size> }

pub fn Widening.is_empty(self) -> Bool { @added.is_empty() and @dropped.is_empty() }

// Whether a row's number is written from this very place, and so needs the blank that's before it.
fn starts_row_number(page: Page, place: Place, bundles: [Bundle]) -> Bool {
  bundles.any(bundle => [bundle.inlet, bundle.outlet].any(frame => {
    bundle.sheet.lines.get(place.line - frame.top)?.row is not none
      and page.lines[place.line].slice(place.column, frame.left - 1) is some(margin)
      and margin.trim_end().parse_digits(10) is not none
  }))
}

// The byte at `offset` is a blank, and only blanks are between it and `place`.
spec fn is_blank_after(page: Page, place: Place, offset: Int) -> Bool {
  page.bytes.get(offset) is some(' ' | '\t') and any column: Int {
    place.column < column
      and page.offset(place.line, column) == offset
      and every x in place.column + 1..column { page.symbol(place.line, x) is ' ' | '\t' }
  }
}

// It only adds digits, just before a total's ], and only drops blanks, just after one.
pub spec fn Widening.only_widens(self, page: Page, totals: [Total]) -> Bool {
  (every offset, digits in @added {
    (every byte in digits.bytes { byte is '0'..='9' })
      and any total in totals { page.offset(total.span.line, total.span.close) == offset }
  })
    and every offset in @dropped {
      any total in totals { is_blank_after(page, total.span.closing(), offset) }
    }
}

// `page` is the one that the totals were read from.
pub fn plan_widening(page: Page, totals: [Total], bundles: [Bundle]) -> Widening {
  claim if succeeds and page.is_in_step() { result.only_widens(page, totals) }
  claim if every total in totals { total.extra_digits(bundles).is_empty() } {
    succeeds and result.is_empty()
  }

  var widening = Widening { added: Map(), dropped: Set() }
  for total in totals {
    digits = total.extra_digits(bundles)
    if digits.is_empty() { continue }

    Place { line, column } = total.span.closing()
    (columns, offsets) = (page.lines[line], page.offsets[line])
    end = column + 1 + digits.size
    if not columns[column + 1..].first_items(digits.size).all(is_blank)
        or starts_row_number(page, Place { line, column: end }, bundles) {
      fail total.number_start().flaw(
        "there's no room for {total.value(bundles)}: widen this total by hand, since what follows it has to move"
      )
    }

    widening.added[offsets[column]] = digits
    for covered in column + 1..min(end, columns.size) {
      prove if page.is_in_step() {
        is_blank_after(page, total.span.closing(), offsets[covered])
      } by {
        prove page.offset(line, covered) == offsets[covered]
        prove every x in column + 1..=covered { page.symbol(line, x) is ' ' | '\t' }
      }

      // A tab that reaches beyond the new ] stays, and ends at the same stop.
      if offsets.get(end) != offsets[covered] { widening.dropped.add(offsets[covered]) }
    }
  }

  widening
}

pub spec fn Widening.applied_to(self, bytes: [u8]) -> [u8] {
  claim if @is_empty() { result == bytes }

  last = bytes.last() else return []
  offset = bytes.size - 1
  digits: [u8] = if @added.get(offset) is some(text) { text.bytes } else { [] }
  @applied_to(bytes[..offset]) + digits + if @dropped.has(offset) { [] } else { [last] }
}

pub fn Widening.apply(self, bytes: [u8]) -> List<u8> {
  claim result == @applied_to(bytes)

  if @is_empty() { return bytes }

  var widened = List<u8>()
  for offset, byte in bytes {
    if @added.get(offset) is some(digits) { widened.extend(digits) }
    if not @dropped.has(offset) { widened.push(byte) }
  }

  widened
}

// Whether each column shows what it did, unless it has a tube's mark on both pages, or it's in a
// total, from just after the colon up to the new ].
pub fn keeps_columns(before: Page, after: Page, totals: [Total], bundles: [Bundle]) -> Bool {
  var in_totals = Set<Place>()
  for total in totals {
    start = total.number_start()
    end = total.span.close + total.extra_digits(bundles).size
    for column in start.column..=end { in_totals.add(Place { ..start, column }) }
  }

  if after.lines.size != before.lines.size { return false }
  for line, columns in before.lines {
    for column in 0..max(columns.size, after.lines[line].size) {
      place = Place { line, column }
      (was, now) = (before.at(place), after.at(place))
      is_kept = was == now or (was is 'o' | 'X' | '?' and now is 'o' | 'X' | '?')
      if not is_kept and not in_totals.has(place) { return false }
    }
  }

  true
}
