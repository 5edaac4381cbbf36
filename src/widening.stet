// Makes room for the totals that have outgrown their brackets. The digits that fit are typed over
// the page as usual, and the rest are put in before the ].
import ./bundles { Bundle }
import ./page { Page, Place }
import ./totals { Total }

// The digits to put in before the byte at each offset.
pub data Widening { added: Map<Size, Text> }

// `page` is the one that the totals were read from.
pub fn plan_widening(page: Page, totals: [Total], bundles: [Bundle]) -> Widening {
  var widening = Widening { added: Map() }
  for total in totals {
    digits = total.extra_digits(bundles)
    if digits.is_empty() { continue }

    Place { line, column } = total.closing_bracket()
    if column + 1 < page.lines[line].size {
      fail total.start.flaw(
        "there's no room for {total.value(bundles)}: widen this total by hand, since what follows it has to move"
      )
    }

    widening.added[page.offsets[line][column]] = digits
  }

  widening
}

pub fn Widening.apply(self, bytes: [u8]) -> List<u8> {
  if @added.is_empty() { return bytes }

  var widened = List<u8>()
  for offset, byte in bytes {
    if @added.get(offset) is some(digits) { widened.extend(digits) }
    widened.push(byte)
  }

  widened
}
