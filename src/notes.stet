// Refuses a note that may be meant as the numbering. If it were ignored, a list would plug tubes
// from the wrong end.
import ./brackets { find_brackets }
import ./bundles { Bundle }
import ./numbering { read_settings }
import ./page { Page, Place }
import ./parentheses { in_parentheses }
import ./sides { Side }
import ./totals { Total }

// The page's lines without their settings, totals and titles. A bundle can be named after a side,
// so any of those can hold one.
fn notes_on(page: Page, bundles: [Bundle], totals: [Total]) -> List<List<u8>> {
  var lines = copy page.lines
  settings = read_settings(find_brackets(page), bundles.map(bundle => bundle.name))
  for span in settings.map(setting => setting.span) + totals.map(total => total.span) {
    lines[span.line][span.open..=span.close].fill(' ')
  }

  for bundle in bundles {
    for frame in [bundle.inlet, bundle.outlet] {
      lines[frame.corner().line][frame.left..frame.left + frame.width].fill(' ')
    }
  }

  lines
}

// Finds the first side in a line that isn't in ( ), and the column where it starts.
fn find_bare_side(columns: [u8]) -> (Size, Side)? {
  lowered = columns.lower_ascii()
  sides = Side.all.filter(side => lowered.contains(side.label))
  if sides.is_empty() { return none }

  for column, is_in_parentheses in in_parentheses(columns) {
    if is_in_parentheses { continue }
    side = sides.first_where(side => lowered[column..].starts_with(side.label)) else continue
    return (column, side)
  }

  none
}

// `bundles` and `totals` are those that were read from the page.
pub fn refuse_sides_in_notes(page: Page, bundles: [Bundle], totals: [Total]) {
  for line, columns in notes_on(page, bundles, totals) {
    (column, side) = find_bare_side(columns) else continue
    fail Place { line, column }.flaw(
      "a side in a note sets no numbering: write [numbering: {side}], "
        + "or for one bundle [{bundles[0].name} numbering: {side}], or put the side in ( )"
    )
  }
}
