// One whole run, from the bytes of a map and a list to the bytes of the new map.
import ./bundles { Bundle, tubes_are_marks }
import ./drawing { Drawing, read_drawing }
import ./inspection { has_right_inspection_marks, with_inspection_marks }
import ./outage {
  Action, Order, Rejection, Tube, carry_out, has_order, is_acceptable, is_listed, orders_for,
  read_entries,
}
import ./page { Page }
import ./totals { Total, columns_are_digits }
import ./tubesheet { Spot }
import ./widening { keeps_columns, plan_widening }

pub data Marking {
  map: List<u8>,
  // The new map before any total is widened.
  typed: ProofOnly<List<u8>>,
  before: List<Bundle>,
  // For each bundle, the tubes that had a `?` in just one view before the run.
  half_marked: List<Set<Spot>>,
  after: List<Bundle>,
  orders: List<Order>,
  // These hold what was printed before the run.
  totals: List<Total>,
}

// The drawing has these bundles, and each of its totals equals their marks on the page.
spec fn has_true_totals(page: Page, drawing: Drawing, bundles: [Bundle]) -> Bool {
  drawing.bundles == bundles and every total in drawing.totals {
    total.is_read_from(page)
      and total.printed is some(number)
      and number == total.marks_drawn(page, bundles)
  }
}

// Each tube that has an order ends up as that says, and no other tube gains or loses a plug.
spec fn follows_orders(before: [Bundle], orders: [Order], after: [Bundle]) -> Bool {
  (every order in orders {
    order.tube.cell(after).is_plugged() == (order.action == :plug)
  })
    and every tube: Tube {
      if tube.bundle < before.size and orders.all(order => order.tube != tube) {
        tube.cell(after).is_plugged() == tube.cell(before).is_plugged()
      }
    }
}

// Each byte of the page is kept, unless it's a tube that's still a tube, or a digit or a space in a
// total that's still one.
spec fn keeps_notes(page: Page, bundles: [Bundle], totals: [Total], new_map: [u8]) -> Bool {
  new_map.size == page.bytes.size and every offset, byte in new_map {
    was = page.bytes[offset]
    byte == was
      or (was is 'o' | 'X' | '?'
        and byte is 'o' | 'X' | '?'
        and any bundle in bundles { bundle.has_tube_at(page, offset) })
      or (was is ' ' | '0'..='9'
        and byte is ' ' | '0'..='9'
        and any total in totals { total.has_column_at(page, offset) })
  }
}

// Whether a fresh reading of the map finds these bundles in both views, and only true totals.
fn reads_back(map: [u8], expected: [Bundle]) -> Bool {
  claim if result {
    every bundle in expected { bundle.is_shown_on(Page.new(map)) }
  }

  claim if result {
    has_true_totals(Page.new(map), read_drawing(Page.new(map)), expected)
  }

  page = Page.new(map)
  Drawing { bundles, totals } = read_drawing(page) catch _ { return false }
  bundles == expected
    and bundles.all(bundle => bundle.is_drawn_on(page))
    and totals.all(total => total.printed == total.value(bundles))
}

// The claims follow the rules that must always hold, which NOTES.md numbers. Rule 7 is claimed in
// main.stet, and part of rule 8 in listing.stet.
pub fn mark(map: [u8], list: [u8]) -> Marking {
  // The bundles and totals that the other claims start from are those on the map.
  claim if succeeds {
    drawing = read_drawing(Page.new(map))
    result.before == drawing.bundles and result.totals == drawing.totals
  }

  // The next run accepts the new map, and finds the bundles just as this one left them.
  claim if succeeds { reads_back(result.map, result.after) }

  // Rule 1: each inlet view shows the tubes as they are now, and its outlet is its mirror.
  claim if succeeds {
    every bundle in result.after { bundle.is_shown_on(Page.new(result.map)) }
  }

  // Rule 2: each total in the new map equals the marks that are drawn there.
  claim if succeeds {
    has_true_totals(Page.new(result.map), read_drawing(Page.new(result.map)), result.after)
  }

  // Rule 3: a list is rejected just when it has a bad line, such as an address that doesn't
  // identify exactly one tube.
  claim if succeeds { is_acceptable(read_entries(list), result.before) }
  claim if fails Rejection(_) {
    not is_acceptable(read_entries(list), read_drawing(Page.new(map)).bundles)
  }

  // Rule 4: the orders are just what the list asks for, and only they change a plug. No bundle or
  // tube is added, lost or moved.
  claim if succeeds {
    every action: Action, tube: Tube {
      has_order(result.orders, action, tube)
        == is_listed(read_entries(list), action, tube, result.before)
    }
  }

  claim if succeeds { follows_orders(result.before, result.orders, result.after) }
  claim if succeeds {
    result.after.size == result.before.size
      and every index, bundle in result.after { bundle.has_tubes_of(result.before[index]) }
  }

  // Rule 5: the inspection marks follow from the plugs as they are after the list.
  claim if succeeds {
    every bundle in result.after { has_right_inspection_marks(bundle.sheet) }
  }

  // Rule 6: the run types over nothing but tubes' marks and totals' digits.
  claim if succeeds {
    keeps_notes(Page.new(map), result.before, result.totals, result.typed)
  }

  // Rule 6: after that it only widens totals, and none if they all fit.
  claim if succeeds {
    widening = plan_widening(Page.new(map), result.totals, result.after)
    widening.only_widens(Page.new(map), result.totals)
      and result.map == widening.applied_to(result.typed)
  }

  claim if succeeds
      and every total in result.totals { total.extra_digits(result.after).is_empty() } {
    result.map == result.typed
  }

  // Rule 6: whatever is widened, the rest of the map stays in its columns.
  claim if succeeds {
    result.map == result.typed
      or keeps_columns(Page.new(map), Page.new(result.map), result.totals, result.after)
  }

  var page = Page.new(map)
  Drawing { bundles: before, totals } = read_drawing(page)
  half_marked = before.map(bundle => bundle.half_marked_spots(page))
  orders = orders_for(read_entries(list), before)

  var after = copy before
  carry_out(orders, edit after)
  for edit bundle in after { bundle.sheet = with_inspection_marks(bundle.sheet) }
  widening = plan_widening(page, totals, after)

  spec first = page
  prove every index, bundle in after { bundle.has_tubes_of(before[index]) }
  for index, bundle in after {
    // All that's been typed so far is on a tube or in a total of the page as it was first read.
    invariant page.has_layout_of(first) and keeps_notes(first, before, totals, page.bytes)

    proof tubes_are_marks(before[index], bundle, first, page)
    bundle.draw(edit page)
  }

  for total in totals {
    proof columns_are_digits(total, first, page)
    total.draw(after, edit page)
  }

  new_map = widening.apply(page.bytes)
  if not reads_back(new_map, after) { panic("the new map doesn't read back as it was drawn") }
  if new_map != page.bytes and not keeps_columns(Page.new(map), Page.new(new_map), totals, after) {
    panic("widening a total has moved something out of its column")
  }

  Marking {
    map: new_map,
    typed: proof_only(page.bytes),
    before,
    half_marked,
    after,
    orders,
    totals,
  }
}
