// Tells the engineer what a run did.
import unicode
import ./bundles { Bundle }
import ./marking { Marking }
import ./outage { Address, Order }
import ./tubesheet { Cell, Spot }

// The address is in the map's numbering, and the place is the one in the inlet view.
fn tube_row(status: Str, bundle: Bundle, spot: Spot, listed_as: Int? = none) -> List<Text> {
  (row, position) = bundle.sheet.address_of(spot, bundle.side())
  var place = "{bundle.place(:inlet, spot)}"
  if listed_as is some(listed) and listed != position { place.add(" (listed as {listed})") }
  [status, "{Address { bundle: bundle.name, row, position }}", place]
}

fn order_status(order: Order, before: [Bundle]) -> Str {
  match (order.action, order.tube.cell(before).is_plugged()) {
    (:plug, true) => "already plugged"
    (:restore, false) => "already sound"
    else => order.action.done
  }
}

// `before` is what the inlet view had. If only one view had a `?`, one of them has to change.
table inspection_status(before: Cell, was_half_marked: Bool, after: Cell) -> Str? {
  :tube(:inspect) | false | :tube(:inspect) => "still to inspect"
  _               | _     | :tube(:inspect) => "inspect"
  :tube(:inspect) | _     | :tube(:sound)   => "no longer to inspect"
  _               | true  | :tube(:sound)   => "no longer to inspect"
  _               | _     | _               => none
}

// A row for each listed tube, each inspection mark and each total that changed.
fn rows_of(marking: Marking) -> List<List<Text>> {
  var rows = marking.orders.map(
    order => tube_row(
      order_status(order, marking.before),
      marking.after[order.tube.bundle],
      order.tube.spot,
      order.listed_as,
    )
  )

  for index, bundle in marking.after {
    for y, line in bundle.sheet.lines {
      for x, cell in line.cells {
        spot = Spot { y, x }
        before = marking.before[index].sheet.at(spot)
        status = inspection_status(before, marking.half_marked[index].has(spot), cell) else continue
        rows.push(tube_row(status, bundle, spot))
      }
    }
  }

  for total in marking.totals {
    value = total.value(marking.after)
    if total.printed == value { continue }
    old_value = total.printed.map(printed => "{printed}") else "blank"
    remark = if total.extra_digits(marking.after).is_empty() { "" } else { " (widened)" }
    rows.push(["total", "{old_value} -> {value}", "{total.number_start()}{remark}"])
  }

  rows
}

pub fn report(marking: Marking) -> Text {
  var text = unicode.format_table(rows_of(marking), [:left, :left, :left])
  for bundle in marking.after {
    sheet = bundle.sheet
    text.add("Bundle {bundle.name}: {sheet.count(:tubes).with_noun("tube", "tubes")}, ")
    text.add("{sheet.count(:plugged)} plugged, {sheet.count(:inspect)} to inspect")
    if bundle.numbering is some(side) { text.add(", numbered from {side.label}") }
    text.add("\n")
  }

  text
}
