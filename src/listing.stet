// Writes out a map's plugs, and the tubes to inspect, as a list that `mark` can read.
import ./bundles { Bundle }
import ./marking { mark }
import ./outage { Address }
import ./sides { Side }
import ./tubesheet { Mark, Spot }

// Returns them by row from the top, and then by rising position.
fn addresses_of(bundle: Bundle, wanted: Mark, from: Side?) -> List<Address> {
  side = from else bundle.side()
  var addresses = List<Address>()
  for y, line in bundle.sheet.lines {
    for step in 0..line.cells.size {
      spot = Spot { y, x: line.column_from(side, step) }
      if bundle.sheet.at(spot) != :tube(wanted) { continue }
      (row, position) = bundle.sheet.address_of(spot, side)
      if bundle.sheet.repeats_row(row) {
        fail bundle.place(:inlet, spot)
          .flaw("this tube has no address of its own: more than one row is numbered {row}")
      }

      addresses.push(Address { bundle: bundle.name, row, position, side: from })
    }
  }

  addresses
}

// With no side, it counts in the map's numbering.
pub fn listing(map: [u8], from: Side?) -> Text {
  // A run with an empty list works out the inspection marks, and refuses all that `mark` does.
  bundles = mark(map, "").after
  var text = "from {from?.label else "map"}\n"
  for (prefix, wanted) in [("plug", Mark.plugged), ("# inspect", Mark.inspect)] {
    for bundle in bundles {
      for address in addresses_of(bundle, wanted, from) { text.add("{prefix} {address}\n") }
    }
  }

  text
}
