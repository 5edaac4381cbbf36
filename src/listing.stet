// Writes out a map's plugs, and the tubes to inspect, as a list that `mark` can read.
import ./bundles { Bundle }
import ./marking { mark }
import ./outage { Address }
import ./sides { Side }
import ./tubesheet { Mark, Spot, is_repeated }

// If there's a tube at this spot that has the wanted mark, one of the addresses names it.
spec fn covers(addresses: [Address], spot: Spot, bundle: Bundle, wanted: Mark) -> Bool {
  bundle.sheet.at(spot) != :tube(wanted)
    or any address in addresses { address.names_spot(spot, bundle) }
}

// Returns them by row from the top, and then by rising position.
fn addresses_of(bundle: Bundle, wanted: Mark, from: Side?) -> List<Address> {
  // Each address names a tube that has this mark, as `mark` would find it, and none is left out.
  claim if succeeds {
    every address in result {
      address.side == from and any spot: Spot {
        bundle.sheet.at(spot) == :tube(wanted) and address.names_spot(spot, bundle)
      }
    }
  }

  claim if succeeds {
    every spot: Spot { covers(result, spot, bundle, wanted) }
  }

  claim if fails {
    any spot: Spot {
      bundle.sheet.at(spot) == :tube(wanted)
        and bundle.sheet.lines[spot.y].row is some(row)
        and is_repeated(bundle.sheet, row)
    }
  }

  side = from else bundle.side()
  var addresses = List<Address>()
  for y, line in bundle.sheet.lines {
    for step in 0..line.cells.size {
      invariant every spot: Spot {
        if spot.y < y
            or (spot.y == y
              and 0 <= spot.x < line.cells.size
              and line.column_from(side, spot.x) < step) {
          covers(addresses, spot, bundle, wanted)
        }
      }

      spot = Spot { y, x: line.column_from(side, step) }
      if bundle.sheet.at(spot) != :tube(wanted) { continue }
      (row, position) = bundle.sheet.address_of(spot, side)
      if bundle.sheet.repeats_row(row) {
        fail bundle.place(:inlet, spot)
          .flaw("this tube has no address of its own: more than one row is numbered {row}")
      }

      addresses.push(Address { bundle: bundle.name, row, position, side: from })
    }
  }

  addresses
}

// With no side, it counts in the map's numbering.
pub fn listing(map: [u8], from: Side?) -> Text {
  // A run with an empty list works out the inspection marks, and refuses all that `mark` does.
  bundles = mark(map, "").after
  var text = "from {from?.label else "map"}\n"
  for (prefix, wanted) in [("plug", Mark.plugged), ("# inspect", Mark.inspect)] {
    for bundle in bundles {
      for address in addresses_of(bundle, wanted, from) { text.add("{prefix} {address}\n") }
    }
  }

  text
}
