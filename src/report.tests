import ./drawing { read_drawing }
import ./marking { mark }
import ./page { Page, Place }
import ./samples { small_list, small_map, small_map_marked }
import ./views { End }

test "a run with nothing to do reports only the counts" {
  expect report(mark(small_map, "")) == "Bundle A: 14 tubes, 1 plugged, 0 to inspect\n"
}

test "each listed tube, inspection mark and changed total has a line" {
  map = small_map_marked.replace("[inspect: 3]", "[inspect:  ]")
  expect report(mark(map, "plug A 1 1\nplug A 3 2\nrestore A 1 2\nrestore A 1 4\nplug A 2 4"))
    == """
      already plugged   A 1 1       line 3, column 5
      plugged           A 3 2       line 5, column 7
      restored          A 1 2       line 3, column 7
      already sound     A 1 4       line 3, column 13
      plugged           A 2 4       line 4, column 10
      still to inspect  A 1 3       line 3, column 9
      still to inspect  A 2 1       line 4, column 4
      still to inspect  A 2 2       line 4, column 6
      inspect           A 3 3       line 5, column 9
      total             5 -> 6      line 1, column 25
      total             blank -> 4  line 1, column 38
      total             2 -> 1      line 3, column 63
      total             1 -> 2      line 4, column 63
      total             2 -> 3      line 5, column 63
      Bundle A: 14 tubes, 6 plugged, 4 to inspect

      """
}

test "each bundle is reported from its own drawing" {
  map = """
      +- Bundle A inlet --+    +- Bundle A outlet -+
    1 |? X                |  1 |                X ?|
      +-------------------+    +-------------------+
      +- Bundle B inlet --+    +- Bundle B outlet -+
    8 |o o o o            |  8 |            o o o o|
      +-------------------+    +-------------------+
    """
  expect report(mark(map, "plug B 8 2")) == """
    plugged           B 8 2  line 5, column 6
    still to inspect  A 1 1  line 2, column 4
    inspect           B 8 1  line 5, column 4
    Bundle A: 2 tubes, 1 plugged, 1 to inspect
    Bundle B: 4 tubes, 1 plugged, 1 to inspect

    """
}

test "a mark that's cleared is reported" {
  expect report(mark(small_map_marked, "restore A 1 2")).contains("no longer to inspect  A 1 3")
}

test "a mark that's cleared from the outlet view alone is reported" {
  map = small_map.replace("o # o o o |", "o # o o ? |")
  expect report(mark(map, "")) == """
    no longer to inspect  A 1 1  line 3, column 5
    Bundle A: 14 tubes, 1 plugged, 0 to inspect

    """
}

fn tube_spots(bundle: Bundle) -> List<Spot> {
  var spots = List<Spot>()
  for y, line in bundle.sheet.lines {
    for x, cell in line.cells {
      if cell.is_tube() { spots.push(Spot { y, x }) }
    }
  }

  spots
}

fn tells_of_a_change(text: Str, place: Place) -> Bool {
  text.lines().any(line => {
    line.ends_with("{place}") and not line.starts_with("already") and not line.starts_with("still")
  })
}

test "the report tells of just the tubes and totals that change, in either view" (
  slips: List<(End, u8)>,
) {
  var page = Page.new(each(small_map, small_map_marked))
  bundle = mark(page.bytes, "").before[0]
  spots = tube_spots(bundle)
  for (end, index) in slips {
    place = bundle.place(end, spots[Int(index) % spots.size])
    if page.at(place) != 'X' {
      page.type_over(place, if page.at(place) == 'o' { '?' } else { 'o' })
    }
  }

  marking = mark(page.bytes, each("", small_list, "restore A 1 2\nrestore A 2 2"))
  (text, new_page) = (report(marking), Page.new(marking.map))
  for spot in spots {
    places = End.all.map(end => bundle.place(end, spot))
    expect tells_of_a_change(text, bundle.place(:inlet, spot))
      == places.any(place => page.at(place) != new_page.at(place))
  }

  for index, total in read_drawing(new_page).totals {
    expect tells_of_a_change(text, total.number_start())
      == (total.printed != marking.totals[index].printed)
  }
}

test "a tube that has two addresses is reported once, by its first mention" {
  (near, far) = ("from map\nplug A 1 4\n", "from outlet-left\nplug A 1 1\n")
  (list, remark) = each((near + far, ""), (far + near, " (listed as 1)"))
  expect report(mark(small_map, list)) == """
    plugged  A 1 4   line 3, column 13{remark}
    total    1 -> 2  line 1, column 25
    total    0 -> 1  line 3, column 63
    Bundle A: 14 tubes, 2 plugged, 0 to inspect

    """
}

test "a summary names any side that the map sets, even the usual one" {
  expect report(mark(small_map + "[{each("", "A ")}numbering: INLET-LEFT]", ""))
    == "Bundle A: 14 tubes, 1 plugged, 0 to inspect, numbered from inlet-left\n"
}
