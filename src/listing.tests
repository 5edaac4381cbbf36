import ./page { Flaw }
import ./samples { map_of, small_map, small_map_marked }

test "positions rise from whichever side they count from" {
  expect listing(small_map_marked, :outlet_left) == """
    from outlet-left
    plug A 1 3
    plug A 1 4
    plug A 2 4
    plug A 3 1
    plug A 3 4
    # inspect A 1 2
    # inspect A 2 5
    # inspect A 2 6

    """
}

test "a map with no plugs lists only its side" {
  expect listing(map_of(["o ? ."]), none) == "from map\n"
}

test "a repeated row is refused just when it has a tube to print" {
  (kept, renumbered) = ("01 |", "03 |")
  picture: List<Text> = each(["o o", "", "o X"], ["o o", "", "  o", "  X"])
  expect listing(map_of(picture).replace(renumbered, kept), none) fails Flaw {
    message: "line 4, column 7: this tube has no address of its own: more than one row is numbered 1",
  }

  expect listing(map_of(["o o", "o o", "? o", "", "X"]).replace(renumbered, kept), none)
    == "from map\nplug A 5 1\n"
}

test "a total that has no room is only refused if mark can't widen it" {
  expect listing(small_map + "[tubes:1]", none) == "from map\nplug A 2 1\n"
  expect listing(small_map + "[tubes:1](2019)", none) fails Flaw {
    message: "line 7, column 8: there's no room for 14: widen this total by hand, since what follows it has to move",
  }
}
