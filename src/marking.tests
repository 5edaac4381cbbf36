import ./page { Flaw }
import ./samples { map_of, small_list, small_map, small_map_marked }

fn map_after(map: Str, list: Str) -> Text { mark(map, list).map.utf8_lossy() }

test "a list changes both views, the inspection marks and the totals" {
  expect map_after(small_map, small_list) == small_map_marked
}

test "a list that's been carried out changes nothing more" {
  expect map_after(small_map_marked, small_list) == small_map_marked
}

test "the opposite list brings the old map back" {
  opposite = small_list.replace("plug", "restore").replace("restore A 2 1", "plug A 2 1")
  expect map_after(small_map_marked, opposite) == small_map
}

test "CR LF line ends are kept" {
  expect map_after(small_map.replace("\n", "\r\n"), small_list)
    == small_map_marked.replace("\n", "\r\n")
}

// Each is a slip that a person might make in the marked map.
fn slipped_map() -> Text {
  (right, wrong) = each(
    ("[plugged: 5]", "[plugged: 4]"),
    ("| X X ? #", "| X X o #"),
    ("# ? X X |", "# o X X |"),
    ("o # ? X X |", "? # ? X X |"),
  )
  small_map_marked.replace(right, wrong)
}

test "stale totals and inspection marks are mended, even with an empty list" {
  expect map_after(slipped_map(), "") == small_map_marked
}

test "the last check notices a wrong mark or total, or views that disagree" {
  after = mark(small_map, small_list).after
  expect reads_back(small_map_marked, after)
  expect not reads_back(small_map, after)
  expect not reads_back(slipped_map(), after)
  expect not reads_back(small_map_marked.replace("# ? X X |", "# ? X o |"), after)
}

test "a total that outgrows its brackets refuses the run only if it has nothing to grow over" {
  list = small_list + "plug A 1 3\nplug A 1 4\nplug A 2 2\nplug A 2 4\nplug A 2 5\n"
  expect mark(small_map.replace("[plugged: 1] ", "[plugged:1]"), list) fails Flaw {
    message: "line 1, column 25: there's no room for 10: widen this total by hand, since what follows it has to move",
  }

  expect map_after(small_map.replace("[plugged: 1]", "[plugged:1] "), list)
    == map_after(small_map, list)
  expect map_after(small_map, list).contains("[plugged:10]")
}

test "a tube among plugs is flagged at the usual spacing, and any wider spacing is refused" {
  (pitch, blank_lines, is_staggered) = (each(2..=6), each(0..=2), each(false, true))
  rows = [["X", "X", "X"], ["X", "o", "X"], ["X", "X", "X"]]
  filler = each("", "=======")
  var picture = List<Text>()
  for y, row in rows {
    indent = if is_staggered and y == 1 { pitch / 2 } else { 0 }
    picture.push(" ".repeat(indent) + row.join(" ".repeat(pitch - 1)))
    picture.grow_by(blank_lines, filler)
  }

  map = map_of(picture)
  new_map = map_after(map, "") catch Flaw(flaw) {
    expect (pitch > 2 or blank_lines > 0) and flaw.message.contains("bundle A's spacing")
    return
  }

  expect new_map.count("?") == 2  // There's one in each view.
  expect pitch == 2 and blank_lines == 0
}

test "a damaged map is refused, or else marked with nothing shifted" (
  position: u16,
  new_byte: u8?,
) {
  var map = copy small_map.bytes
  index = Int(position) % map.size
  if new_byte is some(byte) { map[index] = byte } else { _ = map.remove(index) }
  marking = mark(map, small_list) catch _ { return }
  expect marking.map.size == map.size
  for offset, byte in map {
    expect marking.map[offset] == byte or "oX? 0123456789".has(byte)
  }
}
