// Whole runs that show how an outage's list is read, and which tubes its addresses name.
import server/scenarios { CommandResult, read_file, run_command, write_file }
import /src/main { with_tool }
import /src/samples { outlet_numbered_list, outlet_numbered_map, small_map, ten_tubes }

const two_numberings = """
  UNIT 4  [b Numbering: OUTLET-RIGHT]
    +- Bundle A inlet ----+    +- Bundle A outlet ---+
  1 |o o o o              |  1 |              o o o o|
  2 |o o o o              |  2 |              o o o o|
    +---------------------+    +---------------------+
    +- Bundle B inlet ----+    +- Bundle B outlet ---+
  1 |o o o o o            |  1 |            o o o o o|
  2 |o o o o X            |  2 |            X o o o o|
    +---------------------+    +---------------------+
  [numbering: inlet-right]  [plugged:  1]

  """

const rows_with_holes = """
  UNIT 5
    +- Bundle A inlet ----+    +- Bundle A outlet ---+
  1 |o . o o o . .        |  1 |        . . o o o . o|
  2 |o o . o o o o        |  2 |        o o o o . o o|
    +---------------------+    +---------------------+
  [tubes: 14]  [plugged:  0]

  """

fn expect_rejection(map: Str, list: Str, message: Str) {
  with_tool(() => {
    write_file("map", map)
    expect run_command("mark map -", input: list) == CommandResult {
      exit_code: 1,
      stderr: "tubemap: in the list: {message}\ntubemap: nothing was changed\n",
    }

    expect read_file("map") == map
  })
}

// Lists that are carried out.

test "tabs can be around an entry, in its comment or beside its commas" with scenarios {
  with_tool(() => {
    write_file("map", ten_tubes)
    list = "\t\tplug\tA\t1\t1\t\t# leak\t\tfound\nplug,\tA,\t2,\t3\n"
    expect run_command("mark map -", input: list) == CommandResult {
      stdout: """
        plugged  A 1 1  line 2, column 5
        plugged  A 2 3  line 3, column 10
        Bundle A: 10 tubes, 2 plugged, 0 to inspect
        The map is saved.

        """,
    }
  })
}

test "a list and its report count from the map's side" with scenarios {
  with_tool(() => {
    write_file("map", outlet_numbered_map)
    expect run_command("mark map -", input: outlet_numbered_list) == CommandResult {
      stdout: """
        plugged   A 1 1   line 3, column 13
        plugged   A 2 2   line 4, column 12
        plugged   A 3 1   line 5, column 13
        restored  A 2 5   line 4, column 6
        inspect   A 2 1   line 4, column 14
        total     1 -> 3  line 7, column 10
        total     0 -> 1  line 7, column 25
        Bundle A: 16 tubes, 3 plugged, 1 to inspect, numbered from outlet-left
        The map is saved.

        """,
    }
  })
}

test "a list counts from its own sides, and is reported in the map's numbering" with scenarios {
  list = """
    plug A 1 1
    FROM,Outlet-Left  # the crew at the far end
    plug B 1 2
    plug A 2 3
    plug B 1 3
    plug B 2 1
    from map
    plug B 1 4
    plug B 2 1

    """
  with_tool(() => {
    write_file("map", two_numberings)
    expect run_command("mark map - --dry-run", input: list) == CommandResult {
      stdout: """
        plugged          A 1 1   line 3, column 10
        plugged          B 1 4   line 7, column 10 (listed as 2)
        plugged          A 2 3   line 4, column 6
        plugged          B 1 3   line 7, column 8
        already plugged  B 2 5   line 8, column 12 (listed as 1)
        plugged          B 2 1   line 8, column 4
        inspect          B 1 5   line 7, column 12
        inspect          B 2 4   line 8, column 10
        total            1 -> 6  line 10, column 36
        Bundle A: 8 tubes, 2 plugged, 0 to inspect, numbered from inlet-right
        Bundle B: 10 tubes, 4 plugged, 2 to inspect, numbered from outlet-right
        Dry run: the map wasn't saved.

        """,
    }
  })
}

test "holes take positions from either side, and are in no total" with scenarios {
  with_tool(() => {
    write_file("map", rows_with_holes)
    write_file("list", "plug A 1 4\nfrom outlet-left\nplug A 2 7\nplug A 1 3\n")
    expect run_command("mark map list") == CommandResult {
      stdout: """
        plugged  A 1 4     line 3, column 10
        plugged  A 2 1     line 4, column 4 (listed as 7)
        plugged  A 1 5     line 3, column 12 (listed as 3)
        inspect  A 1 1     line 3, column 4
        inspect  A 1 3     line 3, column 8
        inspect  A 2 2     line 4, column 6
        total    14 -> 10  line 6, column 8
        total    0 -> 3    line 6, column 23
        Bundle A: 10 tubes, 3 plugged, 3 to inspect
        The map is saved.

        """,
    }
  })
}

test "a sound tube beyond a support doesn't count as a neighbor" with scenarios {
  map = """
      +- Bundle A inlet --+   +- Bundle A outlet -+
    1 | o o o#o           | 1 |           o#o o o |
    2 |o o o o o          | 2 |          o o o o o|
    3 | o o o o           | 3 |           o o o o |
      +-------------------+   +-------------------+

    """
  with_tool(() => {
    write_file("map", map)
    list = "plug A 1 1\nplug A 1 2\nplug A 2 1\nplug A 2 3\n"
    expect run_command("mark map -", input: list) == CommandResult {
      stdout: """
        plugged  A 1 1  line 2, column 5
        plugged  A 1 2  line 2, column 7
        plugged  A 2 1  line 3, column 4
        plugged  A 2 3  line 3, column 8
        inspect  A 1 3  line 2, column 9
        inspect  A 2 2  line 3, column 6
        Bundle A: 13 tubes, 4 plugged, 2 to inspect
        The map is saved.

        """,
    }
  })
}

test "restoring a tube clears the marks that its plug caused, and no others" with scenarios {
  map = """
      +- Bundle A inlet --+   +- Bundle A outlet -+
    1 |? X o X ?          | 1 |          ? X o X ?|
      +-------------------+   +-------------------+

    """
  with_tool(() => {
    write_file("map", map)
    list = "restored A 1 4\nrestore a 1 3\n"
    expect run_command("mark map -", input: list) == CommandResult {
      stdout: """
        restored              A 1 4  line 2, column 10
        already sound         A 1 3  line 2, column 8
        still to inspect      A 1 1  line 2, column 4
        no longer to inspect  A 1 5  line 2, column 12
        Bundle A: 5 tubes, 1 plugged, 1 to inspect
        The map is saved.

        """,
    }
  })
}

// Lists that are refused.

test "one bad address refuses the whole list" with scenarios {
  with_tool(() => {
    expect run_command("mark map -", input: "plug A 1 5\nplug A 1 1\nplug B 1 1\n")
      == CommandResult {
        exit_code: 1,
        stderr: """
          tubemap: in the list: line 1: A 1 5: the row's positions are 1 to 4
          tubemap: in the list: line 3: B 1 1: the map has no bundle B
          tubemap: nothing was changed

          """,
      }

    expect read_file("map") == small_map
  })
}

test "an empty cell between tabs refuses the whole list" with scenarios {
  with_tool(() => {
    write_file("map", ten_tubes)
    expect run_command("mark map -", input: "plug\tA\t1\t1\nplug\tA\t\t2\t3\n") == CommandResult {
      exit_code: 1,
      stderr: """
        tubemap: in the list: line 2: a field is empty: fill it in or take it out, and use spaces to line up a list
        tubemap: nothing was changed

        """,
    }

    expect read_file("map") == ten_tubes
  })
}

test "an address in a row whose number is repeated is refused" with scenarios {
  map = """
      +- Bundle A inlet --+   +- Bundle A outlet -+
    1 |o o o              | 1 |              o o o|
    2 | o o o             | 2 |             o o o |
    1 |o o o              | 1 |              o o o|
      +-------------------+   +-------------------+

    """
  expect_rejection(
    map,
    "plug A 2 1\nplug A 1 1\n",
    "line 2: A 1 1: more than one row is numbered 1",
  )
}

test "an address that names a hole is refused" with scenarios {
  expect_rejection(
    rows_with_holes,
    "plug A 1 1\nfrom inlet-right\nplug A 2 5\n",
    "line 3: A 2 5: that's a hole with no tube",
  )
}

test "a tube can't be plugged from one side and restored from the other" with scenarios {
  map = """
    UNIT 6
      +- Bundle A inlet ----+    +- Bundle A outlet ---+
    1 |o o o o o            |  1 |            o o o o o|
    2 |o o o o o            |  2 |            o o o o o|
      +---------------------+    +---------------------+
    [plugged:  0]

    """
  expect_rejection(
    map,
    "plug A 2 2\nfrom outlet-left\nrestore A 2 4\n",
    "line 3: A 2 4: line 1 has it plugged",
  )
}
