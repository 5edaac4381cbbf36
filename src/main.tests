// These tests run the real main on a simulated machine.
import server/scenarios {
  CommandResult, check_all_or_nothing, check_concurrent, read_file, read_file_bytes, run_command,
  start_command, write_file,
}
import ./samples { small_list, small_map, small_map_marked }

fn with_tool(scene: fn()) {
  files = [("map", small_map), ("list", small_list), ("other", "plug A 2 6\nrestore A 1 1\n")]
  scenarios.run(
    main,
    autostart: false,
    files: files.map(((name, text)) => (name, text.bytes)),
    scene,
  )
}

test "mark saves the map, from a file or from standard input" with scenarios {
  with_tool(() => {
    result = run_command("mark map {each("list", "-")}", input: small_list)
    expect result.exit_code == 0 and result.stderr == ""
    expect result.stdout.ends_with("14 tubes, 5 plugged, 3 to inspect\nThe map is saved.\n")
    expect read_file("map") == small_map_marked
    expect run_command("mark map list").stdout.ends_with("\nThe map is up to date.\n")
  })
}

test "a dry run gives the same report, and saves nothing" with scenarios {
  with_tool(() => {
    dry_run = run_command("mark map list --dry-run")
    expect read_file("map") == small_map
    stdout = run_command("mark map list").stdout
      .replace("The map is saved.", "Dry run: the map wasn't saved.")
    expect dry_run == CommandResult { stdout }
  })
}

test "check finds a stale total, which mark then refreshes" with scenarios {
  with_tool(() => {
    counts = "Bundle A: 14 tubes, 1 plugged, 0 to inspect\n"
    expect run_command("check map") == CommandResult { stdout: counts + "The map is up to date.\n" }

    stale = small_map.replace("[plugged: 1]", "[plugged: 7]")
    write_file("map", stale)
    expect run_command("check map") == CommandResult {
      exit_code: 1,
      stdout: "total  7 -> 1  line 1, column 25\n{counts}The map is out of date. `tubemap mark` will refresh it.\n",
    }

    expect read_file("map") == stale

    expect run_command("mark map").exit_code == 0
    expect read_file("map") == small_map
  })
}

test "one bad address refuses the whole list" with scenarios {
  with_tool(() => {
    expect run_command("mark map -", input: "plug A 1 5\nplug A 1 1\nplug B 1 1\n")
      == CommandResult {
        exit_code: 1,
        stderr: """
          tubemap: in the list: line 1: A 1 5: the row's positions are 1 to 4
          tubemap: in the list: line 3: B 1 1: the map has no bundle B
          tubemap: nothing was changed

          """,
      }

    expect read_file("map") == small_map
  })
}

test "files that are given in the wrong order are both left alone" with scenarios {
  with_tool(() => {
    expect run_command("mark list map") == CommandResult {
      exit_code: 1,
      stderr: """
        tubemap: in the map: no frame has a title such as +- Bundle A inlet -+
        tubemap: nothing was changed

        """,
    }

    expect read_file("map") == small_map and read_file("list") == small_list
  })
}

test "a missing file or a wrong command line exits with 2" with scenarios {
  with_tool(() => {
    expect run_command(each("mark x list", "mark map x", "mark x -n", "check x", "list x"))
      == CommandResult { exit_code: 2, stderr: "tubemap: \"x\": no such file or folder\n" }
    expect read_file("x") is none
    expect run_command("mark").exit_code == 2
  })
}

test "a report that can't be printed exits with 3, and the map is still saved" with scenarios {
  with_tool(() => {
    process = start_command("mark map list")
    process.close_output()
    expect process.wait_for_exit(1m) == 3
    expect read_file("map") == small_map_marked
  })
}

test "two runs at once act as if one ran after the other" with scenarios {
  with_tool(
    () => check_concurrent("mark map list", each("mark map other", "check map", "list map"))
  )
}

test "whatever fails, the map is the old one or the new one" with scenarios {
  with_tool(() => check_all_or_nothing("mark map list"))
}

const two_rows = """
    +- Bundle A inlet --+   +- Bundle A outlet -+
  1 | o o o o           | 1 |           o o o o |
  2 |  o o o o          | 2 |          o o o o  |
    +-------------------+   +-------------------+

  """

test "an empty cell between tabs refuses the whole list" with scenarios {
  with_tool(() => {
    write_file("map", two_rows)
    expect run_command("mark map -", input: "plug\tA\t1\t1\nplug\tA\t\t2\t3\n") == CommandResult {
      exit_code: 1,
      stderr: """
        tubemap: in the list: line 2: a field is empty: fill it in or take it out, and use spaces to line up a list
        tubemap: nothing was changed

        """,
    }

    expect read_file("map") == two_rows
  })
}

test "tabs can be around an entry, in its comment or beside its commas" with scenarios {
  with_tool(() => {
    write_file("map", two_rows)
    list = "\t\tplug\tA\t1\t1\t\t# leak\t\tfound\nplug,\tA,\t2,\t3\n"
    expect run_command("mark map -", input: list) == CommandResult {
      stdout: """
        plugged  A 1 1  line 2, column 5
        plugged  A 2 3  line 3, column 10
        Bundle A: 8 tubes, 2 plugged, 0 to inspect
        The map is saved.

        """,
    }
  })
}

// However the tool is run, it refuses the map with this message and leaves it as it was.
fn expect_refusal(map: Str, message: Str) {
  with_tool(() => {
    write_file("map", map)
    command = each("check map", "mark map", "mark map -", "mark map --dry-run", "list map")
    expect run_command(command, input: "plug A 1 1\n") == CommandResult {
      exit_code: 1,
      stderr: "tubemap: in the map: {message}\ntubemap: nothing was changed\n",
    }

    expect read_file("map") == map
  })
}

test "a bundle whose tubes are four columns apart is refused, though another is right"
    with scenarios {
  wide = """
      +- Bundle B inlet --+   +- Bundle B outlet -+
    1 |   X   X           | 1 |           X   X   |
    2 | X   o   X         | 2 |         X   o   X |
    3 |   X   X           | 3 |           X   X   |
      +-------------------+   +-------------------+

    """
  expect_refusal(
    two_rows + wide,
    "line 5, column 3: bundle B's spacing is too wide: draw a row's tubes two columns apart",
  )
}

test "a bundle that has a blank line after each row is refused" with scenarios {
  map = """
      +- Bundle A inlet --+   +- Bundle A outlet -+
    1 |  X X              | 1 |              X X  |
      |                   |   |                   |
    2 | X o o             | 2 |             o o X |
      |                   |   |                   |
    3 |  X X              | 3 |              X X  |
      +-------------------+   +-------------------+

    """
  expect_refusal(
    map,
    "line 1, column 3: bundle A's spacing is too wide: draw its rows on adjoining lines",
  )
}

const one_plug = """
    +- Bundle A inlet --+   +- Bundle A outlet -+
  1 | o o X o o         | 1 |         o o X o o |
    +-------------------+   +-------------------+

  """

test "a bundle that's framed in box-drawing characters is refused" with scenarios {
  boxed = """
      ┌─ Bundle B inlet ──┐   ┌─ Bundle B outlet ─┐
    1 │ X o o o X         │ 1 │         X o o o X │
      └───────────────────┘   └───────────────────┘
    [plugged: 3]

    """
  expect_refusal(
    one_plug + boxed,
    "line 4, column 4: a frame is drawn with +, - and |, not with box-drawing characters",
  )
}

test "a total that has lost its colon is refused" with scenarios {
  expect_refusal(
    one_plug + "[A plugged 9]\n",
    "line 4, column 1: this total has no colon: add one before its number, or put a note in ( )",
  )
}

test "a total that has lost its closing bracket is refused" with scenarios {
  expect_refusal(
    one_plug + "[A plugged: 9{each("", "  [A tubes: 5]")}\n",
    "line 4, column 1: this total has no ]: add one after its number, or put a note in ( )",
  )
}

test "gaps, other boxes and other brackets aren't refused" with scenarios {
  with_tool(() => {
    write_file(
      "map",
      """
          +- Bundle A inlet --+   +- Bundle A outlet -+
        1 | o o X o o         | 1 |         o o X o o |
        2 |  o     o     o    | 2 |    o     o     o  |
          |                   |   |                   |
        3 | o   o   o         | 3 |         o   o   o |
          +-------------------+   +-------------------+
        │ Bundle A inlet valve │  [A plugged: 1]
        [tubes 3-5 leak] [plugged in 2019] [Note: A plugged: 9]

        """,
    )
    expect run_command("check map") == CommandResult {
      stdout: "Bundle A: 11 tubes, 1 plugged, 0 to inspect\nThe map is up to date.\n",
    }
  })
}

const unit_3 = """
  UNIT 3  [numbering: outlet-left]
    +- Bundle A inlet ----+    +- Bundle A outlet ---+
  1 | o o o o o           |  1 |           o o o o o |
  2 |o X o o o o          |  2 |          o o o o X o|
  3 | o o o o o           |  3 |           o o o o o |
    +---------------------+    +---------------------+
  [plugged:  1]  [inspect:  0]

  """

const unit_3_list = "plug A 1 1\nplug A 2 2\nplug A 3 1\nrestore A 2 5\n"

test "a list and its report count from the map's side" with scenarios {
  with_tool(() => {
    write_file("map", unit_3)
    expect run_command("mark map -", input: unit_3_list) == CommandResult {
      stdout: """
        plugged   A 1 1   line 3, column 13
        plugged   A 2 2   line 4, column 12
        plugged   A 3 1   line 5, column 13
        restored  A 2 5   line 4, column 6
        inspect   A 2 1   line 4, column 14
        total     1 -> 3  line 7, column 10
        total     0 -> 1  line 7, column 25
        Bundle A: 16 tubes, 3 plugged, 1 to inspect, numbered from outlet-left
        The map is saved.

        """,
    }
  })
}

test "a numbering that has lost its colon is refused" with scenarios {
  expect_refusal(
    "UNIT 6  [A numbering outlet-left]\n" + two_rows,
    "line 1, column 9: expected [numbering: SIDE] or [BUNDLE numbering: SIDE]: put a note in ( )",
  )
}

test "a numbering whose side is a number isn't taken for a total" with scenarios {
  expect_refusal(
    "[numbering: 1]\n" + two_rows,
    "line 1, column 1: a numbering's side is inlet-left, inlet-right, outlet-left or outlet-right",
  )
}

const unit_4 = """
  UNIT 4  [b Numbering: OUTLET-RIGHT]
    +- Bundle A inlet ----+    +- Bundle A outlet ---+
  1 |o o o o              |  1 |              o o o o|
  2 |o o o o              |  2 |              o o o o|
    +---------------------+    +---------------------+
    +- Bundle B inlet ----+    +- Bundle B outlet ---+
  1 |o o o o o            |  1 |            o o o o o|
  2 |o o o o X            |  2 |            X o o o o|
    +---------------------+    +---------------------+
  [numbering: inlet-right]  [plugged:  1]

  """

test "a list counts from its own sides, and is reported in the map's numbering" with scenarios {
  list = """
    plug A 1 1
    FROM,Outlet-Left  # the crew at the far end
    plug B 1 2
    plug A 2 3
    plug B 1 3
    plug B 2 1
    from map
    plug B 1 4
    plug B 2 1

    """
  with_tool(() => {
    write_file("map", unit_4)
    expect run_command("mark map - --dry-run", input: list) == CommandResult {
      stdout: """
        plugged          A 1 1   line 3, column 10
        plugged          B 1 4   line 7, column 10 (listed as 2)
        plugged          A 2 3   line 4, column 6
        plugged          B 1 3   line 7, column 8
        already plugged  B 2 5   line 8, column 12 (listed as 1)
        plugged          B 2 1   line 8, column 4
        inspect          B 1 5   line 7, column 12
        inspect          B 2 4   line 8, column 10
        total            1 -> 6  line 10, column 36
        Bundle A: 8 tubes, 2 plugged, 0 to inspect, numbered from inlet-right
        Bundle B: 10 tubes, 4 plugged, 2 to inspect, numbered from outlet-right
        Dry run: the map wasn't saved.

        """,
    }
  })
}

const unit_5 = """
  UNIT 5
    +- Bundle A inlet ----+    +- Bundle A outlet ---+
  1 |o . o o o . .        |  1 |        . . o o o . o|
  2 |o o . o o o o        |  2 |        o o o o . o o|
    +---------------------+    +---------------------+
  [tubes: 14]  [plugged:  0]

  """

test "holes take positions from either side, and are in no total" with scenarios {
  with_tool(() => {
    write_file("map", unit_5)
    write_file("list", "plug A 1 4\nfrom outlet-left\nplug A 2 7\nplug A 1 3\n")
    expect run_command("mark map list") == CommandResult {
      stdout: """
        plugged  A 1 4     line 3, column 10
        plugged  A 2 1     line 4, column 4 (listed as 7)
        plugged  A 1 5     line 3, column 12 (listed as 3)
        inspect  A 1 1     line 3, column 4
        inspect  A 1 3     line 3, column 8
        inspect  A 2 2     line 4, column 6
        total    14 -> 10  line 6, column 8
        total    0 -> 3    line 6, column 23
        Bundle A: 10 tubes, 3 plugged, 3 to inspect
        The map is saved.

        """,
    }
  })
}

fn expect_rejection(map: Str, list: Str, message: Str) {
  with_tool(() => {
    write_file("map", map)
    expect run_command("mark map -", input: list) == CommandResult {
      exit_code: 1,
      stderr: "tubemap: in the list: {message}\ntubemap: nothing was changed\n",
    }

    expect read_file("map") == map
  })
}

test "an address that names a hole is refused" with scenarios {
  expect_rejection(
    unit_5,
    "plug A 1 1\nfrom inlet-right\nplug A 2 5\n",
    "line 3: A 2 5: that's a hole with no tube",
  )
}

test "a tube can't be plugged from one side and restored from the other" with scenarios {
  map = """
    UNIT 6
      +- Bundle A inlet ----+    +- Bundle A outlet ---+
    1 |o o o o o            |  1 |            o o o o o|
    2 |o o o o o            |  2 |            o o o o o|
      +---------------------+    +---------------------+
    [plugged:  0]

    """
  expect_rejection(
    map,
    "plug A 2 2\nfrom outlet-left\nrestore A 2 4\n",
    "line 3: A 2 4: line 1 has it plugged",
  )
}

test "list gives the plugs from the side that's asked for" with scenarios {
  with_tool(() => {
    write_file("map", unit_3)
    expect run_command("mark map -", input: unit_3_list).exit_code == 0
    expect run_command("list map --from {each("inlet-left", "Inlet-LEFT")}") == CommandResult {
      stdout: "from inlet-left\nplug A 1 5\nplug A 2 5\nplug A 3 5\n# inspect A 2 6\n",
    }
  })
}

test "list follows each bundle's numbering, and leaves a stale map as it is" with scenarios {
  map = """
    UNIT 7  [B numbering: outlet-left]
      +- Bundle B inlet ----+    +- Bundle B outlet ---+
    9 |X o o X .            |  9 |            . X o o X|
    8 |o X o o ?            |  8 |            ? o o X o|
      +---------------------+    +---------------------+
      +- Bundle A inlet ----+    +- Bundle A outlet ---+
    1 |X . o o              |  1 |              o o . X|
    2 |o o o X              |  2 |              X o o o|
      +---------------------+    +---------------------+
    [plugged:  0]

    """
  with_tool(() => {
    write_file("map", map)
    expect run_command("list map") == CommandResult {
      stdout: """
        from map
        plug B 9 2
        plug B 9 5
        plug B 8 4
        plug A 1 1
        plug A 2 4
        # inspect B 9 4
        # inspect B 8 5

        """,
    }

    expect read_file("map") == map
  })
}

test "an unknown side is a wrong command line" with scenarios {
  with_tool(() => {
    result = run_command("list map --from {each("left", "map", "inlet_left", "")}")
    expect result.exit_code == 2 and result.stdout == ""
  })
}

test "a list that can't be printed exits with 3" with scenarios {
  with_tool(() => {
    process = start_command("list map")
    process.close_output()
    expect process.wait_for_exit(1m) == 3
  })
}

const nine_plugs = """
  UNIT 5
    +- Bundle A inlet ----+    +- Bundle A outlet ---+
  1 |X X X X X o o o      |  1 |      o o o X X X X X|
  2 |X X X X o o o o      |  2 |      o o o o X X X X|
    +---------------------+    +---------------------+
  [plugged:9]

  """

test "a total is widened when it gains a digit, and stays wide when it loses it" with scenarios {
  with_tool(() => {
    write_file("map", nine_plugs)
    expect run_command("mark map -", input: "plug A 2 5\n") == CommandResult {
      stdout: """
        plugged  A 2 5    line 4, column 12
        total    9 -> 10  line 6, column 10 (widened)
        Bundle A: 16 tubes, 10 plugged, 0 to inspect
        The map is saved.

        """,
    }

    expect read_file("map")?.ends_with("+\n[plugged:10]\n") == true
    expect run_command("check map") == CommandResult {
      stdout: "Bundle A: 16 tubes, 10 plugged, 0 to inspect\nThe map is up to date.\n",
    }

    expect run_command("mark map -", input: "restore A 2 5\n") == CommandResult {
      stdout: """
        restored  A 2 5    line 4, column 12
        inspect   A 2 5    line 4, column 12
        total     10 -> 9  line 6, column 10
        Bundle A: 16 tubes, 9 plugged, 1 to inspect
        The map is saved.

        """,
    }

    expect read_file("map")?.ends_with("+\n[plugged: 9]\n") == true
    expect run_command("mark map - --dry-run", input: "plug A 2 5\n") == CommandResult {
      stdout: """
        plugged  A 2 5    line 4, column 12
        total    9 -> 10  line 6, column 10
        Bundle A: 16 tubes, 10 plugged, 0 to inspect
        Dry run: the map wasn't saved.

        """,
    }
  })
}

test "check reports each total to be widened, and list isn't held up by them" with scenarios {
  map = """
    UNIT 5
      +- Bundle A inlet ----+    +- Bundle A outlet ---+
    1 |o o o o o o o o o o  |  1 |  o o o o o o o o o o|  [row tubes:9]
    2 |o o X o o o o o o    |  2 |    o o o o o o X o o|  [row tubes:9]
      +---------------------+    +---------------------+
    [A tubes:]
    [plugged:1]
    [inspect:]

    """
  with_tool(() => {
    write_file("map", map)
    expect run_command("check map") == CommandResult {
      exit_code: 1,
      stdout: """
        total  9 -> 10      line 3, column 66 (widened)
        total  blank -> 19  line 6, column 10 (widened)
        total  blank -> 0   line 8, column 10 (widened)
        Bundle A: 19 tubes, 1 plugged, 0 to inspect
        The map is out of date. `tubemap mark` will refresh it.

        """,
    }

    expect run_command("list map --from outlet-left")
      == CommandResult { stdout: "from outlet-left\nplug A 2 7\n" }
    expect read_file("map") == map
  })
}

test "only a total that doesn't fit is widened, even on a last line with no end" with scenarios {
  map = nine_plugs
    .replace("UNIT 5", "UNIT 6  [sound:7]")
    .replace("[plugged:9]\n", "[plugged: 9]\n[A plugged:9]")
    .replace("\n", "\r\n")
  with_tool(() => {
    write_file("map", map)
    expect run_command("mark map -", input: "plug A 2 5\n") == CommandResult {
      stdout: """
        plugged  A 2 5    line 4, column 12
        total    7 -> 6   line 1, column 16
        total    9 -> 10  line 6, column 10
        total    9 -> 10  line 7, column 12 (widened)
        Bundle A: 16 tubes, 10 plugged, 0 to inspect
        The map is saved.

        """,
    }

    expect read_file("map")?.ends_with("+\r\n[plugged:10]\r\n[A plugged:10]") == true
  })
}

test "a total that would push a note out of its column is refused" with scenarios {
  expect_refusal(
    one_plug + "[plugged:]\n[tubes:](as built)\n",
    "line 5, column 8: there's no room for 5: widen this total by hand, since what follows it has to move",
  )
}

test "a dry run reports a total that a restored tube would widen" with scenarios {
  map = """
    UNIT 5
      +- Bundle A inlet ----+    +- Bundle A outlet ---+
    1 |X X X X X X o o o o  |  1 |  o o o o X X X X X X|
    2 |X X X X X X o o o o  |  2 |  o o o o X X X X X X|
      +---------------------+    +---------------------+
    [sound:8]

    """
  with_tool(() => {
    write_file("map", map)
    list = "restore A 1 6\nrestore A 2 6\n"
    expect run_command("mark map - --dry-run", input: list) == CommandResult {
      stdout: """
        restored  A 1 6    line 3, column 14
        restored  A 2 6    line 4, column 14
        total     8 -> 10  line 6, column 8 (widened)
        Bundle A: 20 tubes, 10 plugged, 0 to inspect
        Dry run: the map wasn't saved.

        """,
    }

    expect read_file("map") == map
  })
}

const ten_tubes = """
    +- Bundle A inlet --+   +- Bundle A outlet -+
  1 | o o o o o         | 1 |         o o o o o |
  2 |  o o o o o        | 2 |        o o o o o  |
    +-------------------+   +-------------------+

  """

test "a misworded numbering is refused" with scenarios {
  (heading, column) = each(
    ("UNIT 2  [Bundle A numbering: outlet-left]", 30),
    ("UNIT 2  [numbring: outlet-left]", 20),
    ("UNIT 2 (north)  Numbered from OUTLET-LEFT  (drawing 4)", 31),
  )
  expect_refusal(
    "{heading}\n{ten_tubes}",
    "line 1, column {column}: a side in a note sets no numbering: write [numbering: outlet-left], "
      + "or for one bundle [A numbering: outlet-left], or put the side in ( )",
  )
}

test "two numbers beside a row in both views are refused" with scenarios {
  map = """
          +- Bundle A inlet --+       +- Bundle A outlet -+
    1   3 |   o o o           | 1   3 |           o o o   |
    2   4 |  o o o o          | 2   4 |          o o o o  |
    3   5 | o o o o o         | 3   5 |         o o o o o |
          +-------------------+       +-------------------+

    """
  expect_refusal(
    map,
    "line 2, column 1: this row has two numbers beside it in both views: "
      + "write its own next to the frame, and take the other out or put it in ( )",
  )
}

test "a second number is fine beside one view, in a note or if it's the row's own" with scenarios {
  map = """
          +- Bundle A inlet --+       +- Bundle A outlet -+
    (3) 1 |   o o o           | (3) 1 |           o o o   |
        2 |  o o o o          | 4   2 |          o o o o  |
    3   3 | o o o o o         | 3   3 |         o o o o o |
    N2  4 |  o o o o          | N2  4 |          o o o o  |
          +-------------------+       +-------------------+

    """
  with_tool(() => {
    write_file("map", map)
    expect run_command("mark map -", input: "plug A 3 1\nplug A 1 2\n") == CommandResult {
      stdout: """
        plugged  A 3 1  line 4, column 9
        plugged  A 1 2  line 2, column 13
        Bundle A: 16 tubes, 2 plugged, 0 to inspect
        The map is saved.

        """,
    }
  })
}

test "a total or a setting in ( ) is refused" with scenarios {
  (record, start) = each(
    ("(2019: [plugged: 3])", "column 8: this total"),
    ("(2019 (spring): [plugged: 3])", "column 17: this total"),
    ("(before 2019: [numbering: outlet-left])", "column 15: this numbering"),
  )
  expect_refusal(
    "{ten_tubes}{record}\n",
    "line 5, {start} is in ( ), so it may be a note: take out either the ( ) or the [ ]",
  )
}

test "a total between two notes is refreshed, and a side or a [ ] can be in ( )" with scenarios {
  heading = "[numbering: outlet-left]  (erosion (2019) at the inlet-left corner)\n"
  with_tool(() => {
    write_file("map", "{heading}{ten_tubes}(2019) [plugged: 3] (spring)  (see [drawing 4])\n")
    expect run_command("mark map -", input: "plug A 1 1\n") == CommandResult {
      stdout: """
        plugged  A 1 1   line 3, column 13
        total    3 -> 1  line 6, column 17
        Bundle A: 10 tubes, 1 plugged, 0 to inspect, numbered from outlet-left
        The map is saved.

        """,
    }

    expect read_file("map")?.ends_with("(2019) [plugged: 1] (spring)  (see [drawing 4])\n") == true
  })
}

const no_list = "No list was given, so no tube was plugged or restored.\n"

test "mark says that it had no list when one is piped in without the -" with scenarios {
  with_tool(() => {
    write_file("map", ten_tubes + "[plugged: 0]\n")
    expect run_command("mark map", input: "plug A 1 1\n") == CommandResult {
      stdout: "Bundle A: 10 tubes, 0 plugged, 0 to inspect\n{no_list}The map is up to date.\n",
    }
  })
}

test "a run says that it had no list just when mark is given none" with scenarios {
  stale = small_map.replace("[plugged: 1]", "[plugged: 7]")
  (map, flag) = (each(small_map, stale), each("", " --dry-run"))
  with_tool(() => {
    write_file("map", map)
    write_file("empty", "")
    with_empty_list = run_command("mark map {each("empty", "-")}{flag}")
    new_map = read_file("map")
    expect not with_empty_list.stdout.contains(no_list)

    write_file("map", map)
    expect not run_command("check map", input: small_list).stdout.contains(no_list)

    var lines = with_empty_list.stdout.lines().map(line => "{line}\n")
    lines.insert(lines.size - 1, no_list)
    expect run_command("mark map{flag}", input: small_list)
      == CommandResult { stdout: lines.join("") }
    expect read_file("map") == new_map

    expect run_command("mark map -{flag}", input: small_list).stdout.starts_with("plugged ")
  })
}

test "mark with no list doesn't wait for standard input" with scenarios {
  with_tool(() => { expect start_command("mark map").wait_for_exit(1m) == 0 })
}

fn in_cp437(text: Str) -> List<u8> {
  codes: [(Str, u8); 6] = [
    ("┌", 0xda),
    ("─", 0xc4),
    ("┐", 0xbf),
    ("│", 0xb3),
    ("└", 0xc0),
    ("┘", 0xd9),
  ]
  var bytes = copy text.bytes
  for (character, code) in codes { bytes = bytes.replace(character, [code]) }
  bytes
}

test "a box left of a frame is a note, in UTF-8 or in an old code page" with scenarios {
  map = """
    ┌──┐   +- Bundle A inlet --+    +- Bundle A outlet -+
    │N2│ 1 | o o o             |  1 |             o o o |
    └──┘   +-------------------+    +-------------------+

    """
  with_tool(() => {
    write_file("map", each(copy map.bytes, in_cp437(map)))
    expect run_command("check map") == CommandResult {
      stdout: "Bundle A: 3 tubes, 0 plugged, 0 to inspect\nThe map is up to date.\n",
    }
  })
}

test "widening keeps a note in its column in an old code page" with scenarios {
  with_tool(() => {
    write_file("map", in_cp437(ten_tubes + "┌─┐ [A tubes:]\tchecked\n"))
    expect run_command("mark map -") == CommandResult {
      stdout: """
        total  blank -> 10  line 5, column 14 (widened)
        Bundle A: 10 tubes, 0 plugged, 0 to inspect
        The map is saved.

        """,
    }

    expect read_file_bytes("map") == in_cp437(ten_tubes + "┌─┐ [A tubes:10]checked\n")
  })
}
