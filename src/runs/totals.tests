// Whole runs that refresh and widen totals.
import server/scenarios { CommandResult, read_file, read_file_bytes, run_command, write_file }
import /src/main { with_tool }
import /src/samples { in_cp437, ten_tubes }

const nine_plugs = """
  UNIT 5
    +- Bundle A inlet ----+    +- Bundle A outlet ---+
  1 |X X X X X o o o      |  1 |      o o o X X X X X|
  2 |X X X X o o o o      |  2 |      o o o o X X X X|
    +---------------------+    +---------------------+
  [plugged:9]

  """

test "a row's total between two bundles is the left one's, though it's nearer the right"
    with scenarios {
  map = """
      +- Bundle A inlet --+                         +- Bundle B inlet --+
    1 |o o o o o          |      [row plugged: 0] 1 |o o o o o o        |
      +-------------------+                         +-------------------+
      +- Bundle A outlet -+                         +- Bundle B outlet -+
    1 |          o o o o o|                       1 |        o o o o o o|
      +-------------------+                         +-------------------+

    """
  with_tool(() => {
    write_file("map", map)
    list = "plug A 1 3\nplug B 1 3\nplug B 1 4\n"
    expect run_command("mark map -", input: list) == CommandResult {
      stdout: """
        plugged  A 1 3   line 2, column 8
        plugged  B 1 3   line 2, column 54
        plugged  B 1 4   line 2, column 56
        total    0 -> 1  line 2, column 43
        Bundle A: 5 tubes, 1 plugged, 0 to inspect
        Bundle B: 6 tubes, 2 plugged, 0 to inspect
        The map is saved.

        """,
    }
  })
}

test "a total is widened when it gains a digit, and stays wide when it loses it" with scenarios {
  with_tool(() => {
    write_file("map", nine_plugs)
    expect run_command("mark map -", input: "plug A 2 5\n") == CommandResult {
      stdout: """
        plugged  A 2 5    line 4, column 12
        total    9 -> 10  line 6, column 10 (widened)
        Bundle A: 16 tubes, 10 plugged, 0 to inspect
        The map is saved.

        """,
    }

    expect read_file("map")?.ends_with("+\n[plugged:10]\n") == true
    expect run_command("check map") == CommandResult {
      stdout: "Bundle A: 16 tubes, 10 plugged, 0 to inspect\nThe map is up to date.\n",
    }

    expect run_command("mark map -", input: "restore A 2 5\n") == CommandResult {
      stdout: """
        restored  A 2 5    line 4, column 12
        inspect   A 2 5    line 4, column 12
        total     10 -> 9  line 6, column 10
        Bundle A: 16 tubes, 9 plugged, 1 to inspect
        The map is saved.

        """,
    }

    expect read_file("map")?.ends_with("+\n[plugged: 9]\n") == true
    expect run_command("mark map - --dry-run", input: "plug A 2 5\n") == CommandResult {
      stdout: """
        plugged  A 2 5    line 4, column 12
        total    9 -> 10  line 6, column 10
        Bundle A: 16 tubes, 10 plugged, 0 to inspect
        Dry run: the map wasn't saved.

        """,
    }
  })
}

test "only a total that doesn't fit is widened, even on a last line with no end" with scenarios {
  map = nine_plugs
    .replace("UNIT 5", "UNIT 6  [sound:7]")
    .replace("[plugged:9]\n", "[plugged: 9]\n[A plugged:9]")
    .replace("\n", "\r\n")
  with_tool(() => {
    write_file("map", map)
    expect run_command("mark map -", input: "plug A 2 5\n") == CommandResult {
      stdout: """
        plugged  A 2 5    line 4, column 12
        total    7 -> 6   line 1, column 16
        total    9 -> 10  line 6, column 10
        total    9 -> 10  line 7, column 12 (widened)
        Bundle A: 16 tubes, 10 plugged, 0 to inspect
        The map is saved.

        """,
    }

    expect read_file("map")?.ends_with("+\r\n[plugged:10]\r\n[A plugged:10]") == true
  })
}

test "widening keeps a note in its column in an old code page" with scenarios {
  with_tool(() => {
    write_file("map", in_cp437(ten_tubes + "┌─┐ [A tubes:]\tchecked\n"))
    expect run_command("mark map -") == CommandResult {
      stdout: """
        total  blank -> 10  line 5, column 14 (widened)
        Bundle A: 10 tubes, 0 plugged, 0 to inspect
        The map is saved.

        """,
    }

    expect read_file_bytes("map") == in_cp437(ten_tubes + "┌─┐ [A tubes:10]checked\n")
  })
}

test "check reports each total to be widened, and list isn't held up by them" with scenarios {
  map = """
    UNIT 5
      +- Bundle A inlet ----+    +- Bundle A outlet ---+
    1 |o o o o o o o o o o  |  1 |  o o o o o o o o o o|  [row tubes:9]
    2 |o o X o o o o o o    |  2 |    o o o o o o X o o|  [row tubes:9]
      +---------------------+    +---------------------+
    [A tubes:]
    [plugged:1]
    [inspect:]

    """
  with_tool(() => {
    write_file("map", map)
    expect run_command("check map") == CommandResult {
      exit_code: 1,
      stdout: """
        total  9 -> 10      line 3, column 66 (widened)
        total  blank -> 19  line 6, column 10 (widened)
        total  blank -> 0   line 8, column 10 (widened)
        Bundle A: 19 tubes, 1 plugged, 0 to inspect
        The map is out of date. `tubemap mark` will refresh it.

        """,
    }

    expect run_command("list map --from outlet-left")
      == CommandResult { stdout: "from outlet-left\nplug A 2 7\n" }
    expect read_file("map") == map
  })
}

test "a dry run reports a total that a restored tube would widen" with scenarios {
  map = """
    UNIT 5
      +- Bundle A inlet ----+    +- Bundle A outlet ---+
    1 |X X X X X X o o o o  |  1 |  o o o o X X X X X X|
    2 |X X X X X X o o o o  |  2 |  o o o o X X X X X X|
      +---------------------+    +---------------------+
    [sound:8]

    """
  with_tool(() => {
    write_file("map", map)
    list = "restore A 1 6\nrestore A 2 6\n"
    expect run_command("mark map - --dry-run", input: list) == CommandResult {
      stdout: """
        restored  A 1 6    line 3, column 14
        restored  A 2 6    line 4, column 14
        total     8 -> 10  line 6, column 8 (widened)
        Bundle A: 20 tubes, 10 plugged, 0 to inspect
        Dry run: the map wasn't saved.

        """,
    }

    expect read_file("map") == map
  })
}
