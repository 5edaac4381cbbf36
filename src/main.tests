// These tests run the real main on a simulated machine. They're about the commands, the files and
// the exit codes. Those in runs/ do the same for what a map or a list can hold.
import server/scenarios {
  CommandResult, check_all_or_nothing, check_concurrent, read_file, run_command, start_command,
  write_file,
}
import ./samples {
  outlet_numbered_list, outlet_numbered_map, small_list, small_map, small_map_marked, ten_tubes,
}

const no_list = "No list was given, so no tube was plugged or restored.\n"

pub fn with_tool(scene: fn()) {
  files = [("map", small_map), ("list", small_list), ("other", "plug A 2 6\nrestore A 1 1\n")]
  scenarios.run(
    main,
    autostart: false,
    files: files.map(((name, text)) => (name, text.bytes)),
    scene,
  )
}

// Marking and checking.

test "mark saves the map, from a file or from standard input" with scenarios {
  with_tool(() => {
    result = run_command("mark map {each("list", "-")}", input: small_list)
    expect result.exit_code == 0 and result.stderr == ""
    expect result.stdout.ends_with("14 tubes, 5 plugged, 3 to inspect\nThe map is saved.\n")
    expect read_file("map") == small_map_marked
    expect run_command("mark map list").stdout.ends_with("\nThe map is up to date.\n")
  })
}

test "a dry run gives the same report, and saves nothing" with scenarios {
  with_tool(() => {
    dry_run = run_command("mark map list --dry-run")
    expect read_file("map") == small_map
    stdout = run_command("mark map list").stdout
      .replace("The map is saved.", "Dry run: the map wasn't saved.")
    expect dry_run == CommandResult { stdout }
  })
}

test "check finds a stale total, which mark then refreshes" with scenarios {
  with_tool(() => {
    counts = "Bundle A: 14 tubes, 1 plugged, 0 to inspect\n"
    expect run_command("check map") == CommandResult { stdout: counts + "The map is up to date.\n" }

    stale = small_map.replace("[plugged: 1]", "[plugged: 7]")
    write_file("map", stale)
    expect run_command("check map") == CommandResult {
      exit_code: 1,
      stdout: "total  7 -> 1  line 1, column 25\n{counts}The map is out of date. `tubemap mark` will refresh it.\n",
    }

    expect read_file("map") == stale

    expect run_command("mark map").exit_code == 0
    expect read_file("map") == small_map
  })
}

// Marking with no list.

test "mark says that it had no list when one is piped in without the -" with scenarios {
  with_tool(() => {
    write_file("map", ten_tubes + "[plugged: 0]\n")
    expect run_command("mark map", input: "plug A 1 1\n") == CommandResult {
      stdout: "Bundle A: 10 tubes, 0 plugged, 0 to inspect\n{no_list}The map is up to date.\n",
    }
  })
}

test "a run says that it had no list just when mark is given none" with scenarios {
  stale = small_map.replace("[plugged: 1]", "[plugged: 7]")
  (map, flag) = (each(small_map, stale), each("", " --dry-run"))
  with_tool(() => {
    write_file("map", map)
    write_file("empty", "")
    with_empty_list = run_command("mark map {each("empty", "-")}{flag}")
    new_map = read_file("map")
    expect not with_empty_list.stdout.contains(no_list)

    write_file("map", map)
    expect not run_command("check map", input: small_list).stdout.contains(no_list)

    var lines = with_empty_list.stdout.lines().map(line => "{line}\n")
    lines.insert(lines.size - 1, no_list)
    expect run_command("mark map{flag}", input: small_list)
      == CommandResult { stdout: lines.join("") }
    expect read_file("map") == new_map

    expect run_command("mark map -{flag}", input: small_list).stdout.starts_with("plugged ")
  })
}

test "mark with no list doesn't wait for standard input" with scenarios {
  with_tool(() => { expect start_command("mark map").wait_for_exit(1m) == 0 })
}

// Listing the plugs.

test "list gives the plugs from the side that's asked for" with scenarios {
  with_tool(() => {
    write_file("map", outlet_numbered_map)
    expect run_command("mark map -", input: outlet_numbered_list).exit_code == 0
    expect run_command("list map --from {each("inlet-left", "Inlet-LEFT")}") == CommandResult {
      stdout: "from inlet-left\nplug A 1 5\nplug A 2 5\nplug A 3 5\n# inspect A 2 6\n",
    }
  })
}

test "list follows each bundle's numbering, and leaves a stale map as it is" with scenarios {
  map = """
    UNIT 7  [B numbering: outlet-left]
      +- Bundle B inlet ----+    +- Bundle B outlet ---+
    9 |X o o X .            |  9 |            . X o o X|
    8 |o X o o ?            |  8 |            ? o o X o|
      +---------------------+    +---------------------+
      +- Bundle A inlet ----+    +- Bundle A outlet ---+
    1 |X . o o              |  1 |              o o . X|
    2 |o o o X              |  2 |              X o o o|
      +---------------------+    +---------------------+
    [plugged:  0]

    """
  with_tool(() => {
    write_file("map", map)
    expect run_command("list map") == CommandResult {
      stdout: """
        from map
        plug B 9 2
        plug B 9 5
        plug B 8 4
        plug A 1 1
        plug A 2 4
        # inspect B 9 4
        # inspect B 8 5

        """,
    }

    expect read_file("map") == map
  })
}

// Wrong command lines, and output that's lost.

test "files that are given in the wrong order are both left alone" with scenarios {
  with_tool(() => {
    expect run_command("mark list map") == CommandResult {
      exit_code: 1,
      stderr: """
        tubemap: in the map: no frame has a title such as +- Bundle A inlet -+
        tubemap: nothing was changed

        """,
    }

    expect read_file("map") == small_map and read_file("list") == small_list
  })
}

test "a missing file or a wrong command line exits with 2" with scenarios {
  with_tool(() => {
    expect run_command(each("mark x list", "mark map x", "mark x -n", "check x", "list x"))
      == CommandResult { exit_code: 2, stderr: "tubemap: \"x\": no such file or folder\n" }
    expect read_file("x") is none
    expect run_command("mark").exit_code == 2
  })
}

test "an unknown side is a wrong command line" with scenarios {
  with_tool(() => {
    result = run_command("list map --from {each("left", "map", "inlet_left", "")}")
    expect result.exit_code == 2 and result.stdout == ""
  })
}

test "a report that can't be printed exits with 3, and the map is still saved" with scenarios {
  with_tool(() => {
    process = start_command("mark map list")
    process.close_output()
    expect process.wait_for_exit(1m) == 3
    expect read_file("map") == small_map_marked
  })
}

test "a list that can't be printed exits with 3" with scenarios {
  with_tool(() => {
    process = start_command("list map")
    process.close_output()
    expect process.wait_for_exit(1m) == 3
  })
}

// Other runs, crashes and a failing disk.

test "two runs at once act as if one ran after the other" with scenarios {
  with_tool(
    () => check_concurrent("mark map list", each("mark map other", "check map", "list map"))
  )
}

test "whatever fails, the map is the old one or the new one" with scenarios {
  with_tool(() => check_all_or_nothing("mark map list"))
}
