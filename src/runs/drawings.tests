// Whole runs that show which drawings are refused, and which near misses are only notes.
import server/scenarios { CommandResult, read_file, run_command, write_file }
import /src/main { with_tool }
import /src/samples { in_cp437, map_of, marked_or_flaw, one_plug, ten_tubes }

// However the tool is run, it refuses the map with this message and leaves it as it was.
fn expect_refusal(map: Str, message: Str) {
  with_tool(() => {
    write_file("map", map)
    command = each("check map", "mark map", "mark map -", "mark map --dry-run", "list map")
    expect run_command(command, input: "plug A 1 1\n") == CommandResult {
      exit_code: 1,
      stderr: "tubemap: in the map: {message}\ntubemap: nothing was changed\n",
    }

    expect read_file("map") == map
  })
}

// Frames and spacing.

test "an outlet view that isn't flipped is refused" with scenarios {
  map = """
      +- Bundle A inlet --+   +- Bundle A outlet -+
    1 |o X o o            | 1 |            o X o o|
      +-------------------+   +-------------------+

    """
  expect_refusal(
    map,
    "line 2, column 6: the inlet view has a plugged tube, but the outlet view has a sound tube at line 2, column 44",
  )
}

test "a bundle that's framed in box-drawing characters is refused" with scenarios {
  boxed = """
      ┌─ Bundle B inlet ──┐   ┌─ Bundle B outlet ─┐
    1 │ X o o o X         │ 1 │         X o o o X │
      └───────────────────┘   └───────────────────┘
    [plugged: 3]

    """
  expect_refusal(
    one_plug + boxed,
    "line 4, column 4: a frame is drawn with +, - and |, not with box-drawing characters",
  )
}

test "a box left of a frame is a note, in UTF-8 or in an old code page" with scenarios {
  map = """
    ┌──┐   +- Bundle A inlet --+    +- Bundle A outlet -+
    │N2│ 1 | o o o             |  1 |             o o o |
    └──┘   +-------------------+    +-------------------+

    """
  with_tool(() => {
    write_file("map", each(copy map.bytes, in_cp437(map)))
    expect run_command("check map") == CommandResult {
      stdout: "Bundle A: 3 tubes, 0 plugged, 0 to inspect\nThe map is up to date.\n",
    }
  })
}

test "a bundle whose tubes are four columns apart is refused, though another is right"
    with scenarios {
  wide = """
      +- Bundle B inlet --+   +- Bundle B outlet -+
    1 |   X   X           | 1 |           X   X   |
    2 | X   o   X         | 2 |         X   o   X |
    3 |   X   X           | 3 |           X   X   |
      +-------------------+   +-------------------+

    """
  expect_refusal(
    ten_tubes + wide,
    "line 5, column 3: bundle B's spacing is too wide: draw a row's tubes two columns apart",
  )
}

test "a bundle that has a blank line after each row is refused" with scenarios {
  map = """
      +- Bundle A inlet --+   +- Bundle A outlet -+
    1 |  X X              | 1 |              X X  |
      |                   |   |                   |
    2 | X o o             | 2 |             o o X |
      |                   |   |                   |
    3 |  X X              | 3 |              X X  |
      +-------------------+   +-------------------+

    """
  expect_refusal(
    map,
    "line 1, column 3: bundle A's spacing is too wide: draw its rows on adjoining lines",
  )
}

test "gaps, other boxes and other brackets aren't refused" with scenarios {
  with_tool(() => {
    write_file(
      "map",
      """
          +- Bundle A inlet --+   +- Bundle A outlet -+
        1 | o o X o o         | 1 |         o o X o o |
        2 |  o     o     o    | 2 |    o     o     o  |
          |                   |   |                   |
        3 | o   o   o         | 3 |         o   o   o |
          +-------------------+   +-------------------+
        │ Bundle A inlet valve │  [A plugged: 1]
        [tubes 3-5 leak] [plugged in 2019] [Note: A plugged: 9]

        """,
    )
    expect run_command("check map") == CommandResult {
      stdout: "Bundle A: 11 tubes, 1 plugged, 0 to inspect\nThe map is up to date.\n",
    }
  })
}

// Row numbers.

test "two numbers beside a row in both views are refused" with scenarios {
  map = """
          +- Bundle A inlet --+       +- Bundle A outlet -+
    1   3 |   o o o           | 1   3 |           o o o   |
    2   4 |  o o o o          | 2   4 |          o o o o  |
    3   5 | o o o o o         | 3   5 |         o o o o o |
          +-------------------+       +-------------------+

    """
  expect_refusal(
    map,
    "line 2, column 1: this row has two numbers beside it in both views: "
      + "write its own next to the frame, and take the other out or put it in ( )",
  )
}

test "a second number is fine beside one view, in a note or if it's the row's own" with scenarios {
  map = """
          +- Bundle A inlet --+       +- Bundle A outlet -+
    (3) 1 |   o o o           | (3) 1 |           o o o   |
        2 |  o o o o          | 4   2 |          o o o o  |
    3   3 | o o o o o         | 3   3 |         o o o o o |
    N2  4 |  o o o o          | N2  4 |          o o o o  |
          +-------------------+       +-------------------+

    """
  with_tool(() => {
    write_file("map", map)
    expect run_command("mark map -", input: "plug A 3 1\nplug A 1 2\n") == CommandResult {
      stdout: """
        plugged  A 3 1  line 4, column 9
        plugged  A 1 2  line 2, column 13
        Bundle A: 16 tubes, 2 plugged, 0 to inspect
        The map is saved.

        """,
    }
  })
}

// Numbering.

test "a numbering that has lost its colon is refused" with scenarios {
  expect_refusal(
    "UNIT 6  [A numbering outlet-left]\n" + ten_tubes,
    "line 1, column 9: expected [numbering: SIDE] or [BUNDLE numbering: SIDE]: put a note in ( )",
  )
}

test "a numbering whose side is a number isn't taken for a total" with scenarios {
  expect_refusal(
    "[numbering: 1]\n" + ten_tubes,
    "line 1, column 1: a numbering's side is inlet-left, inlet-right, outlet-left or outlet-right",
  )
}

test "a misworded numbering is refused" with scenarios {
  (heading, column) = each(
    ("UNIT 2  [Bundle A numbering: outlet-left]", 30),
    ("UNIT 2  [numbring: outlet-left]", 20),
    ("UNIT 2 (north)  Numbered from OUTLET-LEFT  (drawing 4)", 31),
  )
  expect_refusal(
    "{heading}\n{ten_tubes}",
    "line 1, column {column}: a side in a note sets no numbering: write [numbering: outlet-left], "
      + "or for one bundle [A numbering: outlet-left], or put the side in ( )",
  )
}

// Totals.

test "a total that has lost its colon is refused" with scenarios {
  expect_refusal(
    one_plug + "[A plugged 9]\n",
    "line 4, column 1: this total has no colon: add one before its number, or put a note in ( )",
  )
}

test "a total that has lost its closing bracket is refused" with scenarios {
  expect_refusal(
    one_plug + "[A plugged: 9{each("", "  [A tubes: 5]")}\n",
    "line 4, column 1: this total has no ]: add one after its number, or put a note in ( )",
  )
}

test "a total that would push a note out of its column is refused" with scenarios {
  expect_refusal(
    one_plug + "[plugged:]\n[tubes:](as built)\n",
    "line 5, column 8: there's no room for 5: widen this total by hand, since what follows it has to move",
  )
}

// Notes in ( ) and [ ].

test "a total or a setting in ( ) is refused" with scenarios {
  (record, start) = each(
    ("(2019: [plugged: 3])", "column 8: this total"),
    ("(2019 (spring): [plugged: 3])", "column 17: this total"),
    ("(before 2019: [numbering: outlet-left])", "column 15: this numbering"),
  )
  expect_refusal(
    "{ten_tubes}{record}\n",
    "line 5, {start} is in ( ), so it may be a note: take out either the ( ) or the [ ]",
  )
}

test "a total between two notes is refreshed, and a side or a [ ] can be in ( )" with scenarios {
  heading = "[numbering: outlet-left]  (erosion (2019) at the inlet-left corner)\n"
  with_tool(() => {
    write_file("map", "{heading}{ten_tubes}(2019) [plugged: 3] (spring)  (see [drawing 4])\n")
    expect run_command("mark map -", input: "plug A 1 1\n") == CommandResult {
      stdout: """
        plugged  A 1 1   line 3, column 13
        total    3 -> 1  line 6, column 17
        Bundle A: 10 tubes, 1 plugged, 0 to inspect, numbered from outlet-left
        The map is saved.

        """,
    }

    expect read_file("map")?.ends_with("(2019) [plugged: 1] (spring)  (see [drawing 4])\n") == true
  })
}

test "a setting or a total counts inside another [ ], and after a ( that's never closed"
    with scenarios {
  map = """
    [see [numbering: outlet-left] here]
      +- Bundle A inlet --+   +- Bundle A outlet -+
    1 |o o o o o          | 1 |          o o o o o|
      +-------------------+   +-------------------+
    (so far [now [plugged: 0]] [plugged=9]

    """
  with_tool(() => {
    write_file("map", map)
    list = "plug A 1 1\n"
    expect run_command("mark map -", input: list) == CommandResult {
      stdout: """
        plugged  A 1 1   line 3, column 12
        total    0 -> 1  line 5, column 23
        Bundle A: 5 tubes, 1 plugged, 0 to inspect, numbered from outlet-left
        The map is saved.

        """,
    }
  })
}

// Maps that have several flaws.

test "a broken setting or total is reported before a side in a note above it" with scenarios {
  (foot, message) = each(
    (
      "[plugged 0]\n[numbering: left]\n",
      "line 6, column 1: a numbering's side is inlet-left, inlet-right, outlet-left or outlet-right",
    ),
    (
      "[Rev: 3]\n",
      "line 5, column 1: a total counts tubes, plugged, sound or inspect: put a note in ( )",
    ),
  )
  expect_refusal("Numbered from outlet-left\n{one_plug}{foot}", message)
}

test "of two kinds of flaw, the same one is reported whichever is drawn first" {
  // Each is reported ahead of those below it.
  flaws: List<(Text, Str)> = [
    ("│ Bundle B inlet │\n", "box-drawing"),
    ("+- Bundle C -+\n", "expected a title"),
    ("7 |o o|\n", "isn't in a frame"),
    (one_plug, "already has an inlet view"),
    ("[numbering: left]\n", "a numbering's side"),
    ("+- Bundle D inlet -+\n+------------------+\n", "has no outlet view"),
    (map_of(["o   o   o"]).replace("Bundle A", "Bundle E"), "spacing is too wide"),
    ("[plugged 0]\n", "has no colon"),
    ("outlet-left\n", "a side in a note"),
    ("[tubes:](as built)\n", "no room"),
  ]
  for index, (winner, message) in flaws {
    expect marked_or_flaw(ten_tubes + winner).contains(message)
    for (loser, _) in flaws[index + 1..] {
      expect marked_or_flaw(winner + ten_tubes + loser).contains(message)
      expect marked_or_flaw(loser + ten_tubes + winner).contains(message)
    }
  }
}
