import ./drawing { Drawing, read_drawing }
import ./widening { plan_widening }

pub const two_bundles = """
                  +- Bundle A inlet --+                  +- Bundle B inlet --+
  (left margin) 1 | X X ? o           | (the middle.)  1 | X o               | (right side.)
                  +-------------------+                  +-------------------+
                  +- Bundle A outlet -+                  +- Bundle B outlet -+
                1 |           o ? X X |                1 |               o X |
                  +-------------------+                  +-------------------+

  """

// Returns the map with its totals refreshed, or else the flaw.
pub fn refreshed(text: Str) -> Text {
  var page = Page.new(text)
  {
    Drawing { bundles, totals } = read_drawing(page)
    widening = plan_widening(page, totals, bundles)
    for total in totals { total.draw(bundles, edit page) }
    widening.apply(page.bytes).utf8_lossy()
  } catch flaw {
    flaw.message
  }
}

pub fn with_foot(foot: Str) -> Text { refreshed(two_bundles + foot).trim_prefix(two_bundles) }

test "each measure is counted, for the condenser or for one bundle" {
  expect with_foot("[tubes:  ] [plugged: 99] [sound:0] [inspect:    7]")
    == "[tubes: 6] [plugged:  3] [sound:3] [inspect:    1]"
  expect with_foot("[A tubes: ] [a Plugged: ] [B sound: ] [B inspect: ]")
    == "[A tubes:4] [a Plugged:2] [B sound:1] [B inspect:0]"
}

test "a total that's right is left as it was typed" {
  expect with_foot("[plugged: 03  ] [plugged: 04  ]") == "[plugged: 03  ] [plugged:    3]"
}

test "a total that has no room is widened" { expect with_foot("[plugged:]") == "[plugged:3]" }
