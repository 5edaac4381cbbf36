// Compares whole runs with a plain model, which shares no code with the program. The model keeps a
// bundle as rows of holes, and finds neighbors by their numbers, where the program reads columns.
import ./listing { listing }
import ./marking { mark }
import ./outage { Rejection }
import ./page { Flaw }
import ./samples { flaw_in }
import ./sides { find_side }

const row_count = 4
const holes_per_row = 5
const view_width = 19

table Hole | symbol: Str {
  sound    | "o"
  plugged  | "X"
  inspect  | "?"
  empty    | " "
  numbered | "."
  tie_rod  | "#"
}

type Layout = in_line | even_rows_indented | odd_rows_indented

// Where the outlet view is, from the inlet view.
type Arrangement = right | left | below | above | right_and_lower

type Row = Int where 1 <= it <= row_count
type Position = Int where 1 <= it <= holes_per_row

// With `repeated`, the first of its rows has the number of the second.
type Numbering = downward | upward | repeated(Row, Row)

data Side { is_outlet: Bool, is_right: Bool }

fn Side.text(self) -> Text {
  "{if @is_outlet { "outlet" } else { "inlet" }}-{if @is_right { "right" } else { "left" }}"
}

data Model {
  side: Side?,
  layout: Layout,
  arrangement: Arrangement,
  numbering: Numbering,
  holes: [[Hole; holes_per_row]; row_count],
  // Whether there's a support between each hole and the next in its row.
  walls: [[Bool; holes_per_row - 1]; row_count],
  // The rows from this one down, counting from 0, are below a baffle.
  baffle: Row,
}

// A line that can come before an entry.
type From = map | side(Side)

data Entry { from: From?, is_plug: Bool, is_in_second_bundle: Bool, row: Row, position: Position }

table LineEnd | text: Str {
  lf          | "\n"
  cr_lf       | "\r\n"
}

fn is_tube(hole: Hole) -> Bool { hole is :sound | :plugged | :inspect }

fn is_numbered(hole: Hole) -> Bool { hole is not :empty | :tie_rod }

fn Model.number(self, row: Int) -> Int {
  match @numbering {
    :downward => row + 1
    :upward => row_count - row
    :repeated(renumbered, number) => if row + 1 == renumbered { number } else { row + 1 }
  }
}

// The holes of a row that have a position, starting with position 1.
fn Model.positions(self, row: Int, side: Side?) -> List<Int> {
  var holes = List<Int>()
  for index, hole in @holes[row] {
    if is_numbered(hole) { holes.push(index) }
  }

  if side?.is_outlet == true { holes.reverse() }
  if side?.is_right == true { holes.reverse() }
  holes
}

fn Model.indent(self, row: Int) -> Int {
  match @layout {
    :in_line => 0
    :even_rows_indented => 1 - row % 2
    :odd_rows_indented => row % 2
  }
}

// `side` is -1 for the hole's left, and 1 for its right.
fn Model.has_wall(self, row: Int, hole: Int, side: Int) -> Bool {
  @walls[row].get(min(hole, hole + side)) == true
}

fn Model.neighbors(self, row: Int, hole: Int) -> List<Hole> {
  var around = List<Hole?>()
  for side in [-1, 1] {
    if not @has_wall(row, hole, side) { around.push(@holes[row].get(hole + side)) }
  }

  for other_row in [row - 1, row + 1] {
    if not 0 <= other_row < row_count or max(row, other_row) == @baffle { continue }
    if @layout == :in_line {
      around.push(@holes[other_row][hole])
      continue
    }

    // Two staggered holes are parted if each has a wall on the side that faces the other.
    for (side, other) in [(-1, hole + @indent(row) - 1), (1, hole + @indent(row))] {
      if not (@has_wall(row, hole, side) and @has_wall(other_row, other, -side)) {
        around.push(@holes[other_row].get(other))
      }
    }
  }

  around.filter_map(other => other).filter(other => is_tube(other))
}

fn Model.inspect(edit self) {
  for row in 0..row_count {
    for hole in 0..holes_per_row {
      if @holes[row][hole] is not :sound | :inspect { continue }
      around = @neighbors(row, hole)
      failed = around.count(other => other == :plugged)
      @holes[row][hole] = if failed > around.size - failed { :inspect } else { :sound }
    }
  }
}

fn Model.is_widely_spaced(self) -> Bool {
  var has_long_row = false, has_pair = false, rows = List<Int>()
  for row, holes in @holes {
    if holes.any(is_tube) { rows.push(row) }
    if holes.count(is_tube) >= 3 { has_long_row = true }
    for hole in 1..holes_per_row {
      if is_tube(holes[hole - 1]) and is_tube(holes[hole]) { has_pair = true }
    }
  }

  has_adjoining_rows = rows.any(row => rows.has(row - 1) and row != @baffle)
  (has_long_row and not has_pair) or (rows.size >= 3 and not has_adjoining_rows)
}

fn Model.count(self, kind: Hole) -> Int { @holes.sum(row => row.count(hole => hole == kind)) }

type Room = Int where 0 <= it <= 3

// Each total was drawn with `room` columns. A number that needs more is left out until a run has
// widened its total.
data Brackets { room: Room = 3, is_widened: Bool = false }

// However wide it is, what follows it starts in the same column.
fn Brackets.total(self, label: Str, value: Int) -> Text {
  number = if @is_widened or "{value}".size <= @room { "{value}" } else { "" }
  "[{label}:{number.pad_start(@room)}]".pad_end("[{label}:999]".size)
}

fn setting(label: Str, side: Side?) -> Text {
  if side is some(chosen) { "[{label}: {chosen.text()}]" } else { "" }
}

fn Model.draw_row(self, row: Int) -> Text {
  var text = " ".repeat(@indent(row))
  for index, hole in @holes[row] {
    text.add(hole.symbol + if @has_wall(row, index, 1) { "|" } else { " " })
  }

  text.pad_end(view_width)
}

// All of a view's lines are equally wide. Its notes look like tubes and numbers.
fn Model.draw_view(self, name: Str, end: Str, brackets: Brackets) -> List<Text> {
  margin = " ".repeat(29)
  var lines: List<Text> = ["  +{"- Bundle {name} {end} ".pad_end(view_width, '-')}+{margin}"]
  for row, holes in @holes {
    if row == @baffle { lines.push("  |{"=".repeat(view_width)}|{margin}") }
    inlet = @draw_row(row)
    drawing = if end == "inlet" { inlet } else { inlet.bytes.reversed().utf8_lossy() }
    plugged = brackets.total("row plugged", holes.count(hole => hole == :plugged))
    lines.push("{@number(row)} |{drawing}| {plugged} X o ? ±1  ")
  }

  lines + ["  +{"-".repeat(view_width)}+{margin}"]
}

fn side_by_side(left: [Text], right: [Text]) -> List<Text> {
  List.filled_by(left.size, line => left[line] + right[line])
}

fn Model.draw(self, name: Str, brackets: Brackets) -> Text {
  (inlet, outlet) = (@draw_view(name, "inlet", brackets), @draw_view(name, "outlet", brackets))
  space = List.filled(2, " ".repeat(inlet[0].size))
  lines = match @arrangement {
    :right => side_by_side(inlet, outlet)
    :left => side_by_side(outlet, inlet)
    :below => inlet + outlet.map(line => "\t{line}")
    :above => outlet.map(line => "出口 {line}") + inlet
    :right_and_lower => side_by_side(inlet + space, space + outlet)
  }

  "{lines.join("\n")}\n"
    + brackets.total("{name} sound", @count(:sound) + @count(:inspect))
    + brackets.total("{name} inspect", @count(:inspect))
    + setting("{name} numbering", @side)
}

fn draw(
  models: [Model; 2],
  condenser_side: Side?,
  line_end: LineEnd,
  brackets: Brackets = Brackets {},
) -> Text {
  plugged = brackets.total("plugged", models.sum(model => model.count(:plugged)))
  tubes = brackets.total("tubes", models.sum(model => model.holes.sum(row => row.count(is_tube))))
  heading = plugged + tubes + setting("numbering", condenser_side)
  "{heading}\n{models[0].draw("A", brackets)}\n{models[1].draw("B", brackets)}\n".replace(
    "\n",
    line_end.text,
  )
}

fn From.text(self) -> Text {
  if self is :side(side) { "from {side.text()}\n" } else { "from map\n" }
}

fn Entry.text(self) -> Text {
  "{if @is_plug { "plug" } else { "restore" }} {if @is_in_second_bundle { "B" } else { "A" }} {@row} {@position}\n"
}

fn Entry.bundle(self) -> Size {
  if @is_in_second_bundle { 1 } else { 0 }
}

// The row and the hole that it names. A line with no positions isn't a row, whatever is beside it.
fn Entry.hole(self, models: [Model; 2], list_side: Side?, condenser_side: Side?) -> (Int, Int)? {
  model = models[@bundle()]
  rows = List
    .filled_by(row_count, row => row)
    .filter(row => model.number(row) == @row and model.holes[row].any(is_numbered))
  [row] = rows else return none
  hole = try model.positions(row, list_side else model.side else condenser_side).get(@position - 1)
  if is_tube(model.holes[row][hole]) { (row, hole) } else { none }
}

fn list_of(entries: [Entry]) -> Text {
  entries.map(entry => (entry.from?.text() else "") + entry.text()).join("")
}

// How each message begins, as in "line 3".
fn refused_lines(map: Str, list: Str) -> List<Text> {
  _ = mark(map, list) catch Rejection(rejection) {
    return rejection.messages.map(message => "{message.cut(':').0}")
  }

  []
}

test "a run matches the model" (
  models: [Model; 2],
  side: Side?,
  entries: List<Entry>,
  line_end: LineEnd,
  room: Room,
) {
  map = draw(models, side, line_end, Brackets { room })
  if models.find_where(model => model.is_widely_spaced()) is some(index) {
    expect flaw_in(map, list_of(entries)).contains("bundle {["A", "B"][index]}'s spacing")
    return
  }

  var expected = models, accepted = "", refused = List<Text>()
  var list_side: Side? = none, line = 0, is_plugged = Map<(Size, Int, Int), Bool>()
  for entry in entries {
    if entry.from is some(from) {
      list_side = if from is :side(chosen) { chosen } else { none }
      accepted.add(from.text())
      line += 1
    }

    line += 1
    if entry.hole(models, list_side, side) is some((row, hole))
        and is_plugged.get((entry.bundle(), row, hole)) != (not entry.is_plug) {
      expected[entry.bundle()].holes[row][hole] = if entry.is_plug { :plugged } else { :sound }
      is_plugged[(entry.bundle(), row, hole)] = entry.is_plug
      accepted.add(entry.text())
    } else {
      expect refused_lines(map, accepted + entry.text()) == ["line {accepted.count("\n") + 1}"]
      refused.push("line {line}")
    }
  }

  expect refused_lines(map, list_of(entries)) == refused

  for edit model in expected { model.inspect() }
  expect mark(map, accepted).map.utf8_lossy()
    == draw(expected, side, line_end, Brackets { room, is_widened: true })
}

// Returns none if a tube to be printed is in a row whose number is repeated.
fn expected_listing(models: [Model; 2], from: From, condenser_side: Side?) -> Text? {
  list_side: Side? = if from is :side(chosen) { chosen } else { none }
  var plugs = "", inspections = ""
  for index, model in models {
    for row in 0..row_count {
      for before, hole in model.positions(row, list_side else model.side else condenser_side) {
        address = "{["A", "B"][index]} {model.number(row)} {before + 1}\n"
        match model.holes[row][hole] {
          :plugged => plugs.add("plug {address}")
          :inspect => inspections.add("# inspect {address}")
          else => continue
        }

        for other, holes in model.holes {
          if other != row and model.number(other) == model.number(row) and holes.any(is_numbered) {
            return none
          }
        }
      }
    }
  }

  from.text() + plugs + inspections
}

test "a listing matches the model, and plugs the same tubes again" (
  models: [Model; 2],
  side: Side?,
  from: From,
  room: Room,
) {
  var inspected = models
  for edit model in inspected { model.inspect() }
  expected = if models.any(model => model.is_widely_spaced()) {
    none
  } else {
    expected_listing(inspected, from, side)
  }

  option = if from is :side(chosen) { find_side(chosen.text()) } else { none }
  list = listing(draw(models, side, :lf, Brackets { room }), option) catch Flaw(_) {
    expect expected is none
    return
  }

  expect list == expected

  var unplugged = models
  for edit model in unplugged {
    for edit holes in model.holes {
      for edit hole in holes {
        if hole == :plugged { hole = :sound }
      }
    }
  }

  expect mark(draw(unplugged, side, :lf), list).map.utf8_lossy() == draw(inspected, side, :lf)
}
