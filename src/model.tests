// Compares whole runs with a plain model, which shares no code with the program. The model keeps a
// bundle as rows of holes, and finds neighbors by their numbers, where the program reads columns.
import ./marking { mark }
import ./outage { Rejection }

const row_count = 4
const holes_per_row = 5

table Hole | symbol: Str {
  sound    | "o"
  plugged  | "X"
  inspect  | "?"
  empty    | " "
  tie_rod  | "#"
}

type Layout = in_line | even_rows_indented | odd_rows_indented

data Model { layout: Layout, holes: [[Hole; holes_per_row]; row_count] }

type Row = Int where 1 <= it <= row_count
type Position = Int where 1 <= it <= holes_per_row

data Entry { is_plug: Bool, is_in_second_bundle: Bool, row: Row, position: Position }

fn is_tube(hole: Hole) -> Bool { hole is :sound | :plugged | :inspect }

fn Model.indent(self, row: Int) -> Int {
  match @layout {
    :in_line => 0
    :even_rows_indented => 1 - row % 2
    :odd_rows_indented => row % 2
  }
}

fn Model.neighbors(self, row: Int, hole: Int) -> List<Hole> {
  var around: List<(Int, Int)> = [
    (row, hole - 1),
    (row, hole + 1),
    (row - 1, hole),
    (row + 1, hole),
  ]
  if @layout != :in_line {
    diagonal = if @indent(row) == 1 { hole + 1 } else { hole - 1 }
    around.extend([(row - 1, diagonal), (row + 1, diagonal)])
  }

  around.filter_map(((r, h)) => (try @holes.get(r)).get(h)).filter(other => is_tube(other))
}

fn Model.inspect(edit self) {
  for row in 0..row_count {
    for hole in 0..holes_per_row {
      if @holes[row][hole] is not :sound | :inspect { continue }
      around = @neighbors(row, hole)
      failed = around.count(other => other == :plugged)
      @holes[row][hole] = if failed > around.size - failed { :inspect } else { :sound }
    }
  }
}

fn Model.count(self, kind: Hole) -> Int { @holes.sum(row => row.count(hole => hole == kind)) }

fn total(label: Str, value: Int) -> Text { "[{label}:{"{value}".pad_start(3)}]" }

fn Model.draw(self, name: Str) -> Text {
  var text = "  +- Bundle {name} inlet --+  +- Bundle {name} outlet -+\n"
  for row, holes in @holes {
    inlet = (" ".repeat(@indent(row)) + holes.map(hole => hole.symbol).join(" ")).pad_end(19)
    outlet = inlet.bytes.reversed().utf8_lossy()
    text.add("{row + 1} |{inlet}|{row + 1} |{outlet}| ")
    text.add("{total("row plugged", holes.count(hole => hole == :plugged))} X o ? ±1\n")
  }

  text.add("  +-------------------+  +-------------------+\n")
  text
    + total("{name} sound", @count(:sound) + @count(:inspect))
    + total("{name} inspect", @count(:inspect))
}

fn draw(models: [Model; 2]) -> Text {
  plugged = total("plugged", models.sum(model => model.count(:plugged)))
  "{plugged}\n{models[0].draw("A")}\n{models[1].draw("B")}\n"
}

fn Entry.text(self) -> Text {
  "{if @is_plug { "plug" } else { "restore" }} {if @is_in_second_bundle { "B" } else { "A" }} {@row} {@position}\n"
}

fn Entry.bundle(self) -> Size {
  if @is_in_second_bundle { 1 } else { 0 }
}

fn Entry.hole(self, models: [Model; 2]) -> Int? {
  holes = models[@bundle()].holes[@row - 1]
  List
    .filled_by(holes_per_row, hole => hole)
    .filter(hole => is_tube(holes[hole]))
    .get(@position - 1)
}

fn list_of(entries: [Entry]) -> Text { entries.map(entry => entry.text()).join("") }

test "a run matches the model" (models: [Model; 2], entries: List<Entry>) {
  var expected = models, accepted = List<Entry>()
  for entry in entries {
    is_contradiction = accepted.has(Entry { ..entry, is_plug: not entry.is_plug })
    if not is_contradiction and entry.hole(models) is some(hole) {
      expected[entry.bundle()].holes[entry.row - 1][hole] = if entry.is_plug {
        :plugged
      } else {
        :sound
      }

      accepted.push(entry)
    } else {
      expect mark(draw(models), list_of(accepted + [entry])) fails Rejection { .. }
    }
  }

  for edit model in expected { model.inspect() }
  expect mark(draw(models), list_of(accepted)).map.utf8_lossy() == draw(expected)
}
