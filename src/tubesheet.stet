// The layout of one bundle's tubes, and the state of each. There's one tubesheet for both end
// views, laid out as it's seen from the inlet.

pub table Mark | symbol: u8 {
  sound        | 'o'
  plugged      | 'X'
  inspect      | '?'
}

pub type Cell = gap | support | tube(Mark)

// Counts down and across from the top left cell. It may be off the tubesheet.
pub data Spot { y: Int, x: Int }

// A line that has no tubes has no row number.
pub data Line { row: Int?, cells: List<Cell> }

pub data Tubesheet { lines: List<Line> }

// Why a row and a position don't identify exactly one tube.
pub type Miss = no_such_row | repeated_row | no_such_position(tube_count: Int)

pub fn Cell.is_tube(self) -> Bool { self is :tube(_) }

pub fn Cell.is_plugged(self) -> Bool { self is :tube(:plugged) }

// There's only empty space around a tubesheet.
pub fn Tubesheet.at(self, spot: Spot) -> Cell {
  if 0 <= spot.y < @lines.size and 0 <= spot.x < @lines[spot.y].cells.size {
    @lines[spot.y].cells[spot.x]
  } else {
    :gap
  }
}

// Positions count from 1, and only tubes have one.
fn Line.find_position(self, position: Int) -> Size? {
  var tubes_passed = 0
  for x, cell in @cells {
    if cell.is_tube() {
      tubes_passed += 1
      if tubes_passed == position { return x }
    }
  }

  none
}

pub fn Tubesheet.locate(self, row: Int, position: Int) -> Spot {
  y = @lines.find_where(line => line.row == row) else fail Miss.no_such_row
  if @lines[y + 1..].any(line => line.row == row) { fail Miss.repeated_row }

  line = @lines[y]
  x = line.find_position(position)
    else fail Miss.no_such_position(line.cells.count(cell => cell.is_tube()))

  Spot { y, x }
}

// The things that can be counted. A tube that's marked for inspection is still sound.
pub type Measure = tubes | plugged | sound | inspect

table counts(measure: Measure, cell: Cell) -> Bool {
  :tubes   | :tube(_)                         => true
  :plugged | :tube(:plugged)                  => true
  :sound   | :tube(:sound) or :tube(:inspect) => true
  :inspect | :tube(:inspect)                  => true
  _        | _                                => false
}

pub fn Line.count(self, measure: Measure) -> Size { @cells.count(cell => counts(measure, cell)) }

pub fn Tubesheet.count(self, measure: Measure) -> Int { @lines.sum(line => line.count(measure)) }

// The row and the position of the tube at `spot`.
pub fn Tubesheet.address_of(self, spot: Spot) -> (Int, Int) {
  require @at(spot).is_tube()

  line = @lines[spot.y]
  row = line.row else panic("a line that has a tube has a row number")
  (row, line.cells[..spot.x + 1].count(cell => cell.is_tube()))
}
