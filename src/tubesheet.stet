// The layout of one bundle's tubes, and the state of each. There's one tubesheet for both end
// views, laid out as it's seen from the inlet.
import ./sides { Side }

pub table Mark | symbol: u8 {
  sound        | 'o'
  plugged      | 'X'
  inspect      | '?'
}

// A hole has no tube. It takes a position in its row, and is otherwise a gap.
pub type Cell = gap | support | hole | tube(Mark)

// Counts down and across from the top left cell. It may be off the tubesheet.
pub data Spot { y: Int, x: Int }

// A line that has tubes has a row number, and one that has only holes may have.
pub data Line { row: Int?, cells: List<Cell> }

pub data Tubesheet { lines: List<Line> }

// Why a row and a position don't identify exactly one tube.
pub type Miss = no_such_row | repeated_row | no_such_position(position_count: Int) | hole

pub fn Cell.is_tube(self) -> Bool { self is :tube(_) }

pub fn Cell.has_position(self) -> Bool { self is :tube(_) | :hole }

pub fn Cell.is_plugged(self) -> Bool { self is :tube(:plugged) }

// There's only empty space around a tubesheet.
pub fn Tubesheet.at(self, spot: Spot) -> Cell {
  if 0 <= spot.y < @lines.size and 0 <= spot.x < @lines[spot.y].cells.size {
    @lines[spot.y].cells[spot.x]
  } else {
    :gap
  }
}

// Positions count from 1, and only tubes and holes have one.
spec fn is_at_position(cells: [Cell], x: Int, position: Int, side: Side) -> Bool {
  0 <= x < cells.size
    and cells[x] is :tube(_) | :hole
    and position - 1 == match side {
      :inlet_left | :outlet_right => cells[..x].count(cell => cell is :tube(_) | :hole)
      :inlet_right | :outlet_left => cells[x + 1..].count(cell => cell is :tube(_) | :hole)
    }
}

pub spec fn has_address(sheet: Tubesheet, spot: Spot, row: Int, position: Int, side: Side) -> Bool {
  0 <= spot.y < sheet.lines.size
    and sheet.lines[spot.y].row == row
    and sheet.at(spot) is :tube(_)
    and is_at_position(sheet.lines[spot.y].cells, spot.x, position, side)
}

pub spec fn is_repeated(sheet: Tubesheet, row: Int) -> Bool {
  any y in 0..sheet.lines.size {
    any below in y + 1..sheet.lines.size {
      sheet.lines[y].row == row and sheet.lines[below].row == row
    }
  }
}

type RowSearch = missing | on_line(Size) | repeated

fn Tubesheet.find_row(self, row: Int) -> RowSearch {
  y = @lines.find_where(line => line.row == row) else return :missing
  if @lines[y + 1..].any(line => line.row == row) { :repeated } else { :on_line(y) }
}

pub fn Tubesheet.repeats_row(self, row: Int) -> Bool {
  claim result == is_repeated(self, row)

  @find_row(row) is :repeated
}

// The column that's `step` columns in from the end at which this side starts.
pub fn Line.column_from(self, side: Side, step: Size) -> Int {
  if side.starts_at_inlet_left { step } else { @cells.size - 1 - step }
}

fn Line.find_position(self, position: Int, side: Side) -> Size? {
  claim every x in 0..@cells.size { is_at_position(@cells, x, position, side) == (result == x) }
  claim if result is some(x) { x < @cells.size }

  var passed = 0
  for step in 0..@cells.size {
    invariant if side.starts_at_inlet_left {
      passed == @cells[..step].count(cell => cell is :tube(_) | :hole)
    } else {
      passed == @cells[@cells.size - step..].count(cell => cell is :tube(_) | :hole)
    }

    invariant every done in 0..@cells.size {
      if @column_from(side, done) < step { not is_at_position(@cells, done, position, side) }
    }

    x = @column_from(side, step)
    if @cells[x].has_position() {
      passed += 1
      if passed == position { return x }
    }
  }

  none
}

pub fn Tubesheet.locate(self, row: Int, position: Int, side: Side) -> Spot {
  // The tube that's found has this address, and no other tube does.
  claim if succeeds { has_address(self, result, row, position, side) }
  claim if succeeds {
    every spot: Spot {
      if has_address(self, spot, row, position, side) { spot == result }
    }
  }

  // An address is refused just when no tube has it, or two rows have its number.
  claim if is_repeated(self, row) { fails }
  claim if fails and not is_repeated(self, row) {
    every spot: Spot { not has_address(self, spot, row, position, side) }
  }

  y = match @find_row(row) {
    :missing => fail Miss.no_such_row
    :repeated => fail Miss.repeated_row
    :on_line(found) => found
  }

  line = @lines[y]
  x = line.find_position(position, side)
    else fail Miss.no_such_position(line.cells.count(cell => cell.has_position()))

  if line.cells[x] is :hole { fail Miss.hole }
  Spot { y, x }
}

// The things that can be counted. A tube that's marked for inspection is still sound.
pub type Measure = tubes | plugged | sound | inspect

table counts(measure: Measure, cell: Cell) -> Bool {
  :tubes   | :tube(_)                         => true
  :plugged | :tube(:plugged)                  => true
  :sound   | :tube(:sound) or :tube(:inspect) => true
  :inspect | :tube(:inspect)                  => true
  _        | _                                => false
}

pub fn Line.count(self, measure: Measure) -> Size { @cells.count(cell => counts(measure, cell)) }

pub fn Tubesheet.count(self, measure: Measure) -> Int { @lines.sum(line => line.count(measure)) }

// The row and the position of the tube at `spot`.
pub fn Tubesheet.address_of(self, spot: Spot, side: Side) -> (Int, Int) {
  require @at(spot).is_tube()
  claim has_address(self, spot, result.0, result.1, side)

  line = @lines[spot.y]
  row = line.row else panic("a line that has a tube has a row number")
  passed = if side.starts_at_inlet_left { line.cells[..spot.x] } else { line.cells[spot.x + 1..] }
  (row, passed.count(cell => cell.has_position()) + 1)
}
