// Marks the sound tubes that are surrounded by failures. Neighbors are found from where tubes are
// drawn, since their position numbers drift apart from row to row.
import ./tubesheet { Cell, Line, Spot, Tubesheet }

// Where a neighbor can be. Tubes in a row never touch, so a tube has at most six neighbors among
// staggered rows, and four among rows that are in line.
fn spots_around(spot: Spot) -> [Spot; 8] {
  Spot { y, x } = spot
  [
    Spot { y: y - 1, x: x - 1 },
    Spot { y: y - 1, x },
    Spot { y: y - 1, x: x + 1 },
    Spot { y, x: x - 2 },
    Spot { y, x: x + 2 },
    Spot { y: y + 1, x: x - 1 },
    Spot { y: y + 1, x },
    Spot { y: y + 1, x: x + 1 },
  ]
}

// A support parts two tubes in a row if it's between them. It parts tubes on a diagonal if it's
// drawn on both sides of that diagonal.
fn is_parted(sheet: Tubesheet, a: Spot, b: Spot) -> Bool {
  if a.y == b.y {
    return sheet.at(Spot { y: a.y, x: min(a.x, b.x) + 1 }) is :support
  }

  sheet.at(Spot { y: a.y, x: b.x }) is :support and sheet.at(Spot { y: b.y, x: a.x }) is :support
}

fn neighbors(sheet: Tubesheet, spot: Spot) -> List<Spot> {
  spots_around(spot)
    .filter(other => sheet.at(other).is_tube() and not is_parted(sheet, spot, other))
}

fn is_surrounded(sheet: Tubesheet, spot: Spot) -> Bool {
  around = neighbors(sheet, spot)
  2 * around.count(other => sheet.at(other).is_plugged()) > around.size
}

fn inspected_cell(sheet: Tubesheet, spot: Spot) -> Cell {
  cell = sheet.at(spot)
  if cell is not :tube(:sound | :inspect) { return cell }
  if is_surrounded(sheet, spot) { :tube(:inspect) } else { :tube(:sound) }
}

// Also clears the mark from each tube that's no longer surrounded.
pub fn with_inspection_marks(sheet: Tubesheet) -> Tubesheet {
  Tubesheet {
    lines: List.filled_by(sheet.lines.size, y => Line {
      row: sheet.lines[y].row,
      cells: List.filled_by(sheet.lines[y].cells.size, x => inspected_cell(sheet, Spot { y, x })),
    }),
  }
}
