// Marks the sound tubes that are surrounded by failures. Neighbors are found from where tubes are
// drawn, since their position numbers drift apart from row to row.
import ./tubesheet { Cell, Line, Spot, Tubesheet }

// Where a neighbor can be. Tubes in a row never touch, so a tube has at most six neighbors among
// staggered rows, and four among rows that are in line.
fn spots_around(spot: Spot) -> [Spot; 8] {
  Spot { y, x } = spot
  [
    Spot { y: y - 1, x: x - 1 },
    Spot { y: y - 1, x },
    Spot { y: y - 1, x: x + 1 },
    Spot { y, x: x - 2 },
    Spot { y, x: x + 2 },
    Spot { y: y + 1, x: x - 1 },
    Spot { y: y + 1, x },
    Spot { y: y + 1, x: x + 1 },
  ]
}

// A support parts two tubes in a row if it's between them. It parts tubes on a diagonal if it's
// drawn on both sides of that diagonal.
fn is_parted(sheet: Tubesheet, a: Spot, b: Spot) -> Bool {
  if a.y == b.y {
    return sheet.at(Spot { y: a.y, x: min(a.x, b.x) + 1 }) is :support
  }

  sheet.at(Spot { y: a.y, x: b.x }) is :support and sheet.at(Spot { y: b.y, x: a.x }) is :support
}

// Tubes in a row are two columns apart. In a triangular pattern, that puts rows √3 columns apart.
spec fn is_within_one_pitch(a: Spot, b: Spot) -> Bool {
  3 * (a.y - b.y) * (a.y - b.y) + (a.x - b.x) * (a.x - b.x) <= 2 * 2
}

fn neighbors(sheet: Tubesheet, spot: Spot) -> List<Spot> {
  // They're the tubes within one pitch that no support parts from this one. A tube in the next
  // column of the same row is refused when the map is read.
  claim every other: Spot {
    result.has(other)
      == (sheet.at(other) is :tube(_)
        and is_within_one_pitch(spot, other)
        and not (other.y == spot.y and (other.x - spot.x).abs() < 2)
        and not is_parted(sheet, spot, other))
  }

  claim every later in 0..result.size {
    every earlier in 0..later { result[earlier] != result[later] }
  }

  spots_around(spot)
    .filter(other => sheet.at(other).is_tube() and not is_parted(sheet, spot, other))
}

// If one tube is another's neighbor, then that one is its neighbor too.
pub proof fn neighbors_are_mutual(sheet: Tubesheet, a: Spot, b: Spot) {
  require sheet.at(a) is :tube(_) and sheet.at(b) is :tube(_)
  claim neighbors(sheet, a).has(b) == neighbors(sheet, b).has(a)
}

fn is_surrounded(sheet: Tubesheet, spot: Spot) -> Bool {
  claim result
    == (neighbors(sheet, spot).count(other => sheet.at(other) is :tube(:plugged))
      > neighbors(sheet, spot).count(other => sheet.at(other) is not :tube(:plugged)))

  // A tube that has only plugs around it is never missed, and one that has none is never marked.
  claim if neighbors(sheet, spot).all(other => sheet.at(other) is :tube(:plugged)) {
    result == not neighbors(sheet, spot).is_empty()
  }

  claim if result {
    any other in neighbors(sheet, spot) { sheet.at(other) is :tube(:plugged) }
  }

  around = neighbors(sheet, spot)
  2 * around.count(other => sheet.at(other).is_plugged()) > around.size
}

fn inspected_cell(sheet: Tubesheet, spot: Spot) -> Cell {
  cell = sheet.at(spot)
  if cell is not :tube(:sound | :inspect) { return cell }
  if is_surrounded(sheet, spot) { :tube(:inspect) } else { :tube(:sound) }
}

// Also clears the mark from each tube that's no longer surrounded.
pub fn with_inspection_marks(sheet: Tubesheet) -> Tubesheet {
  claim every spot: Spot {
    (result.at(spot) is :tube(:inspect))
      == (sheet.at(spot) is :tube(:sound | :inspect) and is_surrounded(sheet, spot))
  }

  // No plug is added or hidden, and no tube is added or lost.
  claim every spot: Spot {
    (result.at(spot) is :tube(:plugged)) == (sheet.at(spot) is :tube(:plugged))
      and (result.at(spot) is :tube(_)) == (sheet.at(spot) is :tube(_))
  }

  Tubesheet {
    lines: List.filled_by(sheet.lines.size, y => Line {
      row: sheet.lines[y].row,
      cells: List.filled_by(sheet.lines[y].cells.size, x => inspected_cell(sheet, Spot { y, x })),
    }),
  }
}
