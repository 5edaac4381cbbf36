// Marks the sound tubes that are surrounded by failures. Neighbors are found from where tubes are
// drawn, since their position numbers drift apart from row to row.
import ./tubesheet { Cell, Line, Spot, Tubesheet }

// Where a neighbor can be. Tubes in a row never touch, so a tube has at most six neighbors among
// staggered rows, and four among rows that are in line.
fn spots_around(spot: Spot) -> [Spot; 8] {
  Spot { y, x } = spot
  [
    Spot { y: y - 1, x: x - 1 },
    Spot { y: y - 1, x },
    Spot { y: y - 1, x: x + 1 },
    Spot { y, x: x - 2 },
    Spot { y, x: x + 2 },
    Spot { y: y + 1, x: x - 1 },
    Spot { y: y + 1, x },
    Spot { y: y + 1, x: x + 1 },
  ]
}

// The rectangle that has `a` and `b` at its corners has other cells too, and they're all supports.
spec fn has_support_between(sheet: Tubesheet, a: Spot, b: Spot) -> Bool {
  (a.y - b.y).abs() + (a.x - b.x).abs() > 1 and every spot: Spot {
    if min(a.y, b.y) <= spot.y <= max(a.y, b.y) and min(a.x, b.x) <= spot.x <= max(a.x, b.x) {
      spot == a or spot == b or sheet.at(spot) is :support
    }
  }
}

// A support parts two tubes in a row if it's between them. It parts tubes on a diagonal if it's
// drawn on both sides of that diagonal.
fn is_parted(sheet: Tubesheet, a: Spot, b: Spot) -> Bool {
  claim if a != b
      and sheet.at(a) is :tube(_)
      and sheet.at(b) is :tube(_)
      and is_within_one_pitch(a, b) {
    result == has_support_between(sheet, a, b)
  }

  if a.y == b.y {
    return sheet.at(Spot { y: a.y, x: min(a.x, b.x) + 1 }) is :support
  }

  sheet.at(Spot { y: a.y, x: b.x }) is :support and sheet.at(Spot { y: b.y, x: a.x }) is :support
}

// Tubes in a row are two columns apart. In a triangular pattern, that puts rows √3 columns apart.
spec fn is_within_one_pitch(a: Spot, b: Spot) -> Bool {
  3 * (a.y - b.y) * (a.y - b.y) + (a.x - b.x) * (a.x - b.x) <= 2 * 2
}

fn neighbors(sheet: Tubesheet, spot: Spot) -> List<Spot> {
  // They're the tubes within one pitch that no support parts from this one. A tube in the next
  // column of the same row is refused when the map is read.
  claim every other: Spot {
    result.has(other)
      == (sheet.at(other) is :tube(_)
        and is_within_one_pitch(spot, other)
        and not (other.y == spot.y and (other.x - spot.x).abs() < 2)
        and not is_parted(sheet, spot, other))
  }

  claim every later in 0..result.size {
    every earlier in 0..later { result[earlier] != result[later] }
  }

  spots_around(spot)
    .filter(other => sheet.at(other).is_tube() and not is_parted(sheet, spot, other))
}

// If one tube is another's neighbor, then that one is its neighbor too.
pub proof fn neighbors_are_mutual(sheet: Tubesheet, a: Spot, b: Spot) {
  require sheet.at(a) is :tube(_) and sheet.at(b) is :tube(_)
  claim neighbors(sheet, a).has(b) == neighbors(sheet, b).has(a)
}

// A plugged neighbor counts 1, and a sound one -1. Anything else counts 0.
spec fn weight(sheet: Tubesheet, spot: Spot, other: Spot) -> Int {
  if sheet.at(other) is not :tube(_) or has_support_between(sheet, spot, other) { return 0 }
  if sheet.at(other) is :tube(:plugged) { 1 } else { -1 }
}

spec fn has_mostly_plugged_neighbors(sheet: Tubesheet, spot: Spot) -> Bool {
  sheet.at(spot) is :tube(_) and spots_around(spot).sum(other => weight(sheet, spot, other)) > 0
}

// Adding up weights is the same as counting the plugs among the neighbors.
proof fn weights_add_up(sheet: Tubesheet, spot: Spot, others: [Spot]) {
  require sheet.at(spot) is :tube(_)
  require every other in others { other != spot and is_within_one_pitch(spot, other) }

  spec around =
    others.filter(other => sheet.at(other).is_tube() and not is_parted(sheet, spot, other))
  claim others.sum(other => weight(sheet, spot, other))
    == 2 * around.count(other => sheet.at(other).is_plugged()) - around.size

  if others.size > 0 { weights_add_up(sheet, spot, others[..others.size - 1]) }
}

fn is_surrounded(sheet: Tubesheet, spot: Spot) -> Bool {
  claim if sheet.at(spot) is :tube(_) { result == has_mostly_plugged_neighbors(sheet, spot) }

  // Plugs have to outnumber the sound neighbors. So a tube that has only plugs around it is never
  // missed, and one that has none is never marked.
  claim result
    == (neighbors(sheet, spot).count(other => sheet.at(other) is :tube(:plugged))
      > neighbors(sheet, spot).count(other => sheet.at(other) is not :tube(:plugged)))

  around = neighbors(sheet, spot)

  prove if sheet.at(spot) is :tube(_) {
    spots_around(spot).sum(other => weight(sheet, spot, other))
      == 2 * around.count(other => sheet.at(other).is_plugged()) - around.size
  } by {
    weights_add_up(sheet, spot, spots_around(spot))
  }

  2 * around.count(other => sheet.at(other).is_plugged()) > around.size
}

fn inspected_cell(sheet: Tubesheet, spot: Spot) -> Cell {
  cell = sheet.at(spot)
  if cell is not :tube(:sound | :inspect) { return cell }
  if is_surrounded(sheet, spot) { :tube(:inspect) } else { :tube(:sound) }
}

// A sound tube has an inspection mark just when the plugs on this same sheet surround it.
pub spec fn has_right_inspection_marks(sheet: Tubesheet) -> Bool {
  every spot: Spot {
    if sheet.at(spot) is :tube(:sound | :inspect) {
      (sheet.at(spot) is :tube(:inspect)) == has_mostly_plugged_neighbors(sheet, spot)
    }
  }
}

spec fn differ_only_in_inspection_marks(a: Tubesheet, b: Tubesheet) -> Bool {
  every spot: Spot {
    a.at(spot) == b.at(spot)
      or (a.at(spot) is :tube(:sound | :inspect) and b.at(spot) is :tube(:sound | :inspect))
  }
}

// Marking one tube for inspection never changes whether another is surrounded.
proof fn inspection_marks_surround_nothing(a: Tubesheet, b: Tubesheet, spot: Spot) {
  require differ_only_in_inspection_marks(a, b)
  claim has_mostly_plugged_neighbors(a, spot) == has_mostly_plugged_neighbors(b, spot)

  prove every other: Spot {
    has_support_between(a, spot, other) == has_support_between(b, spot, other)
  }
}

// Also clears the mark from each tube that's no longer surrounded.
pub fn with_inspection_marks(sheet: Tubesheet) -> Tubesheet {
  // No plug is added or hidden, and no tube is added or lost.
  claim differ_only_in_inspection_marks(sheet, result)

  claim has_right_inspection_marks(result) by {
    prove every spot: Spot {
      has_mostly_plugged_neighbors(sheet, spot) == has_mostly_plugged_neighbors(result, spot)
    } by {
      inspection_marks_surround_nothing(sheet, result, spot)
    }
  }

  claim every spot: Spot {
    (result.at(spot) is :tube(:inspect))
      == (sheet.at(spot) is :tube(:sound | :inspect) and is_surrounded(sheet, spot))
  }

  Tubesheet {
    lines: List.filled_by(sheet.lines.size, y => Line {
      row: sheet.lines[y].row,
      cells: List.filled_by(sheet.lines[y].cells.size, x => inspected_cell(sheet, Spot { y, x })),
    }),
  }
}
