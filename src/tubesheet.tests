import ./samples { sheet_of }

test "positions skip the stagger, gaps and supports" {
  sheet = sheet_of(["o o o o o", " X   # ? o"])
  expect sheet.locate(1, 1, :inlet_left) == Spot { y: 0, x: 0 }
  expect sheet.locate(1, 5, :inlet_left) == Spot { y: 0, x: 8 }
  expect sheet.locate(2, 1, :inlet_left) == Spot { y: 1, x: 1 }
  expect sheet.locate(2, 2, :inlet_left) == Spot { y: 1, x: 7 }
  expect sheet.locate(2, 3, :inlet_left) == Spot { y: 1, x: 9 }
}

test "an address with no tube is refused" {
  sheet = sheet_of(["o # o"])
  expect sheet.locate(each(0, 2), 1, :inlet_left) fails :no_such_row
  expect sheet.locate(1, each(-1, 0, 3, Int.max_value()), :inlet_left) fails :no_such_position(2)
}

test "rows are found by their numbers, in any order" {
  var sheet = sheet_of(["o", "o"])
  sheet.lines[0].row = 40
  expect sheet.locate(40, 1, :inlet_left) == Spot { y: 0, x: 0 }
  expect sheet.locate(2, 1, :inlet_left) == Spot { y: 1, x: 0 }
}

test "a row number that's used twice is refused, even if only one of the rows is long enough" {
  var sheet = sheet_of(["o", "o", "o o"])
  sheet.lines[2].row = 1
  expect sheet.locate(1, each(1, 2), :inlet_left) fails :repeated_row
  expect sheet.locate(2, 1, :inlet_left) == Spot { y: 1, x: 0 }
}

test "a hole takes a position, but can't be addressed" {
  sheet = sheet_of([". o . X .", ". ."])
  expect sheet.locate(1, 4, :inlet_left) == Spot { y: 0, x: 6 }
  expect sheet.locate(1, each(1, 3, 5), :inlet_left) fails :hole
  expect sheet.locate(2, 2, :inlet_left) fails :hole
  expect sheet.locate(1, 6, :inlet_left) fails :no_such_position(5)
}

test "the outlet's left is the inlet's right" {
  sheet = sheet_of([" o X # o . ."])
  (side, position) =
    each((Side.inlet_left, 2), (Side.outlet_right, 2), (Side.inlet_right, 4), (Side.outlet_left, 4))
  expect sheet.locate(1, position, side) == Spot { y: 0, x: 3 }
  expect sheet.address_of(Spot { y: 0, x: 3 }, side) == (1, position)
  expect sheet.locate(1, each(0, 6, Int.max_value()), side) fails :no_such_position(5)
}
