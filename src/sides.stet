// The sides that a row's positions can count from. Each names a view, and the end of the row at
// which position 1 is drawn in that view.

// The outlet is the inlet's mirror image, so its left is the inlet's right.
pub table Side | label: Str     | starts_at_inlet_left: Bool {
  inlet_left   | "inlet-left"   | true
  inlet_right  | "inlet-right"  | false
  outlet_left  | "outlet-left"  | false
  outlet_right | "outlet-right" | true
}

pub const side_choices = "inlet-left, inlet-right, outlet-left or outlet-right"

pub fn find_side(word: [u8]) -> Side? {
  Side.all.first_where(side => word.equals_no_case_ascii(side.label))
}

// The command line spells a side just as a map does.
pub Side is Shown {
  fn text(self) -> Text { @label }
}

pub Side is FromText {
  misfit = "must be {side_choices}"

  fn read(text: Str) -> Side? { find_side(text) }
}
