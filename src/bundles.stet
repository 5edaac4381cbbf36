// Joins each bundle's two end views into one tubesheet, and draws both views from it.
import ./numbering { Setting, numbering_of }
import ./page { Flaw, Page, Place }
import ./sides { Side }
import ./tubesheet { Cell, Spot, Tubesheet }
import ./views { End, Frame, View, stands_for }

// `numbering` is none unless the map sets it, for this bundle or for the whole condenser.
pub data Bundle { name: Text, inlet: Frame, outlet: Frame, sheet: Tubesheet, numbering: Side? }

// The side that the map counts this bundle's positions from.
pub fn Bundle.side(self) -> Side { @numbering else :inlet_left }

// Where a spot is drawn in one of the views. The outlet is the inlet flipped left to right.
pub fn Bundle.place(self, end: End, spot: Spot) -> Place {
  match end {
    :inlet => Place { line: @inlet.top + spot.y, column: @inlet.left + spot.x }
    :outlet => Place {
      line: @outlet.top + spot.y,
      column: @outlet.left + @outlet.width - 1 - spot.x,
    }
  }
}

// The symbol in the outlet view that's opposite the one at `y` and `x` in the inlet view.
pub spec fn Bundle.far_symbol(self, page: Page, y: Int, x: Int) -> u8 {
  @outlet.symbol(page, y, @outlet.width - 1 - x)
}

// The inlet view shows the sheet, and the outlet view shows its mirror image, apart from any `?`.
pub spec fn Bundle.is_read_from(self, page: Page) -> Bool {
  @inlet.shows(page, @sheet)
    and @outlet.height == @inlet.height
    and @outlet.width == @inlet.width
    and every y, line in @sheet.lines {
      every x, cell in line.cells {
        if cell is :tube(:sound | :inspect) {
          @far_symbol(page, y, x) is 'o' | '?'
        } else {
          stands_for(@far_symbol(page, y, x), cell)
        }
      }
    }
}

// The inlet view shows the sheet, and each tube in either view is opposite one with the same mark.
pub spec fn Bundle.is_shown_on(self, page: Page) -> Bool {
  @is_read_from(page) and every y in 0..@inlet.height {
    every x in 0..@inlet.width {
      near = @inlet.symbol(page, y, x)
      far = @far_symbol(page, y, x)
      if near is 'o' | 'X' | '?' or far is 'o' | 'X' | '?' { near == far }
    }
  }
}

// An inspection mark is worked out afresh in each run, so the views needn't agree on it yet.
table describe(cell: Cell) -> Str {
  :gap            => "a gap"
  :support        => "a support"
  :hole           => "a hole"
  :tube(:plugged) => "a plugged tube"
  :tube(_)        => "a sound tube"
}

// Refuses views that disagree, since nothing says which of them is right.
fn join(inlet: View, outlet: View, numbering: Side?) -> Bundle {
  claim if succeeds {
    result.name == inlet.bundle and result.inlet == inlet.frame and result.outlet == outlet.frame
  }

  claim every page: Page {
    if succeeds
        and inlet.frame.shows(page, inlet.drawn)
        and outlet.frame.shows(page, outlet.drawn) {
      result.is_read_from(page)
    }
  }

  (height, width) = (inlet.frame.height, inlet.frame.width)
  if outlet.frame.height != height or outlet.frame.width != width {
    fail outlet.frame.corner()
      .flaw("this frame isn't the same size as the inlet's, at {inlet.frame.corner()}")
  }

  bundle = Bundle {
    name: inlet.bundle,
    inlet: inlet.frame,
    outlet: outlet.frame,
    sheet: inlet.drawn,
    numbering,
  }

  for y, line in inlet.drawn.lines {
    twin_line = outlet.drawn.lines[y]
    for x, cell in line.cells {
      (here, there) = (describe(cell), describe(twin_line.cells[width - 1 - x]))
      if here != there {
        spot = Spot { y, x }
        fail bundle.place(:inlet, spot).flaw(
          "the inlet view has {here}, but the outlet view has {there} at {bundle.place(:outlet, spot)}"
        )
      }
    }

    if line.row is some(row) and twin_line.row is some(twin_row) and row != twin_row {
      fail Place { line: outlet.frame.top + y, column: outlet.frame.left - 1 }.flaw(
        "row {twin_row} is row {row} in the inlet view"
      )
    }
  }

  bundle
}

pub spec fn has_distinct_names(bundles: [Bundle]) -> Bool {
  every later in 0..bundles.size {
    every earlier in 0..later { bundles[earlier].name != bundles[later].name }
  }
}

pub spec fn Bundle.has_view(self, view: View) -> Bool {
  @name == view.bundle and view.frame == if view.end == :inlet { @inlet } else { @outlet }
}

pub type ViewsByTitle = Map<(Text, End), View>

pub spec fn has_right_titles(views: ViewsByTitle) -> Bool {
  every (name, end), view in views { view.bundle == name and view.end == end }
}

pub fn index_by_title(take found: List<View>) -> ViewsByTitle {
  // It holds just the views that were found, each under its own title.
  claim if succeeds {
    has_right_titles(result)
      and (every view in old found { result.get((view.bundle, view.end)) == view })
      and every _, view in result { (old found).has(view) }
  }

  var views = ViewsByTitle()
  for view in take found {
    key = (view.bundle, view.end)
    if views.get(key) is some(first) {
      fail view.frame.corner()
        .flaw("bundle {view.bundle} already has an {view.end} view, at {first.frame.corner()}")
    }

    views[key] = view
  }

  if views.is_empty() {
    fail Flaw { message: "no frame has a title such as +- Bundle A inlet -+" }
  }

  views
}

pub fn pair_views(views: ViewsByTitle, settings: [Setting]) -> List<Bundle> {
  proved require has_right_titles(views)
  claim if succeeds { has_distinct_names(result) }
  claim every page: Page {
    if succeeds and every _, view in views { view.frame.shows(page, view.drawn) } {
      every bundle in result { bundle.is_read_from(page) }
    }
  }

  claim if succeeds {
    every _, view in views {
      any bundle in result { bundle.has_view(view) }
    }
  }

  var bundles = List<Bundle>()
  for (name, end), view in views {
    invariant every (done, _), known in views {
      if views.has((done, :inlet)) and not _rest.has((done, :inlet)) {
        any bundle in bundles { bundle.has_view(known) }
      }
    }

    invariant every bundle in bundles { not _rest.has((bundle.name, :inlet)) }

    other_end: End = if end == :inlet { :outlet } else { :inlet }
    twin = views.get((name, other_end))
      else fail view.frame.corner().flaw("bundle {name} has no {other_end} view")
    if end == :inlet { bundles.push(join(view, twin, numbering_of(name, settings))) }
  }

  bundles
}

// The byte at `offset` is where one of the two views draws a tube.
pub spec fn Bundle.has_tube_at(self, page: Page, offset: Int) -> Bool {
  any spot: Spot {
    @sheet.at(spot) is :tube(_)
      and (page.offset(@inlet.top + spot.y, @inlet.left + spot.x) == offset
        or page.offset(@outlet.top + spot.y, @outlet.left + @outlet.width - 1 - spot.x) == offset)
  }
}

// They have the same frames, and tubes at the same spots, whatever their marks.
pub spec fn Bundle.has_tubes_of(self, other: Bundle) -> Bool {
  @inlet == other.inlet and @outlet == other.outlet and every spot: Spot {
    (@sheet.at(spot) is :tube(_)) == (other.sheet.at(spot) is :tube(_))
  }
}

// Wherever `after` draws a tube on `page`, the file that was first read had a tube's mark.
pub proof fn tubes_are_marks(before: Bundle, after: Bundle, first: Page, page: Page) {
  require first.is_in_step()
    and before.is_read_from(first)
    and after.has_tubes_of(before)
    and page.has_layout_of(first)
  claim every offset, byte in first.bytes {
    if after.has_tube_at(page, offset) {
      before.has_tube_at(first, offset) and byte is 'o' | 'X' | '?'
    }
  }
}

spec fn Bundle.changes_only_its_tubes(self, before: Page, after: Page) -> Bool {
  after.has_layout_of(before) and every offset, byte in after.bytes {
    byte == before.bytes[offset] or (byte is 'o' | 'X' | '?' and @has_tube_at(before, offset))
  }
}

// Types each tube's mark into both views.
pub fn Bundle.draw(self, edit page: Page) {
  claim @changes_only_its_tubes(old page, page)

  for y, line in @sheet.lines {
    invariant @changes_only_its_tubes(old page, page)

    for x, cell in line.cells {
      :tube(mark) = cell else continue
      page.type_over(@place(:inlet, Spot { y, x }), mark.symbol)
      page.type_over(@place(:outlet, Spot { y, x }), mark.symbol)
    }
  }
}

// Whether both views show each tube's mark.
pub fn Bundle.is_drawn_on(self, page: Page) -> Bool {
  claim if @is_read_from(page) { result == @is_shown_on(page) }

  for y, line in @sheet.lines {
    for x, cell in line.cells {
      :tube(mark) = cell else continue
      if End.all.any(end => page.at(@place(end, Spot { y, x })) != mark.symbol) { return false }
    }
  }

  true
}

// The tubes that have a `?` in one view and not in the other, which is all that `join` lets differ.
pub fn Bundle.half_marked_spots(self, page: Page) -> Set<Spot> {
  var spots = Set<Spot>()
  for y, line in @sheet.lines {
    for x, cell in line.cells {
      spot = Spot { y, x }
      if cell.is_tube() and page.at(@place(:inlet, spot)) != page.at(@place(:outlet, spot)) {
        spots.add(spot)
      }
    }
  }

  spots
}
