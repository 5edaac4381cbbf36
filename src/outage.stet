// Reads an outage's list of tubes, and carries it out. Each line is like "plug A 12 7", or
// like "from outlet-left", which sets the side that the following lines count from.
import ./bundles { Bundle, has_distinct_names }
import ./names { bundle_name }
import ./sides { Side, find_side, side_choices }
import ./tubesheet { Cell, Spot, has_address, is_repeated }

const separators = ascii_set(", \t")

pub table Action | done: Str {
  plug           | "plugged"
  restore        | "restored"
}

// The position counts from `side`, or if that's none, in the map's numbering.
pub data Address { bundle: Text, row: Int, position: Int, side: Side? = none }

pub Address is Shown {
  fn text(self) -> Text { "{@bundle} {@row} {@position}" }
}

// What one line of a list says.
pub type Entry = blank | empty_field | malformed | count_from(Side?) | request(Action, Address)

// `bundle` is an index into the map's bundles.
pub data Tube { bundle: Size, spot: Spot }

// `listed_as` is the position that the list gave in its first mention of the tube.
pub data Order { action: Action, tube: Tube, listed_as: Int }

// Holds a message for each line of the list that's refused.
pub data Rejection { messages: List<Text> }

type BadLine { reason: Text }

// Whatever starts a new line has to end a comment, or that would hide the entries that follow.
fn plain_text(list: [u8]) -> Text {
  claim not result.bytes.has('\r')

  // CR LF is one line end, and so is an LF with a form feed after it, where a page begins.
  var text =
    list.utf8_lossy().trim_prefix("\u{feff}").replace("\r\n", "\n").replace("\n\u{c}", "\n")
  for line_end in ["\u{b}", "\u{c}", "\u{85}", "\u{2028}", "\u{2029}"] {
    text = text.replace(line_end, "\n")
  }

  text.replace("\r", "\n")
}

// If an empty field were skipped, the one after it would be taken for the row or the position.
fn has_empty_field(fields: Str) -> Bool {
  trimmed = fields.trim_chars(separators)
  ",\t".bytes.any(delimiter => trimmed.split(delimiter).any(field => field.trim().is_empty()))
}

fn parse_from(words: [Str]) -> Entry? {
  claim result is none | some(:count_from(_))
  claim every side: Side? { (result == :count_from(side)) == says_from(words, side) }

  [first_word, side_word] = words else return none
  if not first_word.equals_no_case_ascii("from") { return none }
  if side_word.equals_no_case_ascii("map") { return :count_from(none) }
  :count_from(try find_side(side_word))
}

fn parse_request(words: [Str], side: Side?) -> Entry? {
  [verb, bundle, row, position] = words else return none
  action = try Action.all.first_where(
    action => verb.equals_no_case_ascii(action.name) or verb.equals_no_case_ascii(action.done)
  )
  :request(action, Address {
    bundle: try bundle_name(bundle),
    row: try row.parse_digits(10),
    position: try position.parse_digits(10),
    side,
  })
}

spec fn is_word_for(word: [u8], action: Action) -> Bool {
  match action {
    :plug => word.equals_no_case_ascii("plug") or word.equals_no_case_ascii("plugged")
    :restore => word.equals_no_case_ascii("restore") or word.equals_no_case_ascii("restored")
  }
}

spec fn is_request(words: [[u8]]) -> Bool {
  words.size == 4
    and (is_word_for(words[0], :plug) or is_word_for(words[0], :restore))
    and words[1].all(byte => byte is 'a'..='z' | 'A'..='Z' | '0'..='9' | '-' | '_' | '.')
    and words[2].parse_digits(10) is not none
    and words[3].parse_digits(10) is not none
}

spec fn says_from(words: [[u8]], side: Side?) -> Bool {
  words.size == 2 and words[0].equals_no_case_ascii("from") and match side {
    none => words[1].equals_no_case_ascii("map")
    some(:inlet_left) => words[1].equals_no_case_ascii("inlet-left")
    some(:inlet_right) => words[1].equals_no_case_ascii("inlet-right")
    some(:outlet_left) => words[1].equals_no_case_ascii("outlet-left")
    some(:outlet_right) => words[1].equals_no_case_ascii("outlet-right")
  }
}

// A line is only skipped if it has no words, and any other entry is just what its words say. `side`
// is the one that the lines above it have set.
spec fn is_read_as(line: Str, side: Side?, entry: Entry) -> Bool {
  fields = line.cut('#').0
  words = fields.replace(",", " ").bytes.word_list()
  match entry {
    :blank => words.size == 0
    :empty_field => words.size > 0 and has_empty_field(fields)
    :malformed => words.size > 0
      and not has_empty_field(fields)
      and not is_request(words)
      and every named: Side? { not says_from(words, named) }
    :count_from(named) => says_from(words, named) and not has_empty_field(fields)
    :request(action, address) => is_request(words)
      and not has_empty_field(fields)
      and is_word_for(words[0], action)
      and address.bundle == words[1].map(byte => byte.upper_ascii())
      and address.row == value_of_digits(words[2], 10)
      and address.position == value_of_digits(words[3], 10)
      and address.side == side
  }
}

fn read_entry(line: Str, side: Side?) -> Entry {
  claim is_read_as(line, side, result)

  fields = line.cut('#').0
  spaced = fields.replace(",", " ")
  words = spaced.words().list()
  if words.is_empty() { return :blank }
  if has_empty_field(fields) { return :empty_field }
  parse_request(words, side) else parse_from(words) else :malformed
}

// The side of the last `from` line among these, or none for the map's numbering.
spec fn side_after(entries: [Entry]) -> Side? {
  last = try entries.last()
  if last is :count_from(side) { side } else { side_after(entries[..entries.size - 1]) }
}

// Returns an entry for each line.
pub fn read_entries(list: [u8]) -> List<Entry> {
  spec lines = plain_text(list).lines()
  claim result.size == lines.size
    and every index, line in lines { is_read_as(line, side_after(result[..index]), result[index]) }

  var entries = List<Entry>(), side: Side? = none
  for index, line in plain_text(list).lines() {
    invariant entries.size == index and side == side_after(entries)
    invariant every done in 0..index {
      is_read_as(lines[done], side_after(entries[..done]), entries[done])
    }

    entry = read_entry(line, side)
    if entry is :count_from(new_side) { side = new_side }
    entries.push(entry)
  }

  entries
}

// The tube is at this address, in a row whose number no other row of its bundle has.
pub spec fn Address.names_spot(self, spot: Spot, bundle: Bundle) -> Bool {
  bundle.name == @bundle
    and has_address(
      bundle.sheet,
      spot,
      @row,
      @position,
      @side else bundle.numbering else :inlet_left,
    )
    and not is_repeated(bundle.sheet, @row)
}

pub spec fn Address.names(self, tube: Tube, bundles: [Bundle]) -> Bool {
  tube.bundle < bundles.size and @names_spot(tube.spot, bundles[tube.bundle])
}

fn find_tube(bundles: [Bundle], address: Address) -> Tube {
  proved require has_distinct_names(bundles)

  // The address names the tube that's found, and no other on the whole map.
  claim if succeeds { address.names(result, bundles) }
  claim every tube: Tube {
    if address.names(tube, bundles) { succeeds and result == tube }
  }

  bundle = bundles.find_where(bundle => bundle.name == address.bundle)
    else fail BadLine { reason: "{address}: the map has no bundle {address.bundle}" }

  side = address.side else bundles[bundle].side()
  spot = bundles[bundle].sheet.locate(address.row, address.position, side) catch miss {
    reason = match miss {
      :no_such_row => "the bundle has no row {address.row}"
      :repeated_row => "more than one row is numbered {address.row}"
      :no_such_position(count) => "the row's positions are 1 to {count}"
      :hole => "that's a hole with no tube"
    }

    fail BadLine { reason: "{address}: {reason}" }
  }

  Tube { bundle, spot }
}

// Each order is for a tube that's on the map, and for a different one.
pub spec fn can_carry_out(orders: [Order], bundles: [Bundle]) -> Bool {
  (every order in orders {
    order.tube.bundle < bundles.size
      and bundles[order.tube.bundle].sheet.at(order.tube.spot) is :tube(_)
  })
    and every later in 0..orders.size {
      every earlier in 0..later { orders[earlier].tube != orders[later].tube }
    }
}

// Each line is blank, sets a side or names a tube, and no tube is both plugged and restored, by
// whichever of its addresses.
pub spec fn is_acceptable(entries: [Entry], bundles: [Bundle]) -> Bool {
  (every entry in entries {
    match entry {
      :blank | :count_from(_) => true
      :empty_field | :malformed => false
      :request(_, address) => any tube: Tube { address.names(tube, bundles) }
    }
  })
    and every tube: Tube {
      not (is_listed(entries, :plug, tube, bundles) and is_listed(entries, :restore, tube, bundles))
    }
}

// Whether some line asks for this action on this tube.
pub spec fn is_listed(entries: [Entry], action: Action, tube: Tube, bundles: [Bundle]) -> Bool {
  any entry in entries {
    entry is :request(asked, address) and asked == action and address.names(tube, bundles)
  }
}

pub spec fn has_order(orders: [Order], action: Action, tube: Tube) -> Bool {
  any order in orders { order.action == action and order.tube == tube }
}

// Returns one order for each tube, however often it's listed. If any line is wrong, it refuses the
// whole list.
pub fn orders_for(entries: [Entry], bundles: [Bundle]) -> List<Order> {
  proved require has_distinct_names(bundles)
  claim succeeds == is_acceptable(entries, bundles)
  claim if succeeds { can_carry_out(result, bundles) }

  // No entry is dropped, swapped or made up.
  claim if succeeds {
    every action: Action, tube: Tube {
      has_order(result, action, tube) == is_listed(entries, action, tube, bundles)
    }
  }

  var orders = List<Order>(), messages = List<Text>()
  var first_mentions = Map<Tube, (Action, Int)>()
  for index, entry in entries {
    invariant every order in orders {
      first_mentions.get(order.tube) is some((action, _)) and action == order.action
    }

    invariant every tube, (action, _) in first_mentions { has_order(orders, action, tube) }
    invariant every order in orders {
      is_listed(entries[..index], order.action, order.tube, bundles)
    }

    invariant if messages.is_empty() {
      every action: Action, tube: Tube {
        if is_listed(entries[..index], action, tube, bundles) { has_order(orders, action, tube) }
      }
    }

    invariant if messages.is_empty() { is_acceptable(entries[..index], bundles) }
    invariant if is_acceptable(entries, bundles) { messages.is_empty() }

    line_number = index + 1
    if entry is :blank | :count_from(_) { continue }
    :request(action, address) = entry else {
      reason = if entry is :empty_field {
        "a field is empty: fill it in or take it out, and use spaces to line up a list"
      } else {
        "expected plug or restore, then a bundle, a row and a position; or from, then map, {side_choices}"
      }

      messages.push("line {line_number}: {reason}")
      continue
    }

    tube = find_tube(bundles, address) catch bad_line {
      messages.push("line {line_number}: {bad_line.reason}")
      continue
    }

    if first_mentions.get(tube) is some((first_action, first_line)) {
      if first_action != action {
        messages.push("line {line_number}: {address}: line {first_line} has it {first_action.done}")
      }
    } else {
      first_mentions[tube] = (action, line_number)
      orders.push(Order { action, tube, listed_as: address.position })
    }
  }

  if not messages.is_empty() { fail Rejection { messages } }
  orders
}

pub fn Tube.cell(self, bundles: [Bundle]) -> Cell { bundles[@bundle].sheet.at(@spot) }

pub fn carry_out(orders: [Order], edit bundles: List<Bundle>) {
  proved require can_carry_out(orders, bundles)
  claim bundles.size == (old bundles).size

  // Each listed tube ends up as the list says.
  claim every order in orders {
    order.tube.cell(bundles) == :tube(if order.action == :plug { :plugged } else { :sound })
  }

  // Nothing else changes.
  claim every tube: Tube {
    if tube.bundle < bundles.size and orders.all(order => order.tube != tube) {
      tube.cell(bundles) == tube.cell(old bundles)
    }
  }

  for order in orders {
    spot = order.tube.spot
    bundles[order.tube.bundle].sheet.lines[spot.y].cells[spot.x] = match order.action {
      :plug => :tube(:plugged)
      :restore => :tube(:sound)
    }
  }
}
