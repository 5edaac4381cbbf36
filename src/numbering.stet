// Reads which side a map counts its positions from. [numbering: outlet-left] is for the whole
// condenser, and [B numbering: inlet-right] for one bundle.
import ./names { bundle_name, is_name_character }
import ./page { Page, Place }
import ./parentheses { in_parentheses, may_be_a_note }
import ./sides { Side, find_side, side_choices }

const word_breaks = ascii_set(" \t:")

// `bundle` is none if it's for the whole condenser.
pub data Setting { bundle: Text?, side: Side, place: Place }

fn is_keyword(word: [u8]) -> Bool { word.equals_no_case_ascii("numbering") }

// Punctuation doesn't hide the word, and nor does a side that a lost colon has joined to it.
fn has_keyword(word: [u8]) -> Bool {
  word.lower_ascii().split_where(byte => not is_name_character(byte)).any(part => {
    part.strip_prefix("numbering") is some(rest)
      and (rest.is_empty() or find_side(rest) is not none)
  })
}

// If a broken setting passed for a note, a list would plug the wrong tubes.
fn is_meant_as_setting(inside: [u8]) -> Bool {
  inside.split_in(word_breaks).filter(word => not word.is_empty()).first_items(2).any(has_keyword)
}

// `rest` follows the bracket at `place`, up to the next [ or the line's end. Returns none unless
// it's about the numbering.
fn read_setting(rest: [u8], place: Place, is_in_parentheses: Bool, names: [Text]) -> Setting? {
  (inside, after) = rest.cut(']')
  if not is_meant_as_setting(inside) { return none }

  (label, field) = inside.cut(':')
  words = label.words().list()
  if after is none or field is none or words.size > 2 or not words.last_items(1).any(is_keyword) {
    fail place.flaw("expected [numbering: SIDE] or [BUNDLE numbering: SIDE]: put a note in ( )")
  }

  if is_in_parentheses { fail place.flaw("this numbering {may_be_a_note}") }

  side = find_side(inside[label.size + 1..].trim())
    else fail place.flaw("a numbering's side is {side_choices}")
  if words.size == 1 { return Setting { bundle: none, side, place } }
  if bundle_name(words[0]) is some(bundle) and names.has(bundle) {
    return Setting { bundle, side, place }
  }

  fail place.flaw("this numbering is for a bundle that isn't on the map")
}

// `names` are those of the map's bundles.
pub fn find_settings(page: Page, names: [Text]) -> List<Setting> {
  var settings = List<Setting>()
  for line, columns in page.lines {
    is_in_parentheses = in_parentheses(columns)
    for column, byte in columns {
      if byte != '[' { continue }
      place = Place { line, column }
      rest = columns[column + 1..].cut('[').0
      setting = read_setting(rest, place, is_in_parentheses[column], names) else continue
      if settings.first_where(other => other.bundle == setting.bundle) is some(first) {
        fail place.flaw("this numbering is already set, at {first.place}")
      }

      settings.push(setting)
    }
  }

  settings
}

// A bundle's own setting wins over the condenser's.
pub fn numbering_of(bundle: Text, settings: [Setting]) -> Side? {
  settings.first_where(setting => setting.bundle == bundle)?.side
    else settings.first_where(setting => setting.bundle is none)?.side
}
