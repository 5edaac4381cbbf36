// Reads which side a map counts its positions from. [numbering: outlet-left] is for the whole
// condenser, and [B numbering: inlet-right] for one bundle.
import ./brackets { Bracket, Span }
import ./names { bundle_name, is_name_character }
import ./sides { Side, find_side, side_choices }

const word_breaks = ascii_set(" \t:")

// `bundle` is none if it's for the whole condenser.
pub data Setting { bundle: Text?, side: Side, span: Span }

fn is_keyword(word: [u8]) -> Bool { word.equals_no_case_ascii("numbering") }

// Punctuation doesn't hide the word, and nor does a side that a lost colon has joined to it.
fn has_keyword(word: [u8]) -> Bool {
  word.lower_ascii().split_where(byte => not is_name_character(byte)).any(part => {
    part.strip_prefix("numbering") is some(rest)
      and (rest.is_empty() or find_side(rest) is not none)
  })
}

// If a broken setting passed for a note, a list would plug the wrong tubes.
fn is_meant_as_setting(inside: [u8]) -> Bool {
  inside.split_in(word_breaks).filter(word => not word.is_empty()).first_items(2).any(has_keyword)
}

// Returns none unless the bracket is about the numbering.
fn read_setting(bracket: Bracket, names: [Text]) -> Setting? {
  Bracket { span, inside, is_closed, .. } = bracket
  if not is_meant_as_setting(inside) { return none }

  (label, field) = inside.cut(':')
  words = label.words().list()
  if not is_closed or field is none or words.size > 2 or not words.last_items(1).any(is_keyword) {
    fail bracket.flaw("expected [numbering: SIDE] or [BUNDLE numbering: SIDE]: put a note in ( )")
  }

  bracket.refuse_in_parentheses("numbering")

  side = find_side(inside[label.size + 1..].trim())
    else fail bracket.flaw("a numbering's side is {side_choices}")
  if words.size == 1 { return Setting { bundle: none, side, span } }
  if bundle_name(words[0]) is some(bundle) and names.has(bundle) {
    return Setting { bundle, side, span }
  }

  fail bracket.flaw("this numbering is for a bundle that isn't on the map")
}

// `names` are those of the map's bundles.
pub fn read_settings(brackets: [Bracket], names: [Text]) -> List<Setting> {
  var settings = List<Setting>()
  for bracket in brackets {
    setting = read_setting(bracket, names) else continue
    if settings.first_where(other => other.bundle == setting.bundle) is some(first) {
      fail bracket.flaw("this numbering is already set, at {first.span.opening()}")
    }

    settings.push(setting)
  }

  settings
}

// A bundle's own setting wins over the condenser's.
pub fn numbering_of(bundle: Text, settings: [Setting]) -> Side? {
  settings.first_where(setting => setting.bundle == bundle)?.side
    else settings.first_where(setting => setting.bundle is none)?.side
}
