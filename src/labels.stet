// Reads a total's label. A good one is a measure, alone or after "row" or the name of a bundle on
// the map, as in "plugged", "row inspect" or "A tubes".
import ./bundles { Bundle }
import ./names { bundle_name }
import ./tubesheet { Measure }

// Whose tubes are counted. A bundle is an index into the map's list of them.
pub type Subject = condenser | bundle(Size) | row

pub type Label = blank | unknown_measure | unknown_subject | good(Subject, Measure)

fn find_measure(word: [u8]) -> Measure? {
  Measure.all.first_where(measure => word.equals_no_case_ascii(measure.name))
}

fn find_bundle(word: [u8], bundles: [Bundle]) -> Size? {
  name = try bundle_name(word)
  bundles.find_where(bundle => bundle.name == name)
}

// `words` are those of the label that come before its measure.
fn find_subject(words: [[u8]], bundles: [Bundle]) -> Subject? {
  claim if result is some(subject) {
    match subject {
      :condenser => words.size == 0
      :bundle(index) => words.size == 1
        and index < bundles.size
        and bundles[index].name == words[0].map(byte => byte.upper_ascii())
      :row => words.size == 1 and words[0].equals_no_case_ascii("row")
    }
  }

  match words {
    [] => :condenser
    [word] if word.equals_no_case_ascii("row") => :row
    [word] => :bundle(try find_bundle(word, bundles))
    else => none
  }
}

pub fn read_label(text: [u8], bundles: [Bundle]) -> Label {
  claim (result is :blank) == (text.word_list().size == 0)
  claim if result is :good(_, measure) {
    text.word_list().last() is some(word) and word.equals_no_case_ascii(measure.name)
  }

  words = text.words().list()
  last_word = words.last() else return :blank
  measure = find_measure(last_word) else return :unknown_measure
  subject = find_subject(words[..words.size - 1], bundles) else return :unknown_subject
  :good(subject, measure)
}
