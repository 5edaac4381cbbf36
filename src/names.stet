// What a bundle can be named, in its titles, totals and setting, and in a list.

pub fn is_name_character(byte: u8) -> Bool {
  byte.is_letter() or byte.is_digit() or byte is '-' | '_' | '.'
}

// Returns the name in capitals, since "a" and "A" are the same bundle.
pub fn bundle_name(word: [u8]) -> Text? {
  claim (result is not none)
    == word.all(byte => byte is 'a'..='z' | 'A'..='Z' | '0'..='9' | '-' | '_' | '.')
  claim if result is some(name) { name == word.map(byte => byte.upper_ascii()) }

  if not word.all(byte => is_name_character(byte)) { return none }
  word.upper_ascii().into_text()
}
