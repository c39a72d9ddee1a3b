// Decides which spellings are one person or one job. Two match if they have the same key, and
// people are sorted by it.
import unicode

// Drops case, and what a reader can't see: the kind and number of spaces, and invisible characters.
pub fn match_key(name: Str) -> Text {
  var visible = ""
  for char in name.chars {
    if not unicode.is_default_ignorable(char) { visible.push_char(char) }
  }

  key = unicode.name_key(unicode.words(visible).join(" "))
  if key.is_ascii() { key } else { with_plain_i_and_apostrophe(key) }
}

// Turkish pairs I with ı and İ with i, so all four have to match. By now İ is an i with a combining
// dot, which may come after another accent.
fn with_plain_i_and_apostrophe(key: Str) -> Text {
  var plain = "", is_on_i = false
  for char in unicode.nfd(key).chars {
    if unicode.category(char) != :nonspacing_mark { is_on_i = char is 'i' | 'ı' }
    match char {
      '\u{307}' if is_on_i => {}
      'ı' => plain.push('i')
      '‘' | '’' => plain.push('\'')
      else => plain.push_char(char)
    }
  }

  unicode.nfc(plain)
}
