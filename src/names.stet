// How the names of parishes and people are compared.
import unicode

// Names are the same whatever their capitals, spacing and punctuation.
pub fn name_key(name: Str) -> Text {
  var spelling = ""
  for c in name.chars {
    if is_spelling(c) { spelling.push_char(c) }
  }

  unicode.name_key(spelling)
}

fn is_spelling(c: Char) -> Bool {
  (unicode.is_letter(c) or unicode.is_digit(c) or unicode.mark_category(c) is not none)
    and not unicode.is_default_ignorable(c)
}
