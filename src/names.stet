// How the names of parishes and outside examiners are compared.
import unicode

// Names are the same whatever their capitals, spacing and full stops.
pub fn name_key(name: Str) -> Text {
  spaced = name.replace(".", " ")
  unicode.name_key(spaced.words().list().join(" "))
}
