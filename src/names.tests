// The proofs take `name_key` on trust, so only these tests say when two names are the same.

table Letter | small: Str | capital: Str {
  j          | "j"        | "J"
  r          | "r"        | "R"
  e          | "e"        | "E"
  e_acute    | "\u{e9}"   | "E\u{301}"
  zhe        | "ж"        | "Ж"
  ka         | "क"        | "क"
  vowel_i    | "\u{93f}"  | "\u{93f}"
  seven      | "7"        | "7"
}

// What a keyboard, a phone or a pasted document may put between two letters.
table Filler       | text: Str {
  nothing          | ""
  space            | " "
  line_break       | "\n"
  no_break_space   | "\u{a0}"
  full_stop        | "."
  comma            | ", "
  apostrophe       | "'"
  curly_apostrophe | "’"
  hyphen           | "-"
  dash             | "–"
  soft_hyphen      | "\u{ad}"
  zero_width_space | "\u{200b}"
  direction_mark   | "\u{200e}"
  variant_selector | "\u{fe0f}"
}

data Stroke { letter: Letter, is_capital: Bool, filler: Filler }

fn typed(strokes: [Stroke]) -> Text {
  strokes
    .map(it => "{if it.is_capital { it.letter.capital } else { it.letter.small }}{it.filler.text}")
    .join("")
}

fn plain(letters: [Letter]) -> Text { letters.map(it => it.small).join("") }

test "capitals, spacing and punctuation make no difference to a name" (strokes: List<Stroke>) {
  expect name_key(typed(strokes)) == name_key(plain(strokes.map(it => it.letter)))
}

test "every letter, digit and accent makes a difference" (first: [Letter; 2], second: [Letter; 2]) {
  expect (name_key(plain(first)) == name_key(plain(second))) == (first == second)
}
