expect parse("goat hill").written() == "Goat Hill"
expect parse("the hill of the McKays").written() == "The Hill of the McKays"
expect parse(" St. Zoë’s   half-moon! ").written() == "St Zoe's Half Moon"
expect parse("Goat HILL").parts.map(part => part.meaning) == ["goat", "hill"]
expect parse("'goat hill'").written() == "Goat Hill"

expect parse(each("Goat Hill (North)", "Goat Hill: North", "“Goat Hill”—North…")).written()
  == "Goat Hill North"

expect parse(each("", " - ", "'")) fails Unsayable.no_letters
expect parse(each("Hill 60", "丘", "Goat\u{1b}[2J")) fails Unsayable.strange_marks

test "a name is written in its language's order, with its fossils run together" {
  var name = parse("upper goat hill hill")
  for at in 1..=2 { name.parts[at].is_fossil = true }
  expect name.written() == "Upper Goathill Hill"

  name.style = Style { is_head_first: true, is_hyphenated: true }
  expect name.written() == "Hill-Hillgoat-Upper" and name.letters() == "hillhillgoatupper"
}

// The apostrophes in these belong to their words, even at the start or the end of the name.
table Sample | text: Str {
  plain      | "Goat Hill"
  possessive | "Mabel's Creek"
  plural     | "Creek of the Sailors'"
  clipped    | "'Twixt the Hills"
  both_ends  | "Rock 'N' Roll"
}

test "a name keeps its own apostrophes" {
  text = each(Sample.all).text
  expect parse(text).written() == text
}

test "a name is the same in quotation marks, wherever its full stop is" {
  text = each(Sample.all).text
  (open, close) = each(("'", "'"), ("\"", "\""), ("’", "’"), ("‘", "’"), ("“", "”"), ("«", "»"))
  quoted = each("{open}{text}{close}", "{open}{text}.{close}", " {open}{text}{close}. ")
  expect parse(quoted) == parse(text)
}

// Between them, these have every mark on a keyboard, and those that a word processor puts in.
const punctuation = `!"()*,-./:;?[\]_{}¡¿«»‹›„“”‐‑–—…·•`
const apostrophes = "'‘’"
const signs = "#$%&+<=>@^`|~£€°×"

test "every mark is dropped as punctuation, kept as an apostrophe or refused as a sign" {
  for mark in punctuation.chars {
    expect parse("{mark}Goat{mark}Hill {mark}") == parse("Goat Hill")
    expect parse("{mark}") fails Unsayable.no_letters
  }

  for mark in apostrophes.chars { expect parse("Goat{mark}s Hill").written() == "Goat's Hill" }
  for mark in signs.chars {
    expect parse("Goat {mark} Hill") fails Unsayable.strange_marks
  }

  for byte in u8('!')..=u8('~') {
    is_listed = [punctuation, apostrophes, signs].any(marks => marks.bytes.has(byte))
    expect is_listed or byte.is_letter() or byte.is_digit()
  }
}
