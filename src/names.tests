expect parse("goat hill").written() == "Goat Hill"
expect parse("the hill of the McKays").written() == "The Hill of the McKays"
expect parse(" St. Zoë’s   half-moon! ").written() == "St Zoe's Half Moon"
expect parse("Goat HILL").parts.map(part => part.meaning) == ["goat", "hill"]
expect parse("'goat hill'").written() == "Goat Hill"

expect parse(each("Goat Hill (North)", "Goat Hill: North", "“Goat Hill”—North…")).written()
  == "Goat Hill North"

expect parse(each("", " - ", "'")) fails Unsayable.no_letters
expect parse(each("Hill 60", "丘", "Goat\u{1b}[2J")) fails Unsayable.strange_marks

test "a name is written in its language's order, with its fossils run together" {
  var name = parse("upper goat hill hill")
  for at in 1..=2 { name.parts[at].is_fossil = true }
  expect name.written() == "Upper Goathill Hill"

  name.style = Style { is_head_first: true, is_hyphenated: true }
  expect name.written() == "Hill-Hillgoat-Upper" and name.letters() == "hillhillgoatupper"
}

// The apostrophes in these belong to their words, even at the start or the end of the name.
table Sample | text: Str {
  plain      | "Goat Hill"
  possessive | "Mabel's Creek"
  plural     | "Creek of the Sailors'"
  clipped    | "'twixt the Hills"
  both_ends  | "Rock 'n' Roll"
}

test "a name keeps its own apostrophes" {
  text = each(Sample.all).text
  expect parse(text).written() == text
}

test "a name is the same in quotation marks, wherever its full stop is" {
  text = each(Sample.all).text
  (open, close) = each(("'", "'"), ("\"", "\""), ("’", "’"))
  quoted = each("{open}{text}{close}", "{open}{text}.{close}", " {open}{text}{close}. ")
  expect parse(quoted) == parse(text)
}
