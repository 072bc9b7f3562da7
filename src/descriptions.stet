// What the player has said of the next wave. Whatever is left out is left to chance.
import ./accents { Accent }
import ./lexicons { Lexicon }
import ./names { Style }
import ./places { Place }

pub data Description {
  name: Text? = none,
  words: Lexicon = Lexicon(),
  accent: Accent? = none,
  order: Order? = none,
  // The numbers of the places whose names they are to translate. In this code, to "pick" always
  // means that, and a suggested name is "taken".
  picked: Set<Int> = Set(),
}

pub fn Description.picks(self, place: Place) -> Bool { @picked.has(place.site.number) }

// Reads a meaning and the word for it, and returns them in lower case. A meaning can't have an
// apostrophe, since that's taken for somebody's name.
pub fn parse_entry(typed: Str) -> (Text, Text)? {
  (first, rest) = typed.cut_in(ascii_set(" \t"))
  meaning = try names.parse_word(first)
  spelling = try names.parse_word(try rest)
  if meaning.contains("'") { return none }
  (meaning.lower_ascii(), spelling.lower_ascii())
}

expect parse_entry(each("hill amon", "HILL: \t Amôn.", "'hill' ‘amon’", "hill - amon"))
  == ("hill", "amon")

expect parse_entry(each("", "hill-top", "hill-top amon", "hill amon-hen", "hill '", "o’er ar"))
  is none

// The ways to write Goat Hill.
pub table Order         | example: Str | is_head_first: Bool | is_hyphenated: Bool {
  head_last             | "Goat Hill"  | false               | false
  head_first            | "Hill Goat"  | true                | false
  head_last_hyphenated  | "Goat-Hill"  | false               | true
  head_first_hyphenated | "Hill-Goat"  | true                | true
}

pub fn Order.style(self) -> Style {
  Style { is_head_first: @is_head_first, is_hyphenated: @is_hyphenated }
}

pub fn parse_order(typed: Str) -> Order? {
  example = typed.words().list().join(" ")
  Order.all.first_where(order => order.example.equals_no_case_ascii(example))
}

test "an order writes Goat Hill as its example does" {
  order = each(Order.all)
  expect names.Name { ..names.parse("Goat Hill"), style: order.style() }.written() == order.example
  expect parse_order(order.example.upper_ascii().replace(" ", " \t ")) == order
}

expect parse_order(each("", "hill", "goat - hill", "hillgoat", "hill goat goat", "cat creek"))
  is none
