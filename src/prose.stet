// Small tools for putting English on an 80-column terminal.
import unicode/wrapping

const line_width = 78

// Wraps a paragraph. `label` begins its first line, and the other lines are indented to match.
pub fn wrap(text: Str, label: Str = "") -> Text {
  rows = wrapping.at_spaces(text, F64(line_width - label.size), word => F64(word.char_count()))
  label + rows.join("\n" + " ".repeat(label.size))
}

// The capital goes on the first letter, even if an apostrophe comes before it.
pub fn capitalize(text: Str) -> Text {
  at = text.bytes.find_where(byte => byte.is_letter()) else return text
  text[..at + 1].upper_ascii() + text[at + 1..]
}

// Joins items as in "a, b and c".
pub fn listed(items: [Text]) -> Text {
  if items.size <= 2 { return items.join(" and ") }
  "{items[..items.size - 1].join(", ")} and {items[items.size - 1]}"
}

// Refers to places as in "no. 1 and no. 2".
pub fn listed_places(numbers: [Int]) -> Text { listed(numbers.map(number => "no. {number}")) }

expect listed_places([3]) == "no. 3" and listed_places([1, 2, 15]) == "no. 1, no. 2 and no. 15"
expect listed(["a"]) == "a" and listed(["a", "b", "c"]) == "a, b and c"
expect wrap("word ".repeat(16), "1. ") == "1. {"word ".repeat(14)}word\n   word"
expect capitalize("the goat") == "The goat" and capitalize("") == ""
expect capitalize("'arry's") == "'Arry's" and capitalize("o'er") == "O'er"
