// A name, and the parts that it's made of.
import unicode
import ./prose { capitalize }

// `meaning` is the lower-case English word that the part stands for.
pub data Part { spelling: Text, meaning: Text }

pub data Name { parts: List<Part> } where parts.size > 0

pub table Unsayable | reason: Str {
  no_letters        | "A name needs at least one letter."
  strange_marks     | "Spell it out in the letters a to z, so that the settlers can try to say it."
}

const separators = ascii_set(" \t-,.!?\"")
const little_words: List<Text> = ["a", "an", "and", "at", "by", "in", "of", "on", "the", "to"]

// Reads a name as the player typed it. Accents and punctuation are dropped, but not apostrophes.
pub fn parse(typed: Str) -> Name {
  var plain = ""
  for c in unicode.nfd(typed).replace("’", "'").chars {
    is_accent = 0x300 <= Int(c) <= 0x36f
    if not is_accent { plain.push_char(c) }
  }

  if not plain.bytes.all(b => b.is_letter() or b == '\'' or separators.has(b)) {
    fail Unsayable.strange_marks
  }

  words = plain.split_in(separators).filter(word => word.bytes.any(b => b.is_letter()))
  if words.is_empty() { fail Unsayable.no_letters }
  Name { parts: words.map(english) }
}

pub fn english(word: Str) -> Part { Part { spelling: word, meaning: word.lower_ascii() } }

pub fn Part.is_little(self) -> Bool { little_words.has(@meaning) }

pub fn Name.written(self) -> Text {
  capitalize(
    @parts
      .map(part => if part.is_little() { part.spelling } else { capitalize(part.spelling) })
      .join(" ")
  )
}

// Two names are the same if they have the same letters in the same order.
pub fn Name.letters(self) -> Text { @written().lower_ascii().replace(" ", "").replace("'", "") }

pub fn Name.has_meaning(self, meaning: Str) -> Bool { @parts.any(part => part.meaning == meaning) }

pub fn Name.qualified(self, take qualifier: Part) -> Name {
  var longer = copy self
  longer.parts.insert(0, qualifier)
  longer
}
