// A name, and the parts that it's made of.
import unicode
import ./prose { capitalize }
import ./sounds { Sound }
import ./vocabulary

pub const english_name = "English"

// `meaning` is the lower-case English for what the part meant in its `language`. A fossil is a part
// that has been borrowed for its sound, so that only the gazetteer still knows what it means.
pub data Part {
  spelling: Text,
  sounds: List<Sound>,
  meaning: Text,
  language: Text,
  is_fossil: Bool = false,
}

// The part is a living word of this language, with this meaning.
pub spec fn Part.is_word(self, meaning: Str, language: Str) -> Bool {
  not @is_fossil and @meaning == meaning and @language == language
}

// A word with an apostrophe, such as "Mabel's", is taken for somebody's name, which no language has
// a word for.
pub fn Part.is_personal(self) -> Bool { @meaning.contains("'") }

// A language that's head first says "Hill Goat".
pub data Style { is_head_first: Bool = false, is_hyphenated: Bool = false }

// The parts are kept in English order, whatever the style.
pub data Name { parts: List<Part>, style: Style = Style {} } where parts.size > 0

// Every part that isn't a fossil is a word of this language.
pub spec fn Name.is_in(self, language: Str) -> Bool {
  every part in @parts { part.is_fossil or part.language == language }
}

pub table Unsayable | reason: Str {
  no_letters        | "A name needs at least one letter."
  strange_marks     | "Spell it out in the letters a to z, so that the settlers can try to say it."
}

// Reads a name as the player typed it. Accents and punctuation are dropped, but not apostrophes.
pub fn parse(typed: Str) -> Name {
  claim if succeeds { result.is_in(english_name) }

  var plain = ""
  for c in unicode.nfd(typed).chars {
    match c {
      'a'..='z' | 'A'..='Z' => plain.push_char(c)
      '\'' | '‘' | '’' => plain.push('\'')
      '\u{300}'..='\u{36f}' => {}  // These are the accents.
      else => if is_separator(c) { plain.push(' ') } else { fail Unsayable.strange_marks }
    }
  }

  words = unquoted(plain).words().filter(word => word.bytes.any(b => b.is_letter()))
  if words.is_empty() { fail Unsayable.no_letters }
  Name { parts: words.map(english) }
}

// Reads what the player typed as it would a name. Returns none unless that makes just one word.
pub fn parse_word(typed: Str) -> Text? {
  name = parse(typed) catch _ { return none }
  if name.parts.size == 1 { name.parts[0].spelling } else { none }
}

// Unicode counts a few signs as punctuation, but they stand for words, which mustn't be dropped.
fn is_separator(c: Char) -> Bool {
  is_punctuation = unicode.category(c).label.starts_with("P") and c is not '#' | '%' | '&' | '@'
  is_punctuation or c is ' ' | '\t'
}

// A pair of apostrophes round a whole name are really quotation marks.
fn unquoted(text: Str) -> Str { text.trim().strip_prefix("'")?.strip_suffix("'") else text }

pub fn english(word: Str) -> Part {
  Part {
    spelling: word,
    sounds: sounds.read_english(word),
    meaning: word.lower_ascii(),
    language: english_name,
  }
}

// The parts in the order that they're said.
pub fn Name.spoken(self) -> List<Part> {
  if @style.is_head_first { @parts.reversed() } else { @parts }
}

pub fn from_spoken(take spoken: List<Part>, style: Style) -> Name {
  Name { parts: if style.is_head_first { spoken.reversed() } else { spoken }, style }
}

// Fossils run together, since nobody knows where one ends and the next begins.
pub fn Name.written(self) -> Text {
  var text = "", follows_fossil = false
  for part in @spoken() {
    is_fused = part.is_fossil and follows_fossil
    is_little = not part.is_fossil and vocabulary.role(part.meaning) == :little
    if not text.is_empty() and not is_fused {
      text.push(if @style.is_hyphenated { '-' } else { ' ' })
    }

    text.add(if is_fused or is_little { part.spelling } else { capitalize(part.spelling) })
    follows_fossil = part.is_fossil
  }

  capitalize(text)
}

// Two names are the same if they have the same letters in the same order.
pub fn Name.letters(self) -> Text { letters_of(@spoken().map(part => part.spelling).join("")) }

// Capitals and apostrophes don't tell two spellings apart.
pub fn letters_of(spelling: Str) -> Text { spelling.lower_ascii().replace("'", "") }

// What the name means to those who use it, in English order. Its fossils mean nothing to them.
pub fn Name.meanings(self) -> List<Text> {
  @parts.filter(part => not part.is_fossil).map(part => part.meaning)
}

pub fn Name.gloss(self) -> Text { @meanings().join(" ") }

pub fn Name.has_meaning(self, meaning: Str) -> Bool { @parts.any(part => part.meaning == meaning) }

// The locals can explain every part, and any language has a word for it.
pub fn Name.is_teachable(self) -> Bool {
  @parts.all(part => not part.is_fossil and not part.is_personal())
}

pub fn Name.qualified(self, take qualifier: Part) -> Name {
  var longer = copy self
  longer.parts.insert(0, qualifier)
  longer
}
