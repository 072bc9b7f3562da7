// A language is a word for each meaning, and a way of putting words together.
import random
import ./accents { Accent }
import ./lexicons { Lexicon }
import ./names { Part, Style }
import ./screen { is_offensive }
import ./sounds { Sound }
import ./vocabulary

// A coined word is spelled as it sounds. One that the player gave sounds as it's spelled.
pub type Word = coined(List<Sound>) | given(Text)

fn Word.spelling(self) -> Text {
  match self {
    :coined(said) => sounds.spell(said)
    :given(spelling) => spelling
  }
}

fn Word.sounds(self) -> List<Sound> {
  match self {
    :coined(said) => said
    :given(spelling) => sounds.read_as_spelled(spelling)
  }
}

pub data Language { name: Text, style: Style, words: Map<Text, Word> }

pub spec fn Language.is_screened(self) -> Bool {
  every _, word in @words {
    if word is :coined(said) { not is_offensive(sounds.spell(said)) }
  }
}

// What the dredgers speak.
pub fn english() -> Language {
  Language { name: names.english_name, style: Style {}, words: Map() }
}

// A word is coined for every one of the `meanings`, even if a `given` one then takes its place, so
// that the others come out as they would have.
pub fn invent(
  take name: Text,
  accent: Accent,
  meanings: [Text],
  edit rng: random.Rng,
  given: Lexicon = Lexicon(),
) -> Language {
  claim result.is_screened()

  var words = Map<Text, Word>()
  var spellings = Set.of(given.spellings.values().map(spelling => names.letters_of(spelling)))
  for meaning in meanings {
    is_everyday = vocabulary.role(meaning) is some(:feature | :position | :little)
    word = coin_unused(
      accent,
      if rng.chance(if is_everyday { 0.7 } else { 0.3 }) { 1 } else { 2 },
      spellings,
      edit rng,
    )
    spellings.add(sounds.spell(word))
    words[meaning] = :coined(word)
  }

  for meaning, spelling in given.spellings { words[meaning] = :given(spelling) }

  style = Style { is_head_first: rng.chance(0.4), is_hyphenated: rng.chance(0.3) }
  Language { name, style, words }
}

// Words grow longer as the short ones run out, so there's always one to be had.
pub fn coin_unused(
  accent: Accent,
  syllables: Int,
  used: Set<Text>,
  edit rng: random.Rng,
) -> List<Sound> {
  claim not is_offensive(sounds.spell(result))

  var tries = 0
  loop {
    word = accent.coin(syllables + tries / 4, edit rng)
    spelling = sounds.spell(word)
    if word.size > 1 and not used.has(spelling) and not is_offensive(spelling) { return word }
    tries += 1
  }
}

// The language has to have a word for the meaning.
pub fn Language.word(self, meaning: Str) -> Part {
  claim result.meaning == meaning and result.language == @name and not result.is_fossil

  if @name == names.english_name { return Part { ..names.english(meaning), meaning } }
  word = @words.get(meaning) else panic("a language has a word for all that its people can mean")
  Part { spelling: word.spelling(), sounds: word.sounds(), meaning, language: @name }
}

test "no two meanings share a word, even when there are thousands" {
  var rng = random.new(1)
  meanings = List.filled_by(3000, at => "meaning {at}")
  language = invent("Test", each(accents.all), meanings, edit rng)
  expect Set.of(meanings.map(meaning => language.word(meaning).spelling)).size == meanings.size
  expect not meanings.any(meaning => is_offensive(language.word(meaning).spelling))
}

test "a coined word that equals one of the player's is coined afresh" (seed: Int) {
  accent = each(accents.all)
  meanings = vocabulary.roles.keys()
  var rng = random.new(seed), given = Lexicon()
  drawn = invent("Test", accent, meanings, edit rng).word("goat").spelling
  meaning = each("baby", "hill", "zeppelin")
  spelling = each(drawn, "{drawn[..1]}'{drawn[1..]}")
  given.give(meaning, spelling)

  rng = random.new(seed)
  language = invent("Test", accent, meanings, edit rng, given)
  expect language.word(meaning).spelling == spelling
  expect language.words.count((_, word) => word.spelling().replace("'", "") == drawn) == 1
}
