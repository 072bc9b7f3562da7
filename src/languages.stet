// A language is a word for each meaning, and a way of putting words together.
import random
import ./accents { Accent }
import ./names { Part, Style }
import ./screen { is_offensive }
import ./sounds { Sound }
import ./vocabulary

pub data Language { name: Text, style: Style, words: Map<Text, List<Sound>> }

pub spec fn Language.is_screened(self) -> Bool {
  every _, word in @words { not is_offensive(sounds.spell(word)) }
}

// What the dredgers speak.
pub fn english() -> Language {
  Language { name: names.english_name, style: Style {}, words: Map() }
}

pub fn invent(take name: Text, accent: Accent, meanings: [Text], edit rng: random.Rng) -> Language {
  claim result.is_screened()

  var words = Map<Text, List<Sound>>(), spellings = Set<Text>()
  for meaning in meanings {
    is_everyday = vocabulary.role(meaning) is some(:feature | :position | :little)
    word = coin_unused(
      accent,
      if rng.chance(if is_everyday { 0.7 } else { 0.3 }) { 1 } else { 2 },
      spellings,
      edit rng,
    )
    spellings.add(sounds.spell(word))
    words[meaning] = word
  }

  style = Style { is_head_first: rng.chance(0.4), is_hyphenated: rng.chance(0.3) }
  Language { name, style, words }
}

// Words grow longer as the short ones run out, so there's always one to be had.
pub fn coin_unused(
  accent: Accent,
  syllables: Int,
  used: Set<Text>,
  edit rng: random.Rng,
) -> List<Sound> {
  claim not is_offensive(sounds.spell(result))

  var tries = 0
  loop {
    word = accent.coin(syllables + tries / 4, edit rng)
    spelling = sounds.spell(word)
    if word.size > 1 and not used.has(spelling) and not is_offensive(spelling) { return word }
    tries += 1
  }
}

// The language has to have a word for the meaning.
pub fn Language.word(self, meaning: Str) -> Part {
  claim result.meaning == meaning and result.language == @name and not result.is_fossil

  if @name == names.english_name { return Part { ..names.english(meaning), meaning } }
  said = @words.get(meaning) else panic("a language has a word for all that its people can mean")
  Part { spelling: sounds.spell(said), sounds: said, meaning, language: @name }
}

test "no two meanings share a word, even when there are thousands" {
  var rng = random.new(1)
  meanings = List.filled_by(3000, at => "meaning {at}")
  language = invent("Test", each(accents.all), meanings, edit rng)
  expect Set.of(meanings.map(meaning => language.word(meaning).spelling)).size == meanings.size
  expect not meanings.any(meaning => is_offensive(language.word(meaning).spelling))
}
