// A language is a word for each meaning, and a way of putting words together.
import random
import ./accents { Accent }
import ./lexicons { Lexicon }
import ./names { Part, Style }
import ./screen { is_offensive }
import ./sounds { Sound }
import ./vocabulary

// A coined word is spelled as it sounds. One that the player gave sounds as it's spelled.
pub type Word = coined(List<Sound>) | given(Text)

fn Word.spelling(self) -> Text {
  match self {
    :coined(said) => sounds.spell(said)
    :given(spelling) => spelling
  }
}

// What tells a word from others. A coined one has no capitals or apostrophes to drop.
spec fn Word.letters(self) -> Str {
  match self {
    :coined(said) => sounds.spell(said)
    :given(spelling) => names.letters_of(spelling)
  }
}

fn Word.sounds(self) -> List<Sound> {
  match self {
    :coined(said) => said
    :given(spelling) => sounds.read_as_spelled(spelling)
  }
}

pub data Language { name: Text, style: Style, words: Map<Text, Word> }

pub spec fn Language.coined_nothing_offensive(self) -> Bool {
  every _, word in @words {
    if word is :coined(said) { not is_offensive(sounds.spell(said)) }
  }
}

// No two meanings share a word, even but for its apostrophes.
pub spec fn have_no_homonyms(words: Map<Text, Word>) -> Bool {
  every meaning, word in words {
    every other, other_word in words { other == meaning or word.letters() != other_word.letters() }
  }
}

// These are the player's words, each for its meaning, and others that are coined in the accent.
pub spec fn are_made_of(words: Map<Text, Word>, given: Lexicon, accent: Accent) -> Bool {
  (every meaning, spelling in given.spellings { words.get(meaning) == :given(spelling) })
    and every meaning, word in words {
      given.spellings.has(meaning)
        or (word is :coined(said) and accent.has_all(said) and accent.has_no_strays(said, none))
    }
}

// What the dredgers speak.
pub fn english() -> Language {
  Language { name: names.english_name, style: Style {}, words: Map() }
}

// Makes a language that has the `given` words, and a word for each of the `meanings`.
pub fn invent(
  take name: Text,
  accent: Accent,
  meanings: [Text],
  edit rng: random.Rng,
  given: Lexicon = Lexicon(),
) -> Language {
  claim result.coined_nothing_offensive() and have_no_homonyms(result.words)
  claim result.name == old name and are_made_of(result.words, given, accent)
  claim every meaning in meanings { result.words.has(meaning) }

  var words = given_words(given), coined_letters = Set<Text>()
  for meaning in meanings {
    invariant have_no_homonyms(words) and are_made_of(words, given, accent)
    invariant every key, word in words {
      given.spellings.has(key) or coined_letters.has(word.letters())
    }

    // A word is coined even if the player's takes its place, so that the others come out as they
    // would have, unless one of them was given for another meaning.
    word = coin_for(meaning, accent, coined_letters, given, edit rng)
    prove every key, other in words {
      key == meaning or other.letters() != Word.coined(word).letters()
    }

    coined_letters.add(sounds.spell(word))
    if not given.spellings.has(meaning) { words[meaning] = :coined(word) }
  }

  style = Style { is_head_first: rng.chance(0.4), is_hyphenated: rng.chance(0.3) }
  Language { name, style, words }
}

fn given_words(given: Lexicon) -> Map<Text, Word> {
  var words = Map<Text, Word>()
  for meaning, spelling in given.spellings {
    invariant every key, word in words {
      word is :given(theirs) and given.spellings.get(key) == theirs
    }

    invariant every key, _ in given.spellings { _rest.has(key) or words.has(key) }

    words[meaning] = :given(spelling)
  }

  words
}

// Coins a word that no other meaning has. The player's word for this same meaning is no clash.
fn coin_for(
  meaning: Str,
  accent: Accent,
  coined_letters: Set<Text>,
  given: Lexicon,
  edit rng: random.Rng,
) -> List<Sound> {
  is_everyday = vocabulary.role(meaning) is some(:feature | :position | :little)
  syllables = if rng.chance(if is_everyday { 0.7 } else { 0.3 }) { 1 } else { 2 }
  coin_unused(
    accent,
    syllables,
    letters => coined_letters.has(letters) or given.is_for_another(letters, meaning),
    edit rng,
  )
}

// Words grow longer as the short ones run out, so there's always one to be had.
pub fn coin_unused(
  accent: Accent,
  syllables: Int,
  is_used: fn(Str) -> Bool,
  edit rng: random.Rng,
) -> List<Sound> {
  claim not is_offensive(sounds.spell(result)) and not is_used(sounds.spell(result))
  claim accent.has_all(result) and accent.has_no_strays(result, none)

  var tries = 0
  loop {
    word = accent.coin(syllables + tries / 4, edit rng)
    letters = sounds.spell(word)
    if word.size > 1 and not is_used(letters) and not is_offensive(letters) { return word }
    tries += 1
  }
}

// The language has to have a word for the meaning.
pub fn Language.word(self, meaning: Str) -> Part {
  claim result.meaning == meaning and result.language == @name and not result.is_fossil
  claim if @name != names.english_name and @words.get(meaning) is some(:given(spelling)) {
    result.spelling == spelling
  }

  if @name == names.english_name { return Part { ..names.english(meaning), meaning } }
  word = @words.get(meaning) else panic("a language has a word for all that its people can mean")
  Part { spelling: word.spelling(), sounds: word.sounds(), meaning, language: @name }
}

test "no two meanings share a word, even when there are thousands" {
  var rng = random.new(1)
  meanings = List.filled_by(3000, at => "meaning {at}")
  language = invent("Test", each(accents.all), meanings, edit rng)
  expect Set.of(meanings.map(meaning => language.word(meaning).spelling)).size == meanings.size
  expect not meanings.any(meaning => is_offensive(language.word(meaning).spelling))
}

test "a coined word that the player gave for another meaning is coined afresh" (seed: Int) {
  accent = each(accents.all)
  meanings = vocabulary.roles.keys()
  var rng = random.new(seed), given = Lexicon()
  drawn = invent("Test", accent, meanings, edit rng).word("goat").spelling
  meaning = each("baby", "hill", "zeppelin")
  spelling = each(drawn, "{drawn[..1]}'{drawn[1..]}")
  given.give(meaning, spelling)

  rng = random.new(seed)
  language = invent("Test", accent, meanings, edit rng, given)
  expect language.word(meaning).spelling == spelling
  expect language.words.count((_, word) => word.spelling().replace("'", "") == drawn) == 1
}
