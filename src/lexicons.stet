// The words that the player has given a wave.
import ./names { letters_of }

pub type Lexicon {
  // Each meaning's word, as the player spelled it.
  pub readonly spellings: Map<Text, Text> = Map(),
  // The way back, from a word's letters to its meaning.
  meanings: Map<Text, Text> = Map(),
}
  // Each word leads back to its own meaning, so no two meanings share one.
  claim every meaning, spelling in @spellings { @meanings.get(letters_of(spelling)) == meaning }
  claim every letters, meaning in @meanings {
    @spellings.get(meaning) is some(spelling) and letters_of(spelling) == letters
  }

pub fn Lexicon.new() -> Lexicon { Lexicon {} }

// A word with these letters has been given, and not for this meaning.
pub fn Lexicon.is_for_another(self, letters: Str, meaning: Str) -> Bool {
  claim result
    == any other, spelling in @spellings { other != meaning and letters_of(spelling) == letters }

  @meanings.get(letters) is some(other) and other != meaning
}

// The word has been given already, with this spelling, for this other meaning.
pub data Clash { meaning: Text, spelling: Text }

// Replaces any word that the meaning had, which is then free for another.
pub fn Lexicon.give(edit self, meaning: Str, spelling: Str) {
  claim fails == any other, word in old @spellings {
    other != meaning and letters_of(word) == letters_of(spelling)
  }

  claim if fails { identical(self, old self) } else { @spellings.get(meaning) == spelling }
  claim every other: Text {
    if other != meaning { @spellings.get(other) == (old @spellings).get(other) }
  }

  letters = letters_of(spelling)
  if @meanings.get(letters) is some(other) and other != meaning {
    fail Clash {
      meaning: other,
      spelling: @spellings.get(other) else panic("the way back leads to a word"),
    }
  }

  if @spellings.get(meaning) is some(replaced) { @meanings.swap_remove(letters_of(replaced)) }
  @spellings[meaning] = spelling
  @meanings[letters] = meaning
}

test "a word has one meaning at a time" {
  var given = Lexicon()
  given.give("hill", "ka'el")
  expect given.give("creek", "kael") fails Clash { meaning: "hill", spelling: "ka'el" }
  given.give("hill", "kael")
  expect given.give("creek", "k'ael") fails Clash { meaning: "hill", spelling: "kael" }
  given.give("hill", "amon")
  given.give("creek", "kael")
  expect given.spellings == Map.of_pairs([("hill", "amon"), ("creek", "kael")])
}
