// The settlers, who arrive in waves.
import random
import ./accents { Accent }
import ./island { Region }
import ./languages { Language }
import ./names { Name, Part }

// `fluency` is the chance of learning each of the locals' words. `fancy` is the chance of taking
// a borrowed name for words of their own, when it sounds like some.
pub table Calling | fluency: F64 | fancy: F64 | arrival: Str {
  traders         | 0.93         | 0.15       | "They pick up the local speech as quickly as the local debts."
  farmers         | 0.75         | 0.3        | "They learn as much as can be learned over a fence."
  pilgrims        | 0.55         | 0.6        | "They keep to themselves, and find a meaning in everything."
  raiders         | 0.25         | 0.2        | "They ask each name once, of someone who is running away."
}

// A people go by the name of their language.
pub data People {
  language: Language,
  accent: Accent,
  calling: Calling,
  year: Int,
  regions: List<Region>,
  // The foreign words that they have learned, each as its language and its meaning.
  learned: Set<(Text, Text)> = Set(),
}

pub spec fn People.settles_each_once(self) -> Bool {
  every at, region in @regions { not @regions[..at].has(region) }
}

pub fn People.is_called(self, name: Str) -> Bool {
  names.letters_of(@language.name) == names.letters_of(name)
}

// Learns a language's words for some of these meanings. They never learn a word that they have no
// word of their own for.
pub fn People.learn(edit self, foreign: Str, meanings: [Text], edit rng: random.Rng) {
  proved require every meaning in meanings { @language.words.has(meaning) }
  claim identical(self, People { ..old self, learned: @learned })
  claim every (language, meaning) in @learned {
    (old @learned).has((language, meaning))
      or (language == foreign and @language.words.has(meaning))
  }

  for meaning in meanings {
    if rng.chance(@calling.fluency) { @learned.add((foreign, meaning)) }
  }
}

// Learns every word of a name, with nothing left to chance.
pub fn People.learn_name(edit self, name: Name) {
  require every part in name.parts { @language.words.has(part.meaning) }
  claim identical(self, People { ..old self, learned: @learned })
  claim every part in name.parts { @learned.has((part.language, part.meaning)) }
  claim every word in old @learned { @learned.has(word) }
  claim every (language, meaning) in @learned {
    (old @learned).has((language, meaning))
      or any part in name.parts { part.language == language and part.meaning == meaning }
  }

  for part in name.parts { @learned.add((part.language, part.meaning)) }
}

pub spec fn People.has_learned(self, name: Name) -> Bool {
  every part in name.parts {
    not part.is_fossil and @learned.has((part.language, part.meaning))
  }
}

// Nobody understands a fossil, since even those who say it don't know what it means.
pub fn People.understands(self, part: Part) -> Bool {
  not part.is_fossil and @learned.has((part.language, part.meaning))
}
