// What a people can pronounce: the words that they coin, and what they make of other people's.
import random
import ./sounds { Sound }

// A syllable is a vowel, which may have a consonant before it and one of the `endings` after it.
// The first vowel is the one that they slip between consonants.
pub data Accent {
  consonants: List<Sound>,
  endings: List<Sound>,
  vowels: List<Sound>,
  // The player gave these sounds. Only then is a sound left out where it would meet the next and
  // spell one that they lack, as t and h spell th. A built-in accent keeps both.
  is_given: Bool = false,
} where consonants.size > 0 and vowels.size > 0

pub spec fn Accent.has(self, sound: Sound) -> Bool {
  @consonants.has(sound) or @endings.has(sound) or @vowels.has(sound)
}

pub spec fn Accent.has_all(self, word: [Sound]) -> Bool {
  every sound in word { @has(sound) }
}

// If the player gave these sounds, then no two that meet spell one that wasn't given. `next` is the
// sound that the word runs into, if any.
pub spec fn Accent.has_no_strays(self, word: [Sound], next: Sound?) -> Bool {
  every at, sound in word {
    if (word.get(at + 1) else next) is some(following) { @may_join(sound, following) }
  }
}

spec fn Accent.may_join(self, first: Sound, second: Sound) -> Bool {
  not @is_given or every seeming: Sound {
    if seeming.name == first.name + second.name { @has(seeming) }
  }
}

// These are chosen by hand, since languages with sounds drawn at random all look alike.
pub const all: List<Accent> = [
  Accent("p t k f h m n l w", "", "a e i o u"),
  Accent("b d g t k f v th s h m n l r", "k d g s n l r m", "e a i o u"),
  Accent("b d t k j f s z sh kh h m n l r w y", "b d z sh m n l r", "a i u"),
  Accent("p t k v s h m n l r y", "t s n l", "i a e o u"),
  Accent("b d g t k ch s z sh h m n r w y", "n", "u a e i o"),
  Accent("p b d g k v th s m n l r w", "th d n l r s", "e a i o"),
  Accent("p t k ch s sh m n l w y", "k l n sh", "i a e o"),
  Accent("p b t d k g j s h m n l r y", "ng k t m n r", "a e i o u"),
  Accent("b d t k g ch v z sh m n l r", "v k sh r n", "o a e i u"),
]

fn Accent.new(consonants: Str, endings: Str, vowels: Str) -> Accent {
  Accent {
    consonants: sounds.read_plainly(consonants),
    endings: sounds.read_plainly(endings),
    vowels: sounds.read_plainly(vowels),
  }
}

const min_consonants = 5
const min_vowels = 2

// Reads a list such as "l m n r th -n -r e a i", in which a hyphen marks an ending. Returns none if
// it has anything else in it, or too few sounds.
pub fn parse(typed: Str) -> Accent? {
  claim if result is some(accent) { accent.is_given }

  var consonants = List<Sound>(), endings = List<Sound>(), vowels = List<Sound>()
  for item in typed.lower_ascii().words() {
    sound = try Sound.from_name(item.trim_prefix("-"))
    if item.starts_with("-") {
      if sound.is_vowel() { return none }
      endings.push_unique(sound)
    } else if sound.is_vowel() {
      vowels.push_unique(sound)
    } else {
      consonants.push_unique(sound)
    }
  }

  if consonants.size < min_consonants or vowels.size < min_vowels { return none }
  Accent { consonants, endings, vowels, is_given: true }
}

// The sounds as the player would list them.
pub fn Accent.written(self) -> Text {
  items = @consonants.map(sound => "{sound.name}")
    + @endings.map(sound => "-{sound.name}")
    + @vowels.map(sound => "{sound.name}")
  items.join(" ")
}

// This is inline because most of inventing a language is spent in the loop that calls it.
pub inline fn Accent.coin(self, syllables: Int, edit rng: random.Rng) -> List<Sound> {
  claim @has_all(result) and @has_no_strays(result, none)

  var word = List<Sound>()
  for syllable in 0..syllables {
    if syllable > 0 or rng.chance(0.88) { word.push(@consonants[rng.below(@consonants.size)]) }
    word.push(@vowels[rng.below(@vowels.size)])
    is_closed =
      rng.chance(if syllables == 1 { 0.8 } else if syllable == syllables - 1 { 0.35 } else { 0.12 })
    if is_closed and rng.choice(@endings) is some(ending) { word.push(ending) }
  }

  @without_strays(word)
}

// Where two sounds would spell one that the player didn't give, the first is left out. `next` is
// the sound that the word runs into, if any.
pub fn Accent.without_strays(self, word: [Sound], next: Sound? = none) -> List<Sound> {
  claim @has_no_strays(result, next) and every sound in result { word.has(sound) }

  var kept = List<Sound>()
  for sound in reverse word {
    if not @is_stray(sound, kept.first() else next) { kept.insert(0, sound) }
  }

  kept
}

fn Accent.is_stray(self, first: Sound, second: Sound?) -> Bool {
  claim if not result and second is some(following) { @may_join(first, following) }

  following = second else return false
  seeming = sounds.misread(first, following) else return false
  @is_given and not @consonants.has(seeming) and not @endings.has(seeming)
}

// Returns the nearest thing to a foreign word that this people can say. It always has a vowel.
pub fn Accent.adapt(self, foreign: [Sound]) -> List<Sound> {
  claim @has_all(result)

  var word = List<Sound>()
  for at, sound in foreign {
    follows_vowel = word.last() is some(previous) and previous.is_vowel()
    precedes_vowel = foreign.get(at + 1) is some(next) and next.is_vowel()
    if sound.is_vowel() {
      vowel = nearest(@vowels, sound)
      if word.last() != vowel { word.push(vowel) }
    } else if precedes_vowel {
      word.push(nearest(@consonants, sound))
    } else if follows_vowel and @ending_like(sound) is some(ending) {
      word.push(ending)
    } else if follows_vowel or word.is_empty() {
      word.extend([nearest(@consonants, sound), @vowels[0]])
    }  // The rest of a cluster is dropped.
  }

  if word.is_empty() { word.push(@vowels[0]) }
  word
}

// Cuts a word that's already in this accent down to its first syllables.
pub fn Accent.clip(self, word: [Sound], syllables: Int) -> List<Sound> {
  claim if @has_all(word) { @has_all(result) }

  var clipped = List<Sound>(), left = syllables
  for sound in word {
    if left == 0 {
      if @endings.has(sound) { clipped.push(sound) }
      break
    }

    clipped.push(sound)
    if sound.is_vowel() { left -= 1 }
  }

  clipped
}

fn Accent.ending_like(self, sound: Sound) -> Sound? {
  if @endings.is_empty() { return none }
  ending = nearest(@endings, sound)
  if sounds.difference(ending, sound) <= 2 { ending } else { none }
}

fn nearest(choices: [Sound], sound: Sound) -> Sound {
  require choices.size > 0

  choices.min_by(choice => sounds.difference(choice, sound)) else panic("there's a choice")
}
