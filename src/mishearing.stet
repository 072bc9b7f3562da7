// Finds words of a people's own in a name that means nothing to them.
import ./languages { Language }
import ./names { Name, Part, Style }
import ./sounds { Sound }
import ./vocabulary

// Words of a language in the order that they're said, and how far they are from what was heard.
data Guess { spoken: List<Part>, distance: Int }

// Mistakes the whole name if it can, or else all but the part that says what kind of place it is.
// Returns none if neither sounds much like any of the language's words.
pub fn mishear(name: Name, language: Language) -> Name? {
  claim if result is some(made) { is_mistake(made, name, language.name) }

  if own_words_like(name, language) is some(whole) { return whole }
  if name.parts.size == 1 { return none }

  last = name.parts.size - 1
  var mistaken = try own_words_like(Name { ..name, parts: name.parts[..last] }, language)
  mistaken.parts.push(name.parts[last])
  mistaken
}

// Returns the one or two words that sound most like the name, if they come close.
fn own_words_like(name: Name, language: Language) -> Name? {
  claim if result is some(made) {
    is_misheard(made.parts, made.style, name.parts, name.style, language.name)
  }

  heard = name.spoken().flat_map(part => part.sounds)
  var modifiers = List<Part>()
  for meaning, role in vocabulary.roles {
    invariant every word in modifiers { is_new_word(word, name.parts, language.name) }

    // To hear the name's real meaning would be no mistake.
    if role is :being | :thing | :quality and not name.has_meaning(meaning) {
      modifiers.push(language.word(meaning))
    }
  }

  nouns = modifiers.filter(word => vocabulary.role(word.meaning) != :quality)
  is_head_first = language.style.is_head_first
  var best = try closest(heard, nouns)
  for split in 2..heard.size - 1 {
    invariant sounds_like(best.spoken, heard, best.distance)
    invariant every word in best.spoken { is_new_word(word, name.parts, language.name) }

    first = try closest(heard[..split], if is_head_first { nouns[..] } else { modifiers[..] })
    second = try closest(heard[split..], if is_head_first { modifiers[..] } else { nouns[..] })
    distance = first.distance + second.distance
    if distance < best.distance and first.spoken != second.spoken {
      best = Guess { spoken: first.spoken + second.spoken, distance }
    }
  }

  if not is_close_enough(best, heard) { return none }
  names.from_spoken(best.spoken, language.style)
}

// A guess may be this far from what was heard for each stretch of this many sounds. A near miss,
// such as p for b, is a distance of 2, so that allows one in a little over half of the sounds.
const max_distance_per_stretch = 5
const sounds_per_stretch = 4

fn is_close_enough(guess: Guess, heard: [Sound]) -> Bool {
  sounds_per_stretch * guess.distance <= max_distance_per_stretch * heard.size
}

fn closest(heard: [Sound], words: [Part]) -> Guess? {
  claim if result is some(guess) {
    guess.spoken.size == 1
      and words.has(guess.spoken[0])
      and guess.distance == sounds.distance(heard, guess.spoken[0].sounds)
  }

  word = try words.min_by(word => sounds.distance(heard, word.sounds))
  Guess { spoken: [word], distance: sounds.distance(heard, word.sounds) }
}

// `made` is a mishearing of all of `found`, or of all but a last part that it keeps.
pub spec fn is_mistake(made: Name, found: Name, language: Str) -> Bool {
  kept = made.parts.size - 1
  last = found.parts.size - 1
  is_misheard(made.parts, made.style, found.parts, found.style, language)
    or (made.parts[kept] == found.parts[last]
      and is_misheard(made.parts[..kept], made.style, found.parts[..last], found.style, language))
}

// Words of this language, none of which means what the name did, but which sound like it.
spec fn is_misheard(
  words: [Part],
  style: Style,
  found: [Part],
  found_style: Style,
  language: Str,
) -> Bool {
  heard = as_spoken(found, found_style).flat_map(part => part.sounds)
  sounds_like(as_spoken(words, style), heard, 5 * heard.size / 4)
    and every word in words { is_new_word(word, found, language) }
}

spec fn is_new_word(word: Part, found: [Part], language: Str) -> Bool {
  word.language == language
    and not word.is_fossil
    and every part in found { part.meaning != word.meaning }
}

spec fn as_spoken(parts: [Part], style: Style) -> [Part] {
  if style.is_head_first { parts.reversed() } else { parts }
}

// One word, or two, can be had from what was heard by changes that cost no more than `limit`.
spec fn sounds_like(spoken: [Part], heard: [Sound], limit: Int) -> Bool {
  if heard.size > Size.max_items() { return false }
  (spoken.size == 1 and sounds.distance(heard, spoken[0].sounds) <= limit)
    or (spoken.size == 2 and any split in 0..heard.size {
      sounds.distance(heard[..split], spoken[0].sounds)
          + sounds.distance(heard[split..], spoken[1].sounds)
        <= limit
    })
}
