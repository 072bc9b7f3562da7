// Finds words of a people's own in a name that means nothing to them.
import ./languages { Language }
import ./names { Name, Part }
import ./sounds { Sound }
import ./vocabulary

// Words of a language in the order that they're said, and how far they are from what was heard.
data Guess { spoken: List<Part>, distance: Int }

// Mistakes the whole name if it can, or else all but the part that says what kind of place it is.
// Returns none if neither sounds much like any of the language's words.
pub fn mishear(name: Name, language: Language) -> Name? {
  if own_words_like(name, language) is some(whole) { return whole }
  if name.parts.size == 1 { return none }

  last = name.parts.size - 1
  var mistaken = try own_words_like(Name { ..name, parts: name.parts[..last] }, language)
  mistaken.parts.push(name.parts[last])
  mistaken
}

// Returns the one or two words that sound most like the name, if they come close.
fn own_words_like(name: Name, language: Language) -> Name? {
  heard = name.spoken().flat_map(part => part.sounds)
  var modifiers = List<Part>()
  for meaning, role in vocabulary.roles {
    // To hear the name's real meaning would be no mistake.
    if role is :being | :thing | :quality and not name.has_meaning(meaning) {
      modifiers.push(language.word(meaning))
    }
  }

  nouns = modifiers.filter(word => vocabulary.role(word.meaning) != :quality)
  is_head_first = language.style.is_head_first
  var best = try closest(heard, nouns)
  for split in 2..heard.size - 1 {
    first = try closest(heard[..split], if is_head_first { nouns[..] } else { modifiers[..] })
    second = try closest(heard[split..], if is_head_first { modifiers[..] } else { nouns[..] })
    distance = first.distance + second.distance
    if distance < best.distance and first.spoken != second.spoken {
      best = Guess { spoken: first.spoken + second.spoken, distance }
    }
  }

  // This allows a near miss in a little over half of the sounds.
  if 4 * best.distance > 5 * heard.size { return none }
  names.from_spoken(best.spoken, language.style)
}

fn closest(heard: [Sound], words: [Part]) -> Guess? {
  word = try words.min_by(word => sounds.distance(heard, word.sounds))
  Guess { spoken: [word], distance: sounds.distance(heard, word.sounds) }
}
