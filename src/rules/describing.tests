// A wave is as the player described it. Its sounds are also checked in given_sounds.tests.
import ../games { Move }

// The wave is as the player described it, and so is every word that it put in a name. Which vowels
// of a borrowing the screen may change is up to borrowing.tests.
pub fn check_description(move: Move) {
  people = move.people else return
  described = move.described
  language = people.language
  if described.name is some(name) { expect language.name == name }
  if described.order is some(order) { expect language.style == order.style() }
  if described.accent is some(accent) { expect people.accent == accent }
  own = people.accent.consonants + people.accent.endings + people.accent.vowels

  given = described.words.spellings
  expect given.all((meaning, _) => language.words.has(meaning))
  var spellings = Set<Text>()
  for meaning, word in language.words {
    part = language.word(meaning)
    spellings.add(part.spelling.replace("'", ""))
    if given.get(meaning) is some(spelling) {
      expect part.spelling == spelling and word is :given(_)
    } else {
      expect part.sounds.all(sound => own.has(sound)) and word is :coined(_)
    }
  }

  expect spellings.size == language.words.size
  for at in 0..15 {
    for event in move.events(at) {
      for part in event.step.name.parts {
        if event.step.change is :borrowed {
          expect part.sounds.all(sound => own.has(sound) or sound is :a | :i)
        } else if part.language == language.name and given.get(part.meaning) is some(spelling) {
          expect part.spelling == spelling
        }
      }
    }
  }
}

test "settlers put the player's words to every use" {
  var uses = Set<Text>()
  games.play_samples(move => {
    check_description(move)
    for at in 0..15 {
      for event in move.events(at) {
        has_given_word = event.step.name.parts.any(part => {
          part.language == event.step.by
            and move.described.words.spellings.has(part.meaning)
            and not event.found.parts.has(part)
        })

        if not has_given_word { continue }
        uses.add(match event.step.change {
          :translated => "translate"
          :extended(_) => "add"
          :distinguished(..) => "tell apart"
          :mistaken => "mistake"
          :borrowed | :shortened(_) => panic("that adds no word of their own")
        })
      }
    }
  })

  expect uses.keys().sorted() == ["add", "mistake", "tell apart", "translate"]
}
