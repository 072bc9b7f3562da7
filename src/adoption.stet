// What settlers can make of a name that they find.
import ./accents { Accent }
import ./names { Name, Part }
import ./peoples { People }
import ./screen
import ./sounds { Sound }
import ./vocabulary

// A borrowed name wears down to this length, which also keeps names from growing without end.
const max_syllables = 4

// Every part of `made` is a fossil of some part of `found`.
pub spec fn is_borrowing(made: Name, found: Name) -> Bool {
  made.parts.size <= found.parts.size
    and every part in made.parts { part.is_fossil and comes_from(part, found.parts) }
}

spec fn comes_from(part: Part, sources: [Part]) -> Bool {
  any source in sources {
    source.meaning == part.meaning and source.language == part.language
  }
}

// The parts have only the accent's sounds, and the two vowels that the screen can put in.
spec fn are_said_in(parts: [Part], accent: Accent) -> Bool {
  every part in parts {
    every sound in part.sounds { accent.has(sound) or sound is :a | :i }
  }
}

// No two sounds spell one that the player didn't give, within a part or where it meets the next.
spec fn have_no_strays(spoken: [Part], accent: Accent) -> Bool {
  every at, part in spoken {
    accent.has_no_strays(part.sounds, spoken.get(at + 1)?.sounds.first())
  }
}

pub spec fn is_in_accent(name: Name, accent: Accent) -> Bool {
  are_said_in(name.parts, accent) and have_no_strays(name.spoken(), accent)
}

// Keeps the sound of a name as well as the people can say it, and loses its meaning.
pub fn borrow(name: Name, people: People) -> Name {
  claim is_borrowing(result, name)
  claim not screen.is_offensive(result.letters())
  claim is_in_accent(result, people.accent)

  var parts = name.spoken()
  for done, edit part in parts {
    invariant are_said_in(parts[..done], people.accent)

    part.sounds = people.accent.clip(people.accent.adapt(part.sounds), max_syllables)
  }

  drop_spare_parts(edit parts)
  while parts.sum(syllables) > max_syllables {
    invariant are_said_in(parts, people.accent)

    edit longest = parts.max_by(syllables) else panic("a name has parts")
    longest.sounds = people.accent.clip(longest.sounds, syllables(longest) - 1)
  }

  // A consonant that ends one part and begins the next is said only once.
  for at in 1..parts.size {
    invariant are_said_in(parts, people.accent)

    if parts[at].sounds.first() is some(sound)
        and not sound.is_vowel()
        and parts[at - 1].sounds.last() == sound {
      parts[at - 1].sounds.pop()
    }
  }

  // The last sound of a part meets the first of the next.
  for at in reverse 0..parts.size {
    invariant are_said_in(parts, people.accent) and have_no_strays(parts[at..], people.accent)

    next = parts.get(at + 1)?.sounds.first()
    parts[at].sounds = people.accent.without_strays(parts[at].sounds, next)
  }

  for edit part in parts {
    invariant are_said_in(parts, people.accent) and have_no_strays(parts, people.accent)

    part.spelling = sounds.spell(part.sounds)
    part.is_fossil = true
  }

  // This comes last, since wearing down, running together and leaving a sound out can all make a
  // screened run. A changed vowel never makes another, so it ends.
  loop {
    invariant are_said_in(parts, people.accent) and have_no_strays(parts, people.accent)

    made = names.from_spoken(parts, people.language.style)
    letter = screen.find_vowel(made.letters()) else return made
    change_vowel(edit parts, letter)
  }
}

// The vowel at this index of the parts' letters becomes a, or i if it was a.
fn change_vowel(edit parts: [Part], letter: Int) {
  claim every accent: Accent {
    if are_said_in(old parts, accent) { are_said_in(parts, accent) }
  }

  claim every accent: Accent {
    if have_no_strays(old parts, accent) { have_no_strays(parts, accent) }
  }

  var at = 0
  for index, edit part in parts {
    invariant every other, now in parts {
      differ_only_by_a_or_i(now.sounds, (old parts)[other].sounds)
    }

    for edit sound in part.sounds {
      invariant differ_only_by_a_or_i(part.sounds, (old parts)[index].sounds)

      if at == letter {
        sound = if sound == :a { :i } else { :a }
      }

      at += sound.name.size
    }

    part.spelling = sounds.spell(part.sounds)
  }
}

// The sounds are as they were, but for some that have become a or i.
spec fn differ_only_by_a_or_i(now: [Sound], was: [Sound]) -> Bool {
  now.size == was.size and every at, sound in now { sound == was[at] or sound is :a | :i }
}

fn syllables(part: Part) -> Int { sounds.syllable_count(part.sounds) }

// Each part needs a syllable. A long name loses its slighter words first, and then its middle.
fn drop_spare_parts(edit parts: List<Part>) {
  claim parts.size <= (old parts).size and every part in parts { (old parts).has(part) }

  if parts.sum(syllables) > max_syllables and parts.any(is_weighty) { parts.retain(is_weighty) }
  if parts.size > max_syllables {
    parts.remove_range(max_syllables / 2, parts.size - max_syllables / 2)
  }
}

fn is_weighty(part: Part) -> Bool {
  vocabulary.role(part.meaning) is not some(:little | :position)
}

pub fn is_fully_understood(name: Name, people: People) -> Bool {
  name.parts.all(part => people.understands(part))
}

// `made` says what `found` said, word for word, in this language.
pub spec fn is_word_for_word(made: Name, found: Name, language: Str) -> Bool {
  made.parts.size == found.parts.size and every at, part in found.parts {
    not part.is_fossil and made.parts[at].is_word(part.meaning, language)
  }
}

// Keeps the meaning of a name, and loses its sound.
pub fn translate(name: Name, people: People) -> Name {
  // Settlers translate a name only if they have learned every word of it.
  proved require every part in name.parts {
    not part.is_fossil and people.learned.has((part.language, part.meaning))
  }

  claim is_word_for_word(result, name, people.language.name)
  claim result.style == people.language.style

  Name {
    parts: name.parts.map(part => people.language.word(part.meaning)),
    style: people.language.style,
  }
}
