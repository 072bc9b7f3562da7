// What settlers can make of a name that they find.
import ./accents { Accent }
import ./names { Name, Part }
import ./peoples { People }
import ./screen
import ./sounds { Sound }
import ./vocabulary

// A borrowed name wears down to this length, which also keeps names from growing without end.
const max_syllables = 4

// Every part of `made` is a fossil of some part of `found`.
pub spec fn is_borrowing(made: Name, found: Name) -> Bool { are_fossils_of(made.parts, found) }

spec fn are_fossils_of(parts: [Part], found: Name) -> Bool {
  parts.size <= found.parts.size
    and every part in parts { part.is_fossil and comes_from(part, found.parts) }
}

spec fn comes_from(part: Part, sources: [Part]) -> Bool {
  any source in sources {
    source.meaning == part.meaning and source.language == part.language
  }
}

// The parts have only the accent's sounds, and the two vowels that the screen can put in.
spec fn are_said_in(parts: [Part], accent: Accent) -> Bool {
  every part in parts {
    every sound in part.sounds { accent.has(sound) or sound is :a | :i }
  }
}

// No two sounds spell one that the player didn't give, within a part or where it meets the next.
spec fn have_no_strays(spoken: [Part], accent: Accent) -> Bool {
  every at, part in spoken {
    accent.has_no_strays(part.sounds, spoken.get(at + 1)?.sounds.first())
  }
}

pub spec fn is_in_accent(name: Name, accent: Accent) -> Bool {
  are_said_in(name.parts, accent) and have_no_strays(name.spoken(), accent)
}

// Keeps the sound of a name as well as the people can say it, and loses its meaning.
pub fn borrow(name: Name, people: People) -> Name {
  claim is_borrowing(result, name)
  claim not screen.is_offensive(result.letters())
  claim is_in_accent(result, people.accent)

  var parts = name.spoken()
  pronounce(edit parts, people.accent)
  wear_down(edit parts, people.accent)
  merge_doubled_consonants(edit parts)
  leave_out_strays(edit parts, people.accent)
  fossilize(edit parts)

  // This comes last, since wearing down, running together and leaving a sound out can all make a
  // screened run.
  screened_name(parts, people)
}

// Each part becomes the nearest thing to it that the accent can say.
fn pronounce(edit parts: [Part], accent: Accent) {
  for done, edit part in parts {
    invariant are_said_in(parts[..done], accent)

    part.sounds = accent.clip(accent.adapt(part.sounds), max_syllables)
  }
}

// A name that's too long loses any parts that it can spare, and then the ends of its longest ones.
fn wear_down(edit parts: List<Part>, accent: Accent) {
  proved require are_said_in(parts, accent)

  drop_spare_parts(edit parts)
  while parts.sum(syllables) > max_syllables {
    invariant are_said_in(parts, accent)

    edit longest = parts.max_by(syllables) else panic("a name has parts")
    longest.sounds = accent.clip(longest.sounds, syllables(longest) - 1)
  }
}

// Each part needs a syllable. A long name loses its slighter words first, and then its middle.
fn drop_spare_parts(edit parts: List<Part>) {
  claim parts.size <= (old parts).size and every part in parts { (old parts).has(part) }

  if parts.sum(syllables) > max_syllables and parts.any(is_weighty) { parts.retain(is_weighty) }
  if parts.size > max_syllables {
    parts.remove_range(max_syllables / 2, parts.size - max_syllables / 2)
  }
}

fn is_weighty(part: Part) -> Bool {
  vocabulary.role(part.meaning) is not some(:little | :position)
}

fn syllables(part: Part) -> Int { sounds.syllable_count(part.sounds) }

// A consonant that ends one part and begins the next is said only once.
fn merge_doubled_consonants(edit parts: [Part]) {
  for at in 1..parts.size {
    invariant every accent: Accent {
      if are_said_in(old parts, accent) { are_said_in(parts, accent) }
    }

    if parts[at].sounds.first() is some(sound)
        and not sound.is_vowel()
        and parts[at - 1].sounds.last() == sound {
      parts[at - 1].sounds.pop()
    }
  }
}

// This works from the end, since the last sound of a part meets what's left of the next.
fn leave_out_strays(edit parts: [Part], accent: Accent) {
  proved require are_said_in(parts, accent)

  for at in reverse 0..parts.size {
    invariant are_said_in(parts, accent) and have_no_strays(parts[at..], accent)

    next = parts.get(at + 1)?.sounds.first()
    parts[at].sounds = accent.without_strays(parts[at].sounds, next)
  }
}

// Each part is spelled as it's now said, and nobody knows any more what it meant.
fn fossilize(edit parts: [Part]) {
  for edit part in parts {
    invariant every at, now in parts { now.sounds == (old parts)[at].sounds }

    part.spelling = sounds.spell(part.sounds)
    part.is_fossil = true
  }
}

// Joins the parts into a name, changing a vowel of each screened run. A changed vowel never makes
// another run, so it ends.
fn screened_name(take parts: List<Part>, people: People) -> Name {
  proved require are_said_in(parts, people.accent) and have_no_strays(parts, people.accent)
  claim not screen.is_offensive(result.letters()) and is_in_accent(result, people.accent)
  claim every found: Name {
    if are_fossils_of(old parts, found) { is_borrowing(result, found) }
  }

  loop {
    invariant are_said_in(parts, people.accent) and have_no_strays(parts, people.accent)

    made = names.from_spoken(parts, people.language.style)
    letter = screen.find_vowel(made.letters()) else return made
    change_vowel(edit parts, letter)
  }
}

// The vowel at this index of the parts' letters becomes a, or i if it was a.
fn change_vowel(edit parts: [Part], letter: Int) {
  claim every accent: Accent {
    if are_said_in(old parts, accent) { are_said_in(parts, accent) }
  }

  claim every accent: Accent {
    if have_no_strays(old parts, accent) { have_no_strays(parts, accent) }
  }

  var at = 0
  for index, edit part in parts {
    invariant every other, now in parts {
      differ_only_by_a_or_i(now.sounds, (old parts)[other].sounds)
    }

    for edit sound in part.sounds {
      invariant differ_only_by_a_or_i(part.sounds, (old parts)[index].sounds)

      if at == letter {
        sound = if sound == :a { :i } else { :a }
      }

      at += sound.name.size
    }

    part.spelling = sounds.spell(part.sounds)
  }
}

// The sounds are as they were, but for some that have become a or i.
spec fn differ_only_by_a_or_i(now: [Sound], was: [Sound]) -> Bool {
  now.size == was.size and every at, sound in now { sound == was[at] or sound is :a | :i }
}

pub fn is_fully_understood(name: Name, people: People) -> Bool {
  name.parts.all(part => people.understands(part))
}

// `made` says what `found` said, word for word, in this language.
pub spec fn is_word_for_word(made: Name, found: Name, language: Str) -> Bool {
  made.parts.size == found.parts.size and every at, part in found.parts {
    not part.is_fossil and made.parts[at].is_word(part.meaning, language)
  }
}

// Keeps the meaning of a name, and loses its sound.
pub fn translate(name: Name, people: People) -> Name {
  // Settlers translate a name only if they have learned every word of it.
  proved require every part in name.parts {
    not part.is_fossil and people.learned.has((part.language, part.meaning))
  }

  claim is_word_for_word(result, name, people.language.name)
  claim result.style == people.language.style

  Name {
    parts: name.parts.map(part => people.language.word(part.meaning)),
    style: people.language.style,
  }
}
