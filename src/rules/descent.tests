// Every name leads back, through recorded steps, to one original naming.
import ../lineage { Step }
import ../names { Name }
import ../peoples { People }
import ../places { Place }
import ../sounds
import ./borrowing { check_borrowing }

// The record has only been added to, and the place goes by the last name in it.
pub fn check_lineage(place: Place, earlier: Place) {
  if earlier.lineage is some(was) {
    expect place.lineage is some(now)
      and now.origin == was.origin
      and now.steps.starts_with(was.steps)
  }

  record = place.lineage else return
  expect place.title() == (record.steps.last()?.name else record.origin.name).written()
}

// The step made its name out of `found`, by the change that it records. `people` is none for the
// dredgers.
pub fn check_change(found: Name, step: Step, people: People?, place: Place) {
  if people is some(settlers) {
    for part in step.name.parts {
      is_new = not part.is_fossil and not found.parts.has(part)
      if is_new { expect part == settlers.language.word(part.meaning) }
    }
  }

  meanings_before = found.parts.map(part => part.meaning)
  meanings = step.name.parts.map(part => part.meaning)
  match step.change {
    :translated => expect meanings == meanings_before
    :borrowed => {
      expect step.name.parts.all(part => part.is_fossil and meanings_before.has(part.meaning))
      check_borrowing(found, step.name, people else panic("only settlers borrow"))
    }
    :mistaken => {
      expect meanings != meanings_before
      check_mistake(found, step.name, people else panic("only settlers mistake"))
    }
    :extended(_) => expect meanings == meanings_before + [place.site.kind.name]
    :shortened(_) =>
      expect meanings == [place.site.kind.name] and found.parts.has(step.name.parts[0])
    :distinguished(..) => expect step.name.parts[1..] == found.parts
  }
}

// The new words are the people's own, and sound like what they replace without meaning the same.
fn check_mistake(found: Name, made: Name, people: People) {
  var replaced = found, words = made
  if made.parts.last() is some(kept) and kept.is_fossil {
    expect replaced.parts.last() == kept
    replaced = Name { ..found, parts: found.parts[..found.parts.size - 1] }
    words = Name { ..made, parts: made.parts[..made.parts.size - 1] }
  }

  for word in words.parts {
    expect word == people.language.word(word.meaning)
    expect not replaced.parts.any(part => part.meaning == word.meaning)
  }

  heard = replaced.spoken().flat_map(part => part.sounds)
  said = words.spoken().flat_map(part => part.sounds)
  expect 4 * sounds.distance(heard, said) <= 5 * heard.size
}
