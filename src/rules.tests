// Plays whole games, and checks the rules in NOTES.md against the record. The checks are written
// from the rules' words, and don't use the code that enforces them.
import random
import ./descriptions { Description }
import ./distinctions { Comparison }
import ./games { Namings, Typed, Waves }
import ./island { Ground, Site }
import ./lineage { Step }
import ./names { Name }
import ./peoples { Calling, People }
import ./places { Place }
import ./rules/borrowing { check_borrowing }
import ./rules/describing { check_description }
import ./rules/given_sounds { check_given_sounds }
import ./rules/picking { check_picks }
import ./rules/screening { check_screened }
import ./sounds
import ./world { World }

fn written_letters(name: Name) -> Text {
  name.written().lower_ascii().replace(" ", "").replace("-", "").replace("'", "")
}

// This goes by whole words, since there's a "red" in "dredged chalk".
fn has_ground(word: Str, site: Site) -> Bool {
  site.ground.description.trim_suffix(".").words().has(word)
}

fn is_true_of(word: Str, site: Site, rival: Site) -> Bool {
  match word {
    "upper" => site.feet_high > rival.feet_high
    "lower" => site.feet_high < rival.feet_high
    "great" => site.paces_across > rival.paces_across
    "little" => site.paces_across < rival.paces_across
    "north" => site.row < rival.row
    "south" => site.row > rival.row
    "east" => site.number > rival.number
    "west" => site.number < rival.number
    else => has_ground(word, site) and not has_ground(word, rival)
  }
}

// The new words are the people's own, and sound like what they replace without meaning the same.
fn check_mistake(found: Name, made: Name, people: People) {
  var replaced = found, words = made
  if made.parts.last() is some(kept) and kept.is_fossil {
    expect replaced.parts.last() == kept
    replaced = Name { ..found, parts: found.parts[..found.parts.size - 1] }
    words = Name { ..made, parts: made.parts[..made.parts.size - 1] }
  }

  for word in words.parts {
    expect word == people.language.word(word.meaning)
    expect not replaced.parts.any(part => part.meaning == word.meaning)
  }

  heard = replaced.spoken().flat_map(part => part.sounds)
  said = words.spoken().flat_map(part => part.sounds)
  expect 4 * sounds.distance(heard, said) <= 5 * heard.size
}

fn check_step(history: World, place: Place, before: Name, step: Step) {
  people = history.settlers.first_where(people => people.language.name == step.by)
  meanings_before = before.parts.map(part => part.meaning)
  meanings = step.name.parts.map(part => part.meaning)
  if people is some(settlers) {
    check_screened(step, settlers, history)
    for part in step.name.parts {
      is_new = not part.is_fossil and not before.parts.has(part)
      if is_new { expect part == settlers.language.word(part.meaning) }
    }
  }

  match step.change {
    :translated => {
      settlers = people else panic("only settlers translate")
      expect meanings == meanings_before
      for part in before.parts {
        expect not part.is_fossil and settlers.learned.has((part.language, part.meaning))
      }
    }
    :borrowed => {
      expect step.name.parts.all(part => part.is_fossil and meanings_before.has(part.meaning))
      check_borrowing(before, step.name, people else panic("only settlers borrow"))
    }
    :mistaken => {
      expect meanings != meanings_before
      check_mistake(before, step.name, people else panic("only settlers mistake"))
    }
    :extended(_) => expect meanings == meanings_before + [place.site.kind.name]
    :shortened(_) => {
      settlers = people else panic("only settlers cut a name short")
      kept = step.name.parts[0]
      expect meanings == [place.site.kind.name] and before.parts.has(kept)
      expect not kept.is_fossil and settlers.learned.has((kept.language, kept.meaning))
    }
    :distinguished(_, rivals) => {
      expect step.name.parts[1..] == before.parts and not rivals.is_empty()
      for number in rivals {
        rival = history.places[number - 1]
        expect rival.site.region == place.site.region
        expect is_true_of(meanings[0], place.site, rival.site)
        expect gained_a_word(rival, before, step.by)
      }
    }
  }
}

fn gained_a_word(place: Place, shared: Name, by: Str) -> Bool {
  record = place.lineage else return false
  for at, step in record.steps {
    had_name = written_letters(record.name_before(at)) == written_letters(shared)
    if step.change is :distinguished(..) and step.by == by and had_name { return true }
  }

  false
}

pub fn check_record(history: World, earlier: [Place]) {
  var taken = Set<(Int, Text)>()
  for at, place in history.places {
    if earlier[at].lineage is some(was) {
      expect place.lineage is some(now)
        and now.origin == was.origin
        and now.steps.starts_with(was.steps)
    }

    record = place.lineage else continue
    var name = record.origin.name
    for step in record.steps {
      check_step(history, place, name, step)
      name = step.name
    }

    expect place.title() == name.written()
    expect not taken.has((at / 5, written_letters(name)))
    taken.add((at / 5, written_letters(name)))
  }
}

fn check_game(seed: Int, namings: Namings, waves: [Calling]) {
  games.play(seed, namings, waves, move => {
    check_record(move.after, move.before.places)
    check_description(move)
    check_given_sounds(move)
    check_picks(move)
  })
}

test "the rules hold after every naming and every wave" (
  seed: Int,
  namings: Namings,
  waves: Waves,
) {
  check_game(seed, namings, waves)
}

test "the rules hold when every place is given the same name" {
  check_game(each(0..3), games.all_called(each(Typed.all)), Calling.all)
}

// Which of a district's places lend their grounds to the start of a name.
type Neighbour = Int where 0 <= it < 5
type Lenders = List<Neighbour> where it.size <= 2

// Only a ground can tell these names apart, and it often makes a neighbour's name.
test "telling apart finishes, however many rounds it takes" (seed: Int, starts: [Lenders; 5]) {
  var history = World(seed)
  for at, lenders in starts {
    grounds = lenders.map(lender => history.places[lender].site.ground.name).join(" ")
    earlier = history.places
    history.name_place(at, names.parse("{grounds} {Typed.everywhere.text}"))
    check_record(history, earlier)
  }
}

// Any two of these words can be run together either way round, so that gaining one often makes a
// neighbour's name.
test "telling apart finishes when the player's words are all alike" (
  seed: Int,
  starts: [Lenders; 5],
) {
  var history = World(seed), rng = random.new(seed), described = Description {}
  for at, lenders in starts {
    grounds = lenders.map(lender => history.places[lender].site.ground.name).join(" ")
    history.name_place(at, names.parse("{grounds} {Typed.everywhere.text}"))
  }

  history.survey()
  var grounds = Ground.all.map(ground => "{ground.name}")
  rng.shuffle(edit grounds)
  for at, meaning in grounds + Comparison.all.map(comparison => "{comparison.name}") {
    described.words.give(meaning, "a".repeat(at + 1))
  }

  earlier = history.places
  history.settle(:traders, described)
  check_record(history, earlier)
}

test "the rules hold after many waves" { check_game(1, [], Calling.all.repeat(8)) }
