// Plays whole games, and checks the rules in NOTES.md against the record. The checks are written
// from the rules' words, and don't use the code that enforces them.
import ./accents
import ./adoption
import ./games { Namings, Typed, Waves }
import ./island { Site }
import ./lineage { Step }
import ./names { Name, Part, Style }
import ./peoples { Calling, People }
import ./places { Place }
import ./samples
import ./session { Session }
import ./sounds { Sound }
import ./world { World }

fn sound_of(name: Name) -> Text {
  name.written().lower_ascii().replace(" ", "").replace("-", "").replace("'", "")
}

// This goes by whole words, since there's a "red" in "dredged chalk".
fn is_described_as(word: Str, site: Site) -> Bool {
  site.ground.description.trim_suffix(".").words().has(word)
}

fn is_true_of(word: Str, site: Site, rival: Site) -> Bool {
  match word {
    "upper" => site.feet_high > rival.feet_high
    "lower" => site.feet_high < rival.feet_high
    "great" => site.paces_across > rival.paces_across
    "little" => site.paces_across < rival.paces_across
    "north" => site.row < rival.row
    "south" => site.row > rival.row
    "east" => site.number > rival.number
    "west" => site.number < rival.number
    else => is_described_as(word, site) and not is_described_as(word, rival)
  }
}

// A run of letters that settlers never spell, and what a borrowing has in its place.
table Run | instead: Str {
  fag     | "fig"
  fuk     | "fak"
  kike    | "kake"
  kunt    | "kant"
  nig     | "nag"
  rape    | "ripe"
  shit    | "shat"
}

fn has_run(text: Str) -> Bool { Run.all.any(run => text.lower_ascii().contains(run.name)) }

fn without_runs(take spelling: Text) -> Text {
  for run in Run.all { spelling = spelling.replace(run.name, run.instead) }
  spelling
}

// `word` starts with the sounds that were `said`, but for vowels that the screen could have
// changed.
fn starts_like(word: [Sound], said: [Sound]) -> Bool {
  said.size <= word.size and every at, sound in said {
    sound == word[at] or (word[at].is_vowel() and sound == if word[at] == :a { :i } else { :a })
  }
}

// Each part is the start of one of the old parts as these people say it, and they keep their order.
// A vowel differs only where it's the first of a screened run, and there it always does.
fn check_borrowing(found: Name, made: Name, people: People) {
  sources = found.spoken()
  var next = 0, unscreened = ""
  for part in made.spoken() {
    skipped = sources[next..].find_where(source => {
      source.meaning == part.meaning
        and source.language == part.language
        and starts_like(people.accent.adapt(source.sounds), part.sounds)
    }) else panic("{part.spelling} isn't in {found.written()}")

    adapted = people.accent.adapt(sources[next + skipped].sounds)
    unscreened.add(sounds.spell(adapted[..part.sounds.size]))
    next += skipped + 1
    expect part.spelling == sounds.spell(part.sounds) and sounds.syllable_count(part.sounds) > 0
  }

  expect made.written().lower_ascii() == without_runs(unscreened)

  // It only wears down if it's longer than four syllables.
  in_full = sources.sum(source => sounds.syllable_count(people.accent.adapt(source.sounds)))
  syllables = made.parts.sum(part => sounds.syllable_count(part.sounds))
  expect if in_full <= 4 { syllables == in_full } else { syllables <= 4 }
}

// The new words are the people's own, and sound like what they replace without meaning the same.
fn check_mistake(found: Name, made: Name, people: People) {
  var replaced = found, words = made
  if made.parts.last() is some(kept) and kept.is_fossil {
    expect replaced.parts.last() == kept
    replaced = Name { ..found, parts: found.parts[..found.parts.size - 1] }
    words = Name { ..made, parts: made.parts[..made.parts.size - 1] }
  }

  for word in words.parts {
    expect word == people.language.word(word.meaning)
    expect not replaced.parts.any(part => part.meaning == word.meaning)
  }

  heard = replaced.spoken().flat_map(part => part.sounds)
  said = words.spoken().flat_map(part => part.sounds)
  expect 4 * sounds.distance(heard, said) <= 5 * heard.size
}

fn check_step(history: World, place: Place, before: Name, step: Step) {
  people = history.settlers.first_where(people => people.language.name == step.by)
  meanings_before = before.parts.map(part => part.meaning)
  meanings = step.name.parts.map(part => part.meaning)
  if people is some(settlers) {
    expect not has_run(step.name.written()) and not has_run(settlers.language.name)
    for part in step.name.parts {
      is_new = not part.is_fossil and not before.parts.has(part)
      if is_new { expect part == settlers.language.word(part.meaning) }
    }
  }

  match step.change {
    :translated => {
      settlers = people else panic("only settlers translate")
      expect meanings == meanings_before
      for part in before.parts {
        expect not part.is_fossil and settlers.learned.has((part.language, part.meaning))
      }
    }
    :borrowed => {
      expect step.name.parts.all(part => part.is_fossil and meanings_before.has(part.meaning))
      check_borrowing(before, step.name, people else panic("only settlers borrow"))
    }
    :mistaken => {
      expect meanings != meanings_before
      check_mistake(before, step.name, people else panic("only settlers mistake"))
    }
    :extended(_) => expect meanings == meanings_before + [place.site.kind.name]
    :shortened(_) => {
      settlers = people else panic("only settlers cut a name short")
      kept = step.name.parts[0]
      expect meanings == [place.site.kind.name] and before.parts.has(kept)
      expect not kept.is_fossil and settlers.learned.has((kept.language, kept.meaning))
    }
    :distinguished(_, rivals) => {
      expect step.name.parts[1..] == before.parts and not rivals.is_empty()
      for number in rivals {
        rival = history.places[number - 1]
        expect rival.site.region == place.site.region
        expect is_true_of(meanings[0], place.site, rival.site)
        expect gained_a_word(rival, before, step.by)
      }
    }
  }
}

fn gained_a_word(place: Place, shared: Name, by: Str) -> Bool {
  record = place.lineage else return false
  for at, step in record.steps {
    had_name = sound_of(record.name_before(at)) == sound_of(shared)
    if step.change is :distinguished(..) and step.by == by and had_name { return true }
  }

  false
}

fn check_rules(history: World, earlier: [Place]) {
  var taken = Set<(Int, Text)>()
  for at, place in history.places {
    if earlier[at].lineage is some(was) {
      expect place.lineage is some(now)
        and now.origin == was.origin
        and now.steps.starts_with(was.steps)
    }

    record = place.lineage else continue
    var name = record.origin.name
    for step in record.steps {
      check_step(history, place, name, step)
      name = step.name
    }

    expect place.title() == name.written()
    expect not taken.has((at / 5, sound_of(name)))
    taken.add((at / 5, sound_of(name)))
  }
}

fn play(seed: Int, namings: Namings, waves: [Calling]) {
  games.play(seed, namings, waves, move => check_rules(move.after, move.before.places))
}

test "the rules hold after every naming and every wave" (
  seed: Int,
  namings: Namings,
  waves: Waves,
) {
  play(seed, namings, waves)
}

test "the rules hold when every place is given the same name" {
  play(each(0..3), games.all_called(each(Typed.all)), Calling.all)
}

// Which of a district's places lend their grounds to the start of a name.
type Neighbour = Int where 0 <= it < 5
type Lenders = List<Neighbour> where it.size <= 2

// Only a ground can tell these names apart, and it often makes a neighbour's name.
test "telling apart finishes, however many rounds it takes" (seed: Int, starts: [Lenders; 5]) {
  var history = World(seed)
  for at, lenders in starts {
    grounds = lenders.map(lender => history.places[lender].site.ground.name).join(" ")
    earlier = history.places
    history.name_place(at, names.parse("{grounds} {Typed.everywhere.text}"))
    check_rules(history, earlier)
  }
}

test "the rules hold after many waves" { play(1, [], Calling.all.repeat(8)) }

// Borrows a name of two parts, split after each of these letters in turn, and returns the results.
fn check_every_split(letters: Str, people: People) -> List<Text> {
  var results = List<Text>()
  for split in 1..=letters.size {
    halves = [letters[..split], letters[split..]].filter(half => not half.is_empty())
    spoken = halves.map(half => Part { ..names.english(half), sounds: sounds.read_plainly(half) })
    for is_head_first in [false, true] {
      found = names.from_spoken(spoken, Style { is_head_first })
      made = adoption.borrow(found, people)
      check_borrowing(found, made, people)
      results.push(made.letters())
    }
  }

  results
}

test "a borrowing changes each screened run in it, even two that touch or overlap" {
  is_head_first = each(false, true)
  var results = List<Text>()
  for accent in 0..accents.all.size {
    people = samples.settlers(accent, is_head_first)
    for first in Run.all {
      for second in Run.all {
        results += check_every_split(first.name + second.name, people)
        results += check_every_split(first.name + second.name[1..], people)
      }
    }
  }

  // Some accent can say each run, so none was passed over.
  for run in Run.all { expect results.any(result => result.contains(run.instead)) }
}

type Few = List<Sound> where it.size <= 3

test "a borrowing changes a screened run whatever is around it, and nothing else" (
  before: Few,
  run: Run,
  after: Few,
  is_head_first: Bool,
) {
  letters = sounds.spell(before) + run.name + sounds.spell(after)
  for accent in 0..accents.all.size {
    _ = check_every_split(letters, samples.settlers(accent, is_head_first))
  }
}

table Glance | line: Str {
  map        | "map"
  walk       | "walk"
  look       | "look"
  guide      | "guide"
  gazetteer  | "gazetteer 3"
  glossary   | "glossary"
  refused    | "settle tourists"
}

test "a history depends on the seed and what's done, and not on what's looked at" (
  seed: Int,
  glances: [Glance; 3],
) {
  var plain = Session(seed), curious = Session(seed)
  for at, line in ["survey", "settle", "settle"] {
    _ = curious.answer(glances[at].line)
    expect curious.answer(line) == plain.answer(line)
  }

  expect curious.answer("guide") == plain.answer("guide")
}

test "whatever is typed, the game goes on" (name: Text, operand: Text) {
  var game = Session(7)
  for line in [name, "name {name}", "survey", "settle", "guide {operand}", "guide", "gazetteer"] {
    reply = game.answer(line)
    expect not reply.is_empty() and not reply.replace("\n", "").has_controls()
  }
}
