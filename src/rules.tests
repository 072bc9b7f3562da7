// Plays whole games, and checks the rules in NOTES.md against the record. The checks are written
// from the rules' words, and don't use the code that enforces them.
import random
import ./accents { Accent }
import ./adoption
import ./descriptions { Description }
import ./distinctions { Comparison }
import ./games { Move, Namings, Typed, Waves }
import ./island { Ground, Site }
import ./lineage { Step }
import ./names { Name, Part, Style }
import ./peoples { Calling, People }
import ./places { Place }
import ./rules/describing { check_description }
import ./rules/picking { check_picks }
import ./samples
import ./sounds { Sound }
import ./world { World }

fn written_letters(name: Name) -> Text {
  name.written().lower_ascii().replace(" ", "").replace("-", "").replace("'", "")
}

// This goes by whole words, since there's a "red" in "dredged chalk".
fn has_ground(word: Str, site: Site) -> Bool {
  site.ground.description.trim_suffix(".").words().has(word)
}

fn is_true_of(word: Str, site: Site, rival: Site) -> Bool {
  match word {
    "upper" => site.feet_high > rival.feet_high
    "lower" => site.feet_high < rival.feet_high
    "great" => site.paces_across > rival.paces_across
    "little" => site.paces_across < rival.paces_across
    "north" => site.row < rival.row
    "south" => site.row > rival.row
    "east" => site.number > rival.number
    "west" => site.number < rival.number
    else => has_ground(word, site) and not has_ground(word, rival)
  }
}

// A run of letters that settlers never spell, and what a borrowing has in its place.
table Run | instead: Str {
  fag     | "fig"
  fuk     | "fak"
  kike    | "kake"
  kunt    | "kant"
  nig     | "nag"
  rape    | "ripe"
  shit    | "shat"
}

fn has_run(text: Str) -> Bool { Run.all.any(run => text.lower_ascii().contains(run.name)) }

fn without_runs(take spelling: Text) -> Text {
  for run in Run.all { spelling = spelling.replace(run.name, run.instead) }
  spelling
}

// `word` has the sounds that were `said`, but for vowels that the screen could have changed.
fn is_like_but_for_screen(word: [Sound], said: [Sound]) -> Bool {
  said.size == word.size and every at, sound in said {
    sound == word[at] or (word[at].is_vowel() and sound == if word[at] == :a { :i } else { :a })
  }
}

// Leaves out the first of two sounds that spell kh, ng, sh or th, if the player didn't give that.
fn without_stray_pairs(word: [Sound], accent: Accent) -> List<Sound> {
  given = (accent.consonants + accent.endings).map(sound => sound.name)
  var kept = List<Sound>()
  for at, sound in word {
    pair = "{sound.name}{word.get(at + 1)?.name else ""}"
    is_stray = at + 1 < word.size and pair is "kh" | "ng" | "sh" | "th" and not given.has(pair)
    if not (accent.is_given and is_stray) { kept.push(sound) }
  }

  kept
}

// The start of `source` that wore down to `part`, as it was before the screen.
fn unscreened_start(source: Part, part: Part, accent: Accent) -> List<Sound>? {
  adapted = accent.adapt(source.sounds)
  for size in part.sounds.size..=adapted.size {
    start = without_stray_pairs(adapted[..size], accent)
    if is_like_but_for_screen(start, part.sounds) { return start }
  }

  none
}

// Each part is the start of one of the old parts as these people say it, and they keep their order.
// A vowel differs only where it's the first of a screened run, and there it always does.
fn check_borrowing(found: Name, made: Name, people: People) {
  sources = found.spoken()
  var next = 0, unscreened = ""
  for part in made.spoken() {
    skipped = sources[next..].find_where(source => {
      source.meaning == part.meaning
        and source.language == part.language
        and unscreened_start(source, part, people.accent) is not none
    }) else panic("{part.spelling} isn't in {found.written()}")

    start =
      unscreened_start(sources[next + skipped], part, people.accent) else panic("it was just found")
    unscreened.add(sounds.spell(start))
    next += skipped + 1
    expect part.spelling == sounds.spell(part.sounds) and sounds.syllable_count(part.sounds) > 0
  }

  expect made.written().lower_ascii() == without_runs(unscreened)

  // It only wears down if it's longer than four syllables.
  in_full = sources.sum(source => sounds.syllable_count(people.accent.adapt(source.sounds)))
  syllables = made.parts.sum(part => sounds.syllable_count(part.sounds))
  expect if in_full <= 4 { syllables == in_full } else { syllables <= 4 }
}

// The new words are the people's own, and sound like what they replace without meaning the same.
fn check_mistake(found: Name, made: Name, people: People) {
  var replaced = found, words = made
  if made.parts.last() is some(kept) and kept.is_fossil {
    expect replaced.parts.last() == kept
    replaced = Name { ..found, parts: found.parts[..found.parts.size - 1] }
    words = Name { ..made, parts: made.parts[..made.parts.size - 1] }
  }

  for word in words.parts {
    expect word == people.language.word(word.meaning)
    expect not replaced.parts.any(part => part.meaning == word.meaning)
  }

  heard = replaced.spoken().flat_map(part => part.sounds)
  said = words.spoken().flat_map(part => part.sounds)
  expect 4 * sounds.distance(heard, said) <= 5 * heard.size
}

// Blanks the words that the player gave a wave, but not a borrowing of one.
fn without_given_words(take name: Name, history: World) -> Name {
  for edit part in name.parts {
    people =
      history.settlers.first_where(people => people.language.name == part.language) else continue
    is_given = people.language.words.get(part.meaning) is some(:given(_))
    if is_given and not part.is_fossil { part.spelling = "?" }
  }

  name
}

fn check_step(history: World, place: Place, before: Name, step: Step) {
  people = history.settlers.first_where(people => people.language.name == step.by)
  meanings_before = before.parts.map(part => part.meaning)
  meanings = step.name.parts.map(part => part.meaning)
  if people is some(settlers) {
    expect not has_run(without_given_words(step.name, history).written())
      and not has_run(settlers.language.name)
    for part in step.name.parts {
      is_new = not part.is_fossil and not before.parts.has(part)
      if is_new { expect part == settlers.language.word(part.meaning) }
    }
  }

  match step.change {
    :translated => {
      settlers = people else panic("only settlers translate")
      expect meanings == meanings_before
      for part in before.parts {
        expect not part.is_fossil and settlers.learned.has((part.language, part.meaning))
      }
    }
    :borrowed => {
      expect step.name.parts.all(part => part.is_fossil and meanings_before.has(part.meaning))
      check_borrowing(before, step.name, people else panic("only settlers borrow"))
    }
    :mistaken => {
      expect meanings != meanings_before
      check_mistake(before, step.name, people else panic("only settlers mistake"))
    }
    :extended(_) => expect meanings == meanings_before + [place.site.kind.name]
    :shortened(_) => {
      settlers = people else panic("only settlers cut a name short")
      kept = step.name.parts[0]
      expect meanings == [place.site.kind.name] and before.parts.has(kept)
      expect not kept.is_fossil and settlers.learned.has((kept.language, kept.meaning))
    }
    :distinguished(_, rivals) => {
      expect step.name.parts[1..] == before.parts and not rivals.is_empty()
      for number in rivals {
        rival = history.places[number - 1]
        expect rival.site.region == place.site.region
        expect is_true_of(meanings[0], place.site, rival.site)
        expect gained_a_word(rival, before, step.by)
      }
    }
  }
}

fn gained_a_word(place: Place, shared: Name, by: Str) -> Bool {
  record = place.lineage else return false
  for at, step in record.steps {
    had_name = written_letters(record.name_before(at)) == written_letters(shared)
    if step.change is :distinguished(..) and step.by == by and had_name { return true }
  }

  false
}

fn check_record(history: World, earlier: [Place]) {
  var taken = Set<(Int, Text)>()
  for at, place in history.places {
    if earlier[at].lineage is some(was) {
      expect place.lineage is some(now)
        and now.origin == was.origin
        and now.steps.starts_with(was.steps)
    }

    record = place.lineage else continue
    var name = record.origin.name
    for step in record.steps {
      check_step(history, place, name, step)
      name = step.name
    }

    expect place.title() == name.written()
    expect not taken.has((at / 5, written_letters(name)))
    taken.add((at / 5, written_letters(name)))
  }
}

// Someone who reads what the wave has coined and borrowed finds only the sounds that it was given.
fn check_given_sounds(move: Move) {
  people = move.people else return
  accent = move.described.accent else return
  own = accent.consonants + accent.endings + accent.vowels
  language = people.language
  var coined = language.words.keys()
    .filter(meaning => not move.described.words.spellings.has(meaning))
    .map(meaning => language.word(meaning).spelling)
  if move.described.name is none { coined.push(language.name) }
  for word in coined { expect strays(word, own) == [] }

  for at in 0..15 {
    for event in move.events(at) {
      if event.step.change is not :borrowed { continue }
      expect strays(event.step.name.written(), own + [:a, :i]) == []
    }
  }
}

// The sounds that a word seems to have, other than those allowed.
fn strays(word: Str, allowed: [Sound]) -> List<Sound> {
  sounds.read_as_spelled(word.lower_ascii()).filter(sound => not allowed.has(sound))
}

fn check_game(seed: Int, namings: Namings, waves: [Calling]) {
  games.play(seed, namings, waves, move => {
    check_record(move.after, move.before.places)
    check_description(move)
    check_given_sounds(move)
    check_picks(move)
  })
}

test "the rules hold after every naming and every wave" (
  seed: Int,
  namings: Namings,
  waves: Waves,
) {
  check_game(seed, namings, waves)
}

test "a people spell only the sounds that they were given, however often two of those meet" (
  seed: Int,
  is_first: Bool,
) {
  var history = games.surveyed(seed), rng = random.new(seed)
  if not is_first { history.settle(none) }
  before = history
  described = Description { accent: games.crowded_accent(edit rng) }
  history.settle(:raiders, described)
  check_given_sounds(Move { before, after: history, people: history.settlers.last(), described })
  check_record(history, before.places)
}

test "a people leave out just the first sound of each stray pair, once a word is finished" (
  seed: Int,
  is_head_first: Bool,
) {
  var rng = random.new(seed)
  accent = games.crowded_accent(edit rng)
  invented = Accent { ..accent, is_given: false }
  var dice = copy rng
  expect accent.coin(4, edit rng) == without_stray_pairs(invented.coin(4, edit dice), accent)

  people = samples.settlers(0, is_head_first)
  for _ in 0..20 {
    words = List.filled_by(
      rng.between(1, 3),
      _ => sounds.spell(invented.coin(rng.between(1, 3), edit rng)),
    )
    found = names.parse(words.join(" "))
    made = adoption.borrow(found, People { ..people, accent })
    check_borrowing(found, made, People { ..people, accent })

    // The screen may change other vowels in the two, and `check_borrowing` has judged those.
    in_full = adoption.borrow(found, People { ..people, accent: invented })
    expect consonants(made.spoken().flat_map(part => part.sounds))
      == consonants(without_stray_pairs(in_full.spoken().flat_map(part => part.sounds), accent))
  }
}

fn consonants(word: [Sound]) -> List<Sound> { word.filter(sound => not sound.is_vowel()) }

test "the rules hold when every place is given the same name" {
  check_game(each(0..3), games.all_called(each(Typed.all)), Calling.all)
}

// Which of a district's places lend their grounds to the start of a name.
type Neighbour = Int where 0 <= it < 5
type Lenders = List<Neighbour> where it.size <= 2

// Only a ground can tell these names apart, and it often makes a neighbour's name.
test "telling apart finishes, however many rounds it takes" (seed: Int, starts: [Lenders; 5]) {
  var history = World(seed)
  for at, lenders in starts {
    grounds = lenders.map(lender => history.places[lender].site.ground.name).join(" ")
    earlier = history.places
    history.name_place(at, names.parse("{grounds} {Typed.everywhere.text}"))
    check_record(history, earlier)
  }
}

// Any two of these words can be run together either way round, so that gaining one often makes a
// neighbour's name.
test "telling apart finishes when the player's words are all alike" (
  seed: Int,
  starts: [Lenders; 5],
) {
  var history = World(seed), rng = random.new(seed), described = Description {}
  for at, lenders in starts {
    grounds = lenders.map(lender => history.places[lender].site.ground.name).join(" ")
    history.name_place(at, names.parse("{grounds} {Typed.everywhere.text}"))
  }

  history.survey()
  var grounds = Ground.all.map(ground => "{ground.name}")
  rng.shuffle(edit grounds)
  for at, meaning in grounds + Comparison.all.map(comparison => "{comparison.name}") {
    described.words.give(meaning, "a".repeat(at + 1))
  }

  earlier = history.places
  history.settle(:traders, described)
  check_record(history, earlier)
}

test "the rules hold after many waves" { check_game(1, [], Calling.all.repeat(8)) }

// Borrows a name of two parts, split after each of these letters in turn, and returns the results.
fn check_every_split(letters: Str, people: People) -> List<Text> {
  var results = List<Text>()
  for split in 1..=letters.size {
    halves = [letters[..split], letters[split..]].filter(half => not half.is_empty())
    spoken = halves.map(half => Part { ..names.english(half), sounds: sounds.read_plainly(half) })
    for is_head_first in [false, true] {
      found = names.from_spoken(spoken, Style { is_head_first })
      made = adoption.borrow(found, people)
      check_borrowing(found, made, people)
      results.push(made.letters())
    }
  }

  results
}

test "a borrowing changes each screened run in it, even two that touch or overlap" {
  is_head_first = each(false, true)
  var results = List<Text>()
  for accent in 0..accents.all.size {
    people = samples.settlers(accent, is_head_first)
    for first in Run.all {
      for second in Run.all {
        results += check_every_split(first.name + second.name, people)
        results += check_every_split(first.name + second.name[1..], people)
      }
    }
  }

  // Some accent can say each run, so none was passed over.
  for run in Run.all { expect results.any(result => result.contains(run.instead)) }
}

type Few = List<Sound> where it.size <= 3

test "a borrowing changes a screened run whatever is around it, and nothing else" (
  before: Few,
  run: Run,
  after: Few,
  is_head_first: Bool,
) {
  letters = sounds.spell(before) + run.name + sounds.spell(after)
  for accent in 0..accents.all.size {
    _ = check_every_split(letters, samples.settlers(accent, is_head_first))
  }
}
