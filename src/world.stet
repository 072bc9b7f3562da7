// The island's history. Every change to a name goes through here.
import random
import ./accents { Accent }
import ./adoption
import ./descriptions { Description }
import ./happenings
import ./island { Island, Region }
import ./languages { Language }
import ./lineage { Lineage, Naming }
import ./names { Name }
import ./namesakes
import ./peoples { Calling, People }
import ./places { Place, all_continue, all_stay_pickable, have_own_numbers_and_grounds }
import ./prose { capitalize }
import ./settling
import ./sounds
import ./vocabulary

pub const founding_year = 1

pub type World {
  pub readonly seed: Int,
  pub readonly land: Island,
  // A place's index is one less than its number.
  pub readonly places: List<Place>,
  // In order of arrival. The dredgers aren't among them.
  pub readonly settlers: List<People> = [],
  // The waves take these in turn, so that neighbours in time don't sound alike.
  accents: List<Accent>,
  // The letters of English's name and of every wave's, and of any that was drawn and then gave way
  // to the player's. No name is drawn twice, so that naming one wave doesn't alter a later draw.
  spent_names: Set<Text> = Set.of([names.letters_of(names.english_name)]),
  rng: random.Rng,
}
  // No two places in a district have the same name.
  claim namesakes.are_all_apart(@places)
  // A place's number finds it, and its ground tells it from its neighbours.
  claim have_own_numbers_and_grounds(@places)
  // A distinguishing word is true of the place that gained it, and not of its rivals.
  claim namesakes.are_all_true(@places)
  // No wave knows a word that it couldn't have heard from the locals.
  claim every wave, people in @settlers { could_have_learned(people, @settlers[..wave]) }
  // No word that a wave coined has a screened run of letters.
  claim every people in @settlers { people.language.coined_nothing_offensive() }
  // No two of a wave's meanings share a word.
  claim every people in @settlers { languages.have_no_homonyms(people.language.words) }
  // A wave had learned each part of any name that it translated, and any word that it cut one down
  // to.
  claim every place in @places { was_understood(place, @settlers) }
  // A wave borrowed with no sounds but its own, and the screen's vowels. If the player gave them,
  // no two that meet spell another.
  claim every place in @places { was_borrowed_in_accent(place, @settlers) }
  // Whatever is understood of a name is in the language of its district's latest settlers.
  claim every place in @places { place.is_in(local_language(@settlers, place.site.region)) }
  // Nobody settles until every place is named.
  claim @settlers.is_empty() or every place in @places { place.lineage is not none }
  // No place loses its original naming, or any step since.
  claim every method { all_continue(@places, old @places) }

pub fn World.new(seed: Int) -> World {
  var rng = random.new(seed)
  land = island.dredge(edit rng)
  dealt = happenings.deal(land, edit rng)
  places =
    List.filled_by(land.sites.size, at => Place { site: land.sites[at], happening: dealt[at] })
  World { seed, land, places, accents: rng.sample(accents.all, accents.all.size), rng }
}

pub fn World.unnamed_count(self) -> Int { @places.count(place => place.lineage is none) }

// Gives a place its original name.
pub fn World.name_place(edit self, at: Int, take name: Name) {
  require 0 <= at < @places.size and @places[at].lineage is none
  proved require name.is_in(names.english_name)
  claim @places[at].lineage is some(record)
    and record.origin.name == old name
    and record.origin.occasion == @places[at].happening.story
  claim all_stay_pickable(@places, old @places)

  @places[at].lineage = Lineage(Naming { name, occasion: @places[at].happening.story })
  namesakes.tell_apart(edit @places, languages.english())
}

// Names each place that's still unnamed, after what happened there.
pub fn World.survey(edit self) {
  claim all_stay_pickable(@places, old @places)

  for at in 0..@places.size {
    if @places[at].lineage is not none { continue }
    ideas = @places[at].ideas()
    drawn = @rng.below(ideas.size)
    @name_place(at, ideas[drawn])
  }
}

// A step is credited to a language by its name, so no two may have the same one.
pub fn World.is_taken(self, name: Str) -> Bool {
  names.letters_of(name) == names.letters_of(names.english_name)
    or @settlers.any(people => people.is_called(name))
}

// Brings the next wave of settlers, whose calling is left to chance if it's none.
pub fn World.settle(edit self, calling: Calling?, described: Description = Description {}) {
  require @unnamed_count() == 0
  require if described.name is some(name) { not @is_taken(name) }
  proved require can_keep_picks(@places, described)

  claim @settlers.size == old @settlers.size + 1
  claim identical(@settlers[..@settlers.size - 1], (old @settlers)[..])
  claim is_as_described(@settlers[@settlers.size - 1], described)

  // Every name in their districts gains a step, no other does, and the record credits it to them.
  claim every at, place in @places {
    newcomers = @settlers[@settlers.size - 1]
    known = (old @places)[at].steps().size
    (place.steps().size > known) == newcomers.regions.has(place.site.region)
      and every step in known..place.steps().size {
        place.steps()[step].by == newcomers.language.name
      }
  }

  // They translate each picked name, and do nothing more to it than tell it from a namesake.
  claim every at, place in @places {
    if described.picks(place) {
      was_translated_and_at_most_told_apart(place, (old @places)[at], @settlers[@settlers.size - 1])
    }
  }

  people = @next_people(calling, described)
  settling.take_over(edit @places, people, described.picked, edit @rng)

  // A district that they left alone has no namesakes, so it gains no words of theirs.
  prove every region: Region {
    if namesakes.had_namesakes(@places, region) { people.regions.has(region) }
  }

  namesakes.tell_apart(edit @places, people.language)
  @settlers.push(people)
}

// Every island's history depends on the order of these draws, and on how many each step makes. To
// add, drop or move one would give players a different history for the same seed and commands.
fn World.next_people(edit self, typed_calling: Calling?, described: Description) -> People {
  proved require can_keep_picks(@places, described)
  claim identical(self, World { ..old self, spent_names: @spent_names, rng: @rng })
  claim could_have_learned(result, @settlers) and result.language.coined_nothing_offensive()
  claim is_as_described(result, described) and languages.have_no_homonyms(result.language.words)
  claim result.settles_each_once()
  claim every place in @places {
    if described.picks(place) { settling.settles_and_knows_name(place, result) }
  }

  // The player's words may be for other meanings too, but there's nobody to learn those from.
  meanings = @meanings()
  accent = described.accent else @accents[@settlers.size % @accents.size]

  // These three are drawn even if the player has a say in them, and then overruled.
  name = @draw_name(accent, described)
  regions = @draw_regions(described)
  language = draw_language(name, accent, meanings, described, edit @rng)

  // A typed calling skips its draw, and so shifts every later one, even if it's the calling that
  // would have come. Histories depend on that too.
  calling = typed_calling else Calling.all[@rng.below(Calling.all.size)]
  year = (@settlers.last()?.year else founding_year) + @rng.between(70, 190)

  var people = People { language, accent, calling, year, regions }
  @teach_by_chance(edit people, meanings)
  @teach_picked_names(edit people, described)
  people
}

fn World.draw_name(edit self, accent: Accent, described: Description) -> Text {
  word = languages.coin_unused(accent, 2, letters => @spent_names.has(letters), edit @rng)
  drawn = sounds.spell(word)
  name = described.name else capitalize(drawn)
  @spent_names.add(drawn)
  @spent_names.add(names.letters_of(name))
  name
}

// A later wave may leave one district alone, so that the map ends up in several languages.
fn World.draw_regions(edit self, described: Description) -> List<Region> {
  var regions = Region.all.list()
  if not @settlers.is_empty() and @rng.chance(0.4) {
    spared = @rng.below(regions.size)
    has_pick = @places.any(place => place.site.region == regions[spared] and described.picks(place))
    if not has_pick { regions.remove(spared) }
  }

  regions
}

fn draw_language(
  take name: Text,
  accent: Accent,
  meanings: [Text],
  described: Description,
  edit rng: random.Rng,
) -> Language {
  var language = languages.invent(name, accent, meanings, edit rng, described.words)
  if described.order is some(order) { language.style = order.style() }
  language
}

// The people learn some of the words of each language that's spoken where they settle.
fn World.teach_by_chance(edit self, edit people: People, meanings: [Text]) {
  proved require every meaning in meanings { people.language.words.has(meaning) }
  proved require could_have_learned(people, @settlers)

  for local in Set.of(people.regions.map(region => @language_of(region))) {
    invariant people.regions == (old people).regions and could_have_learned(people, @settlers)

    people.learn(local, meanings, edit @rng)
  }
}

// The people learn every word of each picked name, which takes no draw.
fn World.teach_picked_names(self, edit people: People, described: Description) {
  proved require could_have_learned(people, @settlers)
  proved require every place in @places {
    if described.picks(place) {
      place.can_be_picked() and people.regions.has(place.site.region)
    }
  }

  for done, place in @places {
    invariant people.regions == (old people).regions and could_have_learned(people, @settlers)
    invariant every other in @places[..done] {
      if described.picks(other) { settling.settles_and_knows_name(other, people) }
    }

    if not described.picks(place) { continue }
    people.learn_name(place.name() else panic("a picked place has a name"))
  }
}

pub spec fn can_keep_picks(places: [Place], described: Description) -> Bool {
  every place in places {
    if described.picks(place) { place.can_be_picked() }
  }
}

// What a pick promises. Unlike `settling.was_only_translated`, it allows for the distinguishing
// words that are added once the wave has dealt with every name.
pub spec fn was_translated_and_at_most_told_apart(
  place: Place,
  earlier: Place,
  people: People,
) -> Bool {
  place.lineage is some(now)
    and earlier.lineage is some(was)
    and now.was_translated_first(was, people.language)
    and every at in was.steps.size + 1..now.steps.size {
      now.steps[at].change is :distinguished(..)
    }
}

spec fn is_as_described(people: People, described: Description) -> Bool {
  languages.are_made_of(people.language.words, described.words, people.accent)
    and (if described.name is some(name) { people.language.name == name })
    and (if described.accent is some(accent) { people.accent == accent })
    and if described.order is some(order) { people.language.style == order.style() }
}

// Each word that the people know is from the language of a district that they settle, as the
// `earlier` waves left it, and they have a word of their own for it.
spec fn could_have_learned(people: People, earlier: [People]) -> Bool {
  every (language, meaning) in people.learned {
    people.language.words.has(meaning)
      and any region in people.regions { language == local_language(earlier, region) }
  }
}

// The name of the language that's spoken in a district now.
pub fn World.language_of(self, region: Region) -> Text {
  claim result == local_language(@settlers, region)

  @settlers.last_where(people => people.regions.has(region))?.language.name else names.english_name
}

// The language of the latest wave to settle the district, or English if none has.
spec fn local_language(settlers: [People], region: Region) -> Str {
  latest = settlers.last() else return names.english_name
  if latest.regions.has(region) { return latest.language.name }
  local_language(settlers[..settlers.size - 1], region)
}

spec fn was_understood(place: Place, settlers: [People]) -> Bool {
  record = place.lineage else return true
  every at, step in record.steps {
    match step.change {
      :translated => was_learned(record.name_before(at), step.by, settlers)
      :shortened(_) => was_learned(step.name, step.by, settlers)
      else => true
    }
  }
}

spec fn was_borrowed_in_accent(place: Place, settlers: [People]) -> Bool {
  every step in place.steps() {
    if step.change is :borrowed {
      any people in settlers {
        people.language.name == step.by and adoption.is_in_accent(step.name, people.accent)
      }
    }
  }
}

spec fn was_learned(name: Name, by: Str, settlers: [People]) -> Bool {
  any people in settlers { people.language.name == by and people.has_learned(name) }
}

// Every language has the common words, and those that the player brought, but for people's names.
fn World.meanings(self) -> List<Text> {
  var meanings = Set.of(vocabulary.roles.keys())
  for place in @places {
    record = place.lineage else continue
    for part in record.origin.name.parts {
      if not part.is_personal() { meanings.add(part.meaning) }
    }
  }

  meanings.keys()
}
