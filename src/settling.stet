// Decides what a people do with each name. The lineage's own methods hold them to the rules.
import random
import ./adoption
import ./island { Kind }
import ./lineage { Lineage }
import ./peoples { People }
import ./places { Place, all_continue }

// Even those who understand a name sometimes just like the sound of it.
const translating_chance = 0.9
const extending_chance = 0.5

// The chance that a district's settlers call each hill, say, just "the Hill".
const shortening_chance = 0.2

// The people have done something with the name, and all that's understood of it is now theirs.
pub spec fn is_taken_over(place: Place, earlier: Place, people: People) -> Bool {
  place.lineage is some(now)
    and earlier.lineage is some(was)
    and now.is_work_of(people, was)
    and now.steps.size > was.steps.size
    and now.name().is_in(people.language.name)
}

// The people have translated the name, and done nothing else with it.
pub spec fn was_only_translated(place: Place, earlier: Place, people: People) -> Bool {
  place.lineage is some(now)
    and earlier.lineage is some(was)
    and now.was_translated_first(was, people.language)
    and now.steps.size == was.steps.size + 1
}

// The people come to the place, and have learned every word of its name.
pub spec fn settles_and_knows_name(place: Place, people: People) -> Bool {
  people.regions.has(place.site.region)
    and place.lineage is some(record)
    and people.has_learned(record.name())
}

// Every place has to have a name. Some may be left as namesakes. `picked` has the numbers of those
// that they are to translate, whatever chance says.
pub fn take_over(edit places: [Place], people: People, picked: Set<Int>, edit rng: random.Rng) {
  proved require people.settles_each_once()
  proved require every place in places {
    if picked.has(place.site.number) { settles_and_knows_name(place, people) }
  }

  claim all_continue(places, old places)
  claim every at, place in places {
    if picked.has(place.site.number) { was_only_translated(place, (old places)[at], people) }
  }

  claim every at, place in places {
    if people.regions.has(place.site.region) {
      is_taken_over(place, (old places)[at], people)
    } else {
      place == (old places)[at]
    }
  }

  for done, region in people.regions {
    invariant all_continue(places, old places)

    kinds =
      places.map(place => place.site).filter(site => site.region == region).map(site => site.kind)
    shortened_kind = if rng.chance(shortening_chance) { rng.choice(kinds) } else { none }
    for index, edit place in places {
      invariant every at, other in places {
        if people.regions[..done].has(other.site.region)
            or (at < index and other.site.region == region) {
          is_taken_over(other, (old places)[at], people)
            and if picked.has(other.site.number) {
              was_only_translated(other, (old places)[at], people)
            }
        } else {
          other == (old places)[at]
        }
      }

      if place.site.region != region { continue }
      kind = place.site.kind
      is_picked = picked.has(place.site.number)
      edit record = place.lineage else panic("every place is named before anyone settles")
      if shortened_kind == kind and not is_picked { record.shorten(people, kind) }
      adopt(edit record, kind, people, is_picked, edit rng)
    }
  }
}

fn adopt(edit record: Lineage, kind: Kind, people: People, is_picked: Bool, edit rng: random.Rng) {
  claim record.is_work_of(people, old record) and record.steps.size > old record.steps.size
  claim record.name().is_in(people.language.name)
  claim if is_picked and people.has_learned((old record).name()) {
    record.was_translated_first(old record, people.language)
      and record.steps.size == old record.steps.size + 1
  }

  found = record.name()
  if adoption.is_fully_understood(found, people) {
    // Chance is drawn even when a pick overrules it.
    would_translate = rng.chance(translating_chance)
    if would_translate or is_picked { record.translate(people) } else { record.borrow(people) }
    return
  }

  record.borrow(people)
  if rng.chance(people.calling.fancy) and record.mistake(people) { return }

  // Those who can tell that the name says "hill" see no need to say it again.
  knows_kind = found.parts.any(part => part.meaning == kind.name and people.understands(part))
  if not knows_kind and rng.chance(extending_chance) { record.extend(people, kind) }
}
