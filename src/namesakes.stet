// Tells apart the places in a district that have ended up with the same name.
import ./distinctions
import ./languages { Language }
import ./names { Part }
import ./places { Place, all_continue }

pub fn are_namesakes(a: Place, b: Place) -> Bool {
  a.site.region == b.site.region and a.name() is some(name) and b.is_called(name)
}

pub spec fn are_all_apart(places: [Place]) -> Bool {
  every i in 0..places.size {
    every j in 0..i { not are_namesakes(places[i], places[j]) }
  }
}

// One round is nearly always enough. Another follows only if a place's ground gave it a name that a
// neighbour already had, and since no two neighbours share a ground, that can't go on.
pub fn tell_apart(edit places: [Place], language: Language) {
  claim are_all_apart(places)
  claim all_continue(places, old places)

  while find_namesake(places) is some(at) { split_group(edit places, at, language) }
}

fn find_namesake(places: [Place]) -> Int? {
  claim if result is none { are_all_apart(places) }

  for i in 0..places.size {
    for j in 0..i {
      if are_namesakes(places[i], places[j]) { return j }
    }
  }

  none
}

// Adds a word to the name of `places[first]`, and to that of each of its namesakes.
fn split_group(edit places: [Place], first: Int, language: Language) {
  claim all_continue(places, old places)

  group =
    List.filled_by(places.size, at => at).filter(at => are_namesakes(places[first], places[at]))
  noticed = distinctions.noticed_about(places[first].site.kind)
  for at in group {
    site = places[at].site
    rivals = group.filter(other => other != at).map(other => places[other].site)
    usable =
      noticed.filter(comparison => is_usable(language.word(comparison.name), places[at], places))
    distinction = distinctions.choose(site, rivals, usable)
    edit record = places[at].lineage else panic("a namesake has a name")
    record.distinguish(language, distinction, site, rivals)
  }
}

// A comparison is no use if the name already has that word, or if it would make a neighbour's name.
fn is_usable(word: Part, place: Place, places: [Place]) -> Bool {
  name = place.name() else panic("a namesake has a name")
  longer = name.qualified(word)
  not name.has_meaning(word.meaning)
    and not places.any(other => other.site.region == place.site.region and other.is_called(longer))
}
