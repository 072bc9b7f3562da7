// Tells apart the places in a district that have ended up with the same name.
import ./distinctions
import ./island { Region, Site }
import ./languages { Language }
import ./lineage { Step }
import ./names { Part }
import ./places { Place, all_continue, all_stay_pickable, have_own_numbers_and_grounds }

pub fn are_namesakes(a: Place, b: Place) -> Bool {
  // The other claims rest on this function, so a slip in it would leave them all true.
  claim result
    == (a.lineage is some(one)
      and b.lineage is some(other)
      and one.name().letters() == other.name().letters()
      and a.site.region == b.site.region)

  a.site.region == b.site.region and a.name() is some(name) and b.is_called(name)
}

pub spec fn are_all_apart(places: [Place]) -> Bool {
  every i in 0..places.size {
    every j in 0..i { not are_namesakes(places[i], places[j]) }
  }
}

// One round is nearly always enough. Another follows only if a place's ground gave it a name that a
// neighbour already had, and since no two neighbours share a ground, that can't go on. That needs
// the language to have a different word for each ground.
pub fn tell_apart(edit places: [Place], language: Language) {
  proved require have_own_numbers_and_grounds(places) and are_all_true(places)
  claim are_all_apart(places) and are_all_true(places)
  claim all_continue(places, old places) and all_stay_pickable(places, old places)

  // It isn't enough for one of two namesakes to give way.
  claim every at in 0..places.size {
    if has_namesake(old places, at) { gained_a_word(places[at], (old places)[at]) }
  }

  claim every at, place in places { only_gained_words(place, old places, at, language.name) }

  while find_namesake(places) is some(first) {
    invariant are_all_true(places)
    invariant every at, place in places { only_gained_words(place, old places, at, language.name) }
    invariant all_continue(places, old places) and all_stay_pickable(places, old places)
    invariant every at in 0..places.size {
      places[at] == (old places)[at] or gained_a_word(places[at], (old places)[at])
    }

    // Namesakes change together, so none is left behind with the bare name.
    invariant every a in 0..places.size {
      every b in 0..places.size {
        if are_namesakes((old places)[a], (old places)[b]) and places[a] == (old places)[a] {
          places[b] == (old places)[b]
        }
      }
    }

    split_group(edit places, first, language)
  }
}

fn find_namesake(places: [Place]) -> Int? {
  claim if result is none { are_all_apart(places) }
  claim if result is some(at) { has_namesake(places, at) }

  for i in 0..places.size {
    for j in 0..i {
      if are_namesakes(places[i], places[j]) { return j }
    }
  }

  none
}

// Adds a word to the name of `places[first]`, and to that of each of its namesakes.
fn split_group(edit places: [Place], first: Int, language: Language) {
  proved require has_namesake(places, first)
    and have_own_numbers_and_grounds(places)
    and are_all_true(places)
  claim are_all_true(places)
  claim all_continue(places, old places) and all_stay_pickable(places, old places)
  claim every at in 0..places.size {
    if are_namesakes((old places)[first], (old places)[at]) {
      is_told_apart(places[at], old places, at, language.name)
    } else {
      places[at] == (old places)[at]
    }
  }

  group =
    List.filled_by(places.size, at => at).filter(at => are_namesakes(places[first], places[at]))
  prove every at in 0..places.size { group.has(at) == are_namesakes(places[first], places[at]) }
  prove every at in group { 0 <= at < places.size }
  prove every i in 0..group.size {
    every j in 0..i { group[j] < group[i] }
  }

  noticed = distinctions.noticed_about(places[first].site.kind)
  for done, at in group {
    invariant all_continue(places, old places) and all_stay_pickable(places, old places)
    invariant are_all_true(places)
    invariant every other in 0..places.size {
      if group[..done].has(other) {
        is_told_apart(places[other], old places, other, language.name)
      } else {
        places[other] == (old places)[other]
      }
    }

    site = places[at].site
    rivals = group.filter(other => other != at).map(other => places[other].site)
    spec others = group.filter(other => other != at)
    prove are_namesakes((old places)[first], (old places)[at])
    prove every other in 0..places.size {
      if other != at and are_namesakes((old places)[at], (old places)[other]) { others.has(other) }
    }

    prove every other in others {
      0 <= other < places.size and rivals.has((old places)[other].site)
    }

    prove are_rivals(rivals, old places, at)
    usable =
      noticed.filter(comparison => is_usable(language.word(comparison.name), places[at], places))
    distinction = distinctions.choose(site, rivals, usable)
    edit record = places[at].lineage else panic("a namesake has a name")
    record.distinguish(language, distinction, site, rivals)
    prove is_true_step(record.steps[record.steps.size - 1], site, old places)
    prove tells_apart(record.steps[record.steps.size - 1], old places, at)
  }
}

// A comparison is no use if the name already has that word, or if it would make a neighbour's name.
fn is_usable(word: Part, place: Place, places: [Place]) -> Bool {
  name = place.name() else panic("a namesake has a name")
  longer = name.qualified(word)
  not name.has_meaning(word.meaning)
    and not places.any(other => other.site.region == place.site.region and other.is_called(longer))
}

// Every distinguishing word on record is true of its place, beside each rival that the record
// gives.
pub spec fn are_all_true(places: [Place]) -> Bool {
  every place in places {
    every step in place.steps() { is_true_step(step, place.site, places) }
  }
}

// The rivals are other sites in the district, and the word isn't true of any of them as well.
spec fn is_true_step(step: Step, site: Site, places: [Place]) -> Bool {
  :distinguished(distinction, rivals) = step.change else return true
  rivals.size > 0 and every number in rivals {
    1 <= number <= places.size
      and places[number - 1].site.region == site.region
      and distinctions.word_fits(distinction.word(), site, places[number - 1].site)
      and not distinctions.word_fits(distinction.word(), places[number - 1].site, site)
  }
}

// Some other place has the same name as `places[at]`, and is in the same district.
pub spec fn has_namesake(places: [Place], at: Int) -> Bool {
  0 <= at < places.size
    and any other in 0..places.size { other != at and are_namesakes(places[at], places[other]) }
}

// The first thing to happen to the place since `earlier` is that it gained a distinguishing word.
pub spec fn gained_a_word(place: Place, earlier: Place) -> Bool {
  known = earlier.steps().size
  place.steps().size > known and place.steps()[known].change is :distinguished(..)
}

// The step gives `places[at]` a word that's true of it beside each of its namesakes, and lists
// just those as its rivals.
spec fn tells_apart(step: Step, places: [Place], at: Int) -> Bool {
  :distinguished(distinction, rivals) = step.change else return false
  if not 0 <= at < places.size { return false }
  place = places[at]
  (every other in 0..places.size {
    if other != at and are_namesakes(place, places[other]) {
      distinctions.word_fits(distinction.word(), place.site, places[other].site)
        and rivals.has(places[other].site.number)
    }
  })
    and every number in rivals {
      any other in 0..places.size {
        other != at and are_namesakes(place, places[other]) and places[other].site.number == number
      }
    }
}

// These are the sites of all the namesakes of `places[at]`, and no others.
spec fn are_rivals(rivals: [Site], places: [Place], at: Int) -> Bool {
  0 <= at < places.size
    and (every other in 0..places.size {
      if other != at and are_namesakes(places[at], places[other]) { rivals.has(places[other].site) }
    })
    and every rival in rivals {
      any other in 0..places.size {
        other != at and are_namesakes(places[at], places[other]) and places[other].site == rival
      }
    }
}

// `place` is `earlier[at]` with one more step, which tells it apart in this language.
spec fn is_told_apart(place: Place, earlier: [Place], at: Int, language: Str) -> Bool {
  if not 0 <= at < earlier.size { return false }
  known = earlier[at].steps().size
  place.steps().size == known + 1
    and place.steps()[known].by == language
    and tells_apart(place.steps()[known], earlier, at)
}

// All that has happened to `earlier[at]` is that it gained words of this language, and not even
// that unless its district had namesakes.
pub spec fn only_gained_words(place: Place, earlier: [Place], at: Int, language: Str) -> Bool {
  if not 0 <= at < earlier.size { return false }
  was = earlier[at]
  place == was
    or (had_namesakes(earlier, was.site.region)
      and was.lineage is not none
      and (not was.is_in(language) or place.is_in(language))
      and every step in was.steps().size..place.steps().size {
        place.steps()[step].by == language and place.steps()[step].change is :distinguished(..)
      })
}

pub spec fn had_namesakes(places: [Place], region: Region) -> Bool {
  any at in 0..places.size {
    places[at].site.region == region and has_namesake(places, at)
  }
}
