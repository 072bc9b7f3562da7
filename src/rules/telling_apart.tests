// No two places in a district keep the same name, and each gains a word that's true of it.
import random
import ../descriptions { Description }
import ../distinctions { Comparison }
import ../games { Typed }
import ../island { Ground, Site }
import ../lineage { Step }
import ../names { Name }
import ../places { Place }
import ../rules { check_record }
import ../world { World }

pub fn check_no_namesakes(history: World) {
  var taken = Set<(Int, Text)>()
  for at, place in history.places {
    record = place.lineage else continue
    letters = written_letters(record.steps.last()?.name else record.origin.name)
    expect not taken.has((at / 5, letters))
    taken.add((at / 5, letters))
  }
}

fn written_letters(name: Name) -> Text {
  name.written().lower_ascii().replace(" ", "").replace("-", "").replace("'", "")
}

// If the step told the place from others that were also called `found`, its word is true of the
// place beside each of them, and they gained words too.
pub fn check_distinction(found: Name, step: Step, place: Place, history: World) {
  :distinguished(_, rivals) = step.change else return
  expect not rivals.is_empty()
  for number in rivals {
    rival = history.places[number - 1]
    expect rival.site.region == place.site.region
    expect is_true_of(step.name.parts[0].meaning, place.site, rival.site)
    expect gained_a_word(rival, found, step.by)
  }
}

fn is_true_of(word: Str, site: Site, rival: Site) -> Bool {
  match word {
    "upper" => site.feet_high > rival.feet_high
    "lower" => site.feet_high < rival.feet_high
    "great" => site.paces_across > rival.paces_across
    "little" => site.paces_across < rival.paces_across
    "north" => site.row < rival.row
    "south" => site.row > rival.row
    "east" => site.number > rival.number
    "west" => site.number < rival.number
    else => has_ground(word, site) and not has_ground(word, rival)
  }
}

// This goes by whole words, since there's a "red" in "dredged chalk".
fn has_ground(word: Str, site: Site) -> Bool {
  site.ground.description.trim_suffix(".").words().has(word)
}

fn gained_a_word(place: Place, shared: Name, by: Str) -> Bool {
  record = place.lineage else return false
  for at, step in record.steps {
    had_name = written_letters(record.name_before(at)) == written_letters(shared)
    if step.change is :distinguished(..) and step.by == by and had_name { return true }
  }

  false
}

// Which of a district's places lend their grounds to the start of a name.
type Neighbour = Int where 0 <= it < 5
type Lenders = List<Neighbour> where it.size <= 2

// Only a ground can tell these names apart, and it often makes a neighbour's name.
test "telling apart finishes, however many rounds it takes" (seed: Int, starts: [Lenders; 5]) {
  var history = World(seed)
  for at, lenders in starts {
    grounds = lenders.map(lender => history.places[lender].site.ground.name).join(" ")
    earlier = history.places
    history.name_place(at, names.parse("{grounds} {Typed.everywhere.text}"))
    check_record(history, earlier)
  }
}

// Any two of these words can be run together either way round, so that gaining one often makes a
// neighbour's name.
test "telling apart finishes when the player's words are all alike" (
  seed: Int,
  starts: [Lenders; 5],
) {
  var history = World(seed), rng = random.new(seed), described = Description {}
  for at, lenders in starts {
    grounds = lenders.map(lender => history.places[lender].site.ground.name).join(" ")
    history.name_place(at, names.parse("{grounds} {Typed.everywhere.text}"))
  }

  history.survey()
  var grounds = Ground.all.map(ground => "{ground.name}")
  rng.shuffle(edit grounds)
  for at, meaning in grounds + Comparison.all.map(comparison => "{comparison.name}") {
    described.words.give(meaning, "a".repeat(at + 1))
  }

  earlier = history.places
  history.settle(:traders, described)
  check_record(history, earlier)
}
