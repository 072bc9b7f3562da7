// Gives the local legend for a name.
import ./distinctions { Comparison }
import ./island { Site }
import ./names { Name, Part }
import ./places { Place }
import ./prose { capitalize, wrap }
import ./reports { indented }
import ./tales { Tale }
import ./vocabulary
import ./world { World }

const years_after_last_wave = 300

// All that a local knows of a name. Legends are made from this, so they can't give away its past.
data Hearsay {
  // The words that they understand, and what each of them means.
  plain: Text,
  meanings: List<Text>,
  // The piece that means nothing to them.
  mystery: Text?,
}

fn Hearsay.new(name: Name) -> Hearsay {
  Hearsay {
    plain: piece(name, part => not part.is_fossil) else "",
    meanings: name.meanings(),
    mystery: piece(name, part => part.is_fossil),
  }
}

fn piece(name: Name, is_wanted: fn(Part) -> Bool) -> Text? {
  parts = name.parts.filter(is_wanted)
  if parts.is_empty() { none } else { Name { ..name, parts }.written() }
}

pub fn greeting(history: World) -> Text {
  latest = history.settlers.last() else panic("there's no guide until settlers have come")
  wrap(
    "YEAR {latest.year + years_after_last_wave}. Your guide, who is {latest.language.name} and has lived here always, raises an umbrella."
  )
}

pub fn entry(history: World, place: Place) -> Text {
  name = place.name() else panic("there's no guide until every place is named")
  site = place.site
  story =
    legend(Hearsay(name), history.language_of(site.region), tale_for(history, site), site.number)
  assurance = in_turn(tales.assurances, history.seed, site.number)
  "{reports.heading(place)}\n{indented("\"{story} {assurance}\"")}"
}

// Each place on an island has a tale of its own, and always the same one.
fn tale_for(history: World, site: Site) -> Tale {
  rank = history.land.sites.count(other => other.kind == site.kind and other.number < site.number)
  in_turn(tales.all.filter(tale => tale.kind == site.kind), history.seed, rank)
}

// Goes round the items, from a start that depends on the island.
fn in_turn<T: Copy>(items: [T], seed: Int, turn: Int) -> T {
  items[(seed.floor_mod(items.size) + turn) % items.size]
}

// `variety` chooses among ways of saying the same thing.
fn legend(heard: Hearsay, language: Str, tale: Tale, variety: Int) -> Text {
  kind = tale.kind.name
  words = heard.meanings.filter(
    meaning => meaning != kind and vocabulary.role(meaning) is not some(:position | :little)
  )

  var sentences = List<Text>()
  if not heard.meanings.is_empty() {
    sentences.push("{heard.plain} is {language} for '{heard.meanings.join(" ")}'.")
  }

  if not words.is_empty() {
    (hero, thing) = cast(words)
    sentences.push(tell(tale, hero, thing))
    if heard.mystery is some(mystery) {
      sentences.push(in_turn(tales.shrugs, 0, variety).replace("WORD", mystery))
    }
  } else if heard.mystery is some(mystery) {
    sentences.push(explain_mystery(mystery, tale, variety))
  } else {
    sentences.push(
      "There's no need to say more, since everyone knows the story. {tell(tale, none, none)}"
    )
  }

  for comparison in heard.meanings.filter_map(meaning => Comparison.from_name(meaning)) {
    sentences.push("We say '{comparison.name}' because {tales.excuse(comparison)}.")
  }

  sentences.join(" ")
}

// Returns the hero and the thing that a name's words provide. "Witch Lamp" has one of each, but
// "Soldier Gull" is one hero, and "Burnt Ladder" is one thing.
fn cast(words: [Text]) -> (Text?, Text?) {
  // A word that the player brought is taken for a thing.
  roles = words.map(word => vocabulary.role(word) else :thing)
  match roles {
    [:being, :thing] => (titled(words[..1]), titled(words[1..]))
    [:thing, :being] => (titled(words[1..]), titled(words[..1]))
    [.., :being] => (titled(words), none)
    [.., :quality] => ("{titled(words)} One", none)
    else => (none, titled(words))
  }
}

fn titled(words: [Text]) -> Text { "the {words.map(word => capitalize(word)).join(" ")}" }

// A word that means nothing must have been somebody's name, or something that somebody said.
fn explain_mystery(mystery: Str, tale: Tale, variety: Int) -> Text {
  match variety % 3 {
    0 => "{mystery} was {tale.hero}. {tell(tale, mystery, none)}"
    1 => "In the old speech, {mystery} meant {tale.thing}. {tell(tale, none, "the {mystery}")}"
    else =>
      "{in_turn(tales.cries, 0, variety / 3).replace("WORD", mystery)} {tell(tale, none, none)}"
  }
}

fn tell(tale: Tale, hero: Text?, thing: Text?) -> Text {
  tale.plot.replace("HERO", hero else tale.hero).replace("THING", thing else tale.thing)
}
