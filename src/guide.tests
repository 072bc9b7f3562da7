import ./games { Move, Namings, Waves, on_one_line }
import ./lineage

const sample = Tale { kind: :hill, hero: "a giant", thing: "a pie", plot: "Here HERO hid THING." }

fn told(meanings: Str, mystery: Text? = none, variety: Int = 0) -> Text {
  legend(
    Hearsay { plain: "Kodi", meanings: meanings.words().map(word => "{word}"), mystery },
    "Uti",
    sample,
    variety,
  )
}

expect told("witch lamp") == "Kodi is Uti for 'witch lamp'. Here the Witch hid the Lamp."
expect told("lamp witch").ends_with("Here the Witch hid the Lamp.")
expect told("soldier gull hill").ends_with("Here the Soldier Gull hid a pie.")
expect told("burnt ladder hill").ends_with("Here a giant hid the Burnt Ladder.")
expect told("lonely hill").ends_with("Here the Lonely One hid a pie.")
expect told("zeppelin hill").ends_with("Here a giant hid the Zeppelin.")
expect told("hill of the dead goat").ends_with("Here the Dead Goat hid a pie.")
expect told("the hill").ends_with("since everyone knows the story. Here a giant hid a pie.")

expect told("upper goat hill")
  .ends_with("We say 'upper' because a better class of people live here.")

expect told("", "Godil") == "Godil was a giant. Here Godil hid a pie."

expect told("hill", "Godil", 1)
  == "Kodi is Uti for 'hill'. In the old speech, Godil meant a pie. Here a giant hid the Godil."

expect told("owl", "Landin")
  .ends_with("Here the Owl hid a pie. Landin is the noise that it all made.")

expect tales.all.all(tale => tale.plot.count("HERO") == 1 and tale.plot.count("THING") == 1)

test "the guide can't tell what a fossil once meant" (seed: Int, waves: [Bool; 3]) {
  var history = games.surveyed(seed)
  for is_raid in waves {
    history.settle(if is_raid { :raiders } else { none })
  }

  for place in history.places {
    var name = place.name() else panic("it was named")
    for edit part in name.parts {
      if part.is_fossil {
        part = Part { ..part, meaning: "dragon", language: "Elvish" }
      }
    }

    forged = Place { ..place, lineage: lineage.Lineage(lineage.Naming { name, occasion: "" }) }
    expect entry(history, forged) == entry(history, place)
  }
}

test "no tale is told twice on one island" (seed: Int) {
  history = World(seed)
  expect Set.of(history.land.sites.map(site => tale_for(history, site).plot)).size == 15
}

// The locals are whoever last did anything to the name.
fn check_tour(move: Move) {
  latest = move.people else return
  expect greeting(move.after)
    .starts_with("YEAR {latest.year + 300}. Your guide, who is {latest.language.name} and")

  for place in move.after.places {
    step = place.lineage?.steps.last() else panic("the first wave takes the whole island")
    text = on_one_line(entry(move.after, place))
    legend = text.cut_text(" \"").1 else panic("no legend: {text}")
    living = step.name.parts.filter(part => not part.is_fossil)
    if living.is_empty() {
      expect not legend.contains(" for '") and legend.contains(step.name.written())
      continue
    }

    said = Name { ..step.name, parts: living }.written()
    gloss = living.map(part => part.meaning).join(" ")
    expect legend.starts_with("{said} is {step.by} for '{gloss}'. ")

    fossils = step.name.parts.filter(part => part.is_fossil)
    if not fossils.is_empty() {
      expect legend.contains(Name { ..step.name, parts: fossils }.written())
    }
  }
}

test "the guide explains the whole name, in the language of the locals" (
  seed: Int,
  namings: Namings,
  waves: Waves,
) {
  games.play(seed, namings, waves, check_tour)
}

test "the guide names an older language where the latest wave didn't go" {
  var passed_over = 0
  games.play_samples(move => {
    check_tour(move)
    is_late = move.before.settlers.size >= 2
    if is_late and move.people is some(people) and people.regions.size < 3 { passed_over += 1 }
  })

  expect passed_over >= 3
}

test "a place's tale is about its own kind of place" (seed: Int) {
  history = World(seed)
  expect history.land.sites.all(site => tale_for(history, site).kind == site.kind)
}
