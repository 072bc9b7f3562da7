import ./lineage

const sample = Tale { kind: :hill, hero: "a giant", thing: "a pie", plot: "Here HERO hid THING." }

fn told(meanings: Str, mystery: Text? = none, variety: Int = 0) -> Text {
  legend(
    Hearsay { plain: "Kodi", meanings: meanings.words().map(word => "{word}"), mystery },
    "Uti",
    sample,
    variety,
  )
}

expect told("witch lamp") == "Kodi is Uti for 'witch lamp'. Here the Witch hid the Lamp."
expect told("lamp witch").ends_with("Here the Witch hid the Lamp.")
expect told("soldier gull hill").ends_with("Here the Soldier Gull hid a pie.")
expect told("burnt ladder hill").ends_with("Here a giant hid the Burnt Ladder.")
expect told("lonely hill").ends_with("Here the Lonely One hid a pie.")
expect told("zeppelin hill").ends_with("Here a giant hid the Zeppelin.")
expect told("hill of the dead goat").ends_with("Here the Dead Goat hid a pie.")
expect told("the hill").ends_with("since everyone knows the story. Here a giant hid a pie.")

expect told("upper goat hill")
  .ends_with("We say 'upper' because a better class of people live here.")

expect told("", "Godil") == "Godil was a giant. Here Godil hid a pie."

expect told("hill", "Godil", 1)
  == "Kodi is Uti for 'hill'. In the old speech, Godil meant a pie. Here a giant hid the Godil."

expect told("owl", "Landin")
  .ends_with("Here the Owl hid a pie. Landin is the noise that it all made.")

expect tales.all.all(tale => tale.plot.count("HERO") == 1 and tale.plot.count("THING") == 1)

test "the guide can't tell what a fossil once meant" (seed: Int, waves: [Bool; 3]) {
  var history = World(seed)
  history.survey()
  for is_raid in waves {
    history.settle(if is_raid { :raiders } else { none })
  }

  for place in history.places {
    var name = place.name() else panic("it was named")
    for edit part in name.parts {
      if part.is_fossil { part.meaning = "dragon" }
    }

    forged = Place { ..place, lineage: lineage.Lineage(lineage.Naming { name, occasion: "" }) }
    expect entry(history, forged) == entry(history, place)
  }
}

test "no tale is told twice on one island" (seed: Int) {
  history = World(seed)
  expect Set.of(history.land.sites.map(site => tale_for(history, site).plot)).size == 15
}
