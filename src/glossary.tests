import ./descriptions { Description }
import ./games { Move, Namings, Waves, in_a_row, on_one_line }
import ./names
import ./vocabulary
import ./world { World }

// Searches every name for every word, where the glossary goes through the names once.
fn slow_page(people: People, history: World) -> Text {
  language = people.language
  var text = "The {language.name} came as {people.calling.name} in year {people.year}.", others = ""
  present = history.places.filter_map(place => place.name())
  for meaning in language.words.keys().sorted() {
    var found = List<Text>()
    for at, name in present {
      if name.parts.any(part => part.meaning == meaning and part.language == language.name) {
        found.push("no. {at + 1}")
      }
    }

    spelling = language.word(meaning).spelling
    match (language.words.get(meaning) is some(:given(_)), found.is_empty()) {
      (true, true) => text.add(" {meaning}: {spelling} (yours)")
      (true, false) => text.add(" {meaning}: {spelling} (yours), in {in_a_row(found)}")
      (false, false) => text.add(" {meaning}: {spelling}, in {in_a_row(found)}")
      (false, true) => others.add(" {meaning}={spelling}")
    }
  }

  "{text} Other words:{others}"
}

fn check_pages(move: Move) {
  for people in move.after.settlers {
    printed = page(people, move.after.places)
    expect on_one_line(printed) == slow_page(people, move.after)
    expect printed.lines().all(line => line.size <= 78)
  }
}

test "a glossary has each word once, with just the places that it's in now" (
  seed: Int,
  namings: Namings,
  waves: Waves,
) {
  games.play(seed, namings, waves, check_pages)
}

test "the glossaries of the sample games do too" { games.play_samples(check_pages) }

test "a place is listed once, however often its name has the word" {
  var history = World(7)
  history.name_place(0, names.parse("Zeppelin Zeppelin"))
  history.survey()
  history.settle(:traders)
  people = history.settlers[0]
  expect history.places[0].name()?.gloss() == "zeppelin zeppelin"
  expect page(people, history.places).contains(
    "\n    zeppelin: {people.language.word("zeppelin").spelling}, in no. 1\nOther words: "
  )
}

test "there are no other words if the player gave them all" {
  var history = games.surveyed(7), described = Description {}
  for meaning, _ in vocabulary.roles { described.words.give(meaning, "{meaning}o") }
  history.settle(none, described)
  printed = page(history.settlers[0], history.places)
  expect printed.count("(yours)") == vocabulary.roles.size
  expect printed.ends_with("\n    wool: woolo (yours)")
}
