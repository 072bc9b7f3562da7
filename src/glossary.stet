// Lists the words of a wave's language, and the names that they're in now.
import ./peoples { People }
import ./places { Place }
import ./prose { listed_places, wrap }
import ./reports { indented }

pub fn page(people: People, places: [Place]) -> Text {
  language = people.language
  uses = uses_of(language.name, places)
  var lines: List<Text> = [
    wrap("The {language.name} came as {people.calling.name} in year {people.year}."),
  ]
  var others = List<Text>()
  for meaning in language.words.keys().sorted() {
    spelling = language.word(meaning).spelling
    is_given = language.words.get(meaning) is some(:given(_))
    numbers = uses.get(meaning)
    if is_given or numbers is not none {
      var line = "{meaning}: {spelling}"
      if is_given { line.add(" (yours)") }
      if numbers is some(found) { line.add(", in {listed_places(found)}") }

      lines.push(indented(line))
    } else {
      others.push("{meaning}={spelling}")
    }
  }

  if not others.is_empty() { lines.push(wrap("Other words: {others.join(" ")}")) }
  lines.join("\n")
}

// For each meaning, the numbers of the places whose present names have this language's word for it.
// A fossil counts, however worn it is.
fn uses_of(language: Str, places: [Place]) -> Map<Text, List<Int>> {
  var uses = Map<Text, List<Int>>()
  for place in places {
    name = place.name() else continue
    for part in name.parts {
      if part.language != language { continue }
      uses.get_or_insert(part.meaning, []).push_unique(place.site.number)
    }
  }

  uses
}
