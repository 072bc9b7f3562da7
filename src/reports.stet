// Describes the island as it stands.
import ./island { Region }
import ./lineage { Lineage }
import ./places { Place }
import ./prose { capitalize, wrap }
import ./world { World }

pub const idea_letters: List<Text> = ["a", "b", "c"]

// A paragraph about a place, with its number in the margin.
fn numbered(place: Place, text: Str) -> Text { wrap(text, "{place.site.number}.".pad_end(4)) }

pub fn indented(text: Str) -> Text { wrap(text, "    ") }

pub fn heading(place: Place) -> Text {
  numbered(place, "{place.title()}, a {place.site.kind.name} in {place.site.region.title}")
}

pub fn scene(place: Place) -> Text {
  site = place.site
  setting = "a {site.kind.name} in {site.region.title}, {site.feet_high.with_noun("foot", "feet")} "
    + "above the tide and {site.paces_across} paces across. {site.ground.description}"
  if place.lineage is not none { return numbered(place, "{place.title()}, {setting}") }

  var lines: List<Text> = [numbered(place, capitalize(setting)), indented(place.happening.story)]
  for at, idea in place.ideas() { lines.push("      {idea_letters[at]}) {idea.written()}") }
  lines.join("\n")
}

// Lists every name, district by district.
pub fn roll(history: World) -> Text {
  var lines = List<Text>()
  for region in Region.all {
    lines.push(capitalize(region.title))
    for place in history.places {
      if place.site.region != region { continue }
      lines.push(
        wrap(
          place.title(),
          "{"{place.site.number}".pad_start(4)} {place.site.kind.name.pad_end(9)}",
        )
      )
    }
  }

  lines.join("\n")
}

// Returns a paragraph for each word that a place has gained since `before`.
pub fn new_distinctions(before: [Place], after: [Place]) -> List<Text> {
  var paragraphs = List<Text>()
  for at, place in after {
    record = place.lineage else continue
    already_told = before[at].lineage?.steps.size else 0
    for step in already_told..record.steps.size {
      :distinguished(distinction, rivals) = record.steps[step].change else continue
      paragraphs.push(
        numbered(
          place,
          "{record.name_before(step).written()} is also the name of {prose.listed_places(rivals)}, "
            + "so this one becomes {record.steps[step].name.written()}, because {distinction.reason()}.",
        )
      )
    }
  }

  paragraphs
}

// Tells how the latest people arrived, and what they made of each name.
pub fn latest_wave(history: World) -> Text {
  people = history.settlers.last() else panic("a wave has come")
  where_to = if people.regions.size == Region.all.size {
    "the whole island"
  } else {
    prose.listed(people.regions.map(region => region.title))
  }

  var lines: List<Text> = [
    wrap(
      "YEAR {people.year}. The {people.language.name} come as {people.calling.name}, and settle {where_to}. {people.calling.arrival}"
    ),
  ]
  for region in people.regions {
    lines.push("\n{capitalize(region.title)}")
    for place in history.places {
      if place.site.region != region { continue }
      record = place.lineage else continue
      first = (record.steps.find_last_where(step => step.by != people.language.name) else -1) + 1
      changes = List.filled_by(record.steps.size - first, at => in_brief(record, first + at))
      lines.push(numbered(place, "{record.name_before(first).written()} > {changes.join(" > ")}"))
    }
  }

  lines.join("\n")
}

fn in_brief(record: Lineage, at: Int) -> Text {
  step = record.steps[at]
  how = match step.change {
    :borrowed => "borrowed"
    :mistaken => "mistaken for their own '{step.name.gloss()}'"
    :translated => "translated: '{step.name.gloss()}'"
    :extended(kind) if record.name_before(at).has_meaning(kind.name) => "'{kind.name}' added again"
    :extended(kind) => "'{kind.name}' added"
    :shortened(_) => "cut short"
    :distinguished(distinction, _) => "'{distinction.word()}' added, to tell it apart"
  }

  "{step.name.written()} ({how})"
}
