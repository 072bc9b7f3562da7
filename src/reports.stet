// Describes the island as it stands.
import ./island { Region }
import ./places { Place }
import ./prose { capitalize, wrap }
import ./world { World }

pub const idea_letters: List<Text> = ["a", "b", "c"]

// A paragraph about a place, with its number in the margin.
pub fn numbered(place: Place, text: Str) -> Text { wrap(text, "{place.site.number}.".pad_end(4)) }

pub fn indented(text: Str) -> Text { wrap(text, "    ") }

pub fn scene(place: Place) -> Text {
  site = place.site
  setting = "a {site.kind.name} in {site.region.title}, {site.feet_high.with_noun("foot", "feet")} "
    + "above the tide and {site.paces_across} paces across. {site.ground.description}"
  if place.lineage is not none { return numbered(place, "{place.title()}, {setting}") }

  var lines: List<Text> = [numbered(place, capitalize(setting)), indented(place.happening.story)]
  for at, idea in place.ideas() { lines.push("      {idea_letters[at]}) {idea.written()}") }
  lines.join("\n")
}

// Lists every name, district by district.
pub fn roll(history: World) -> Text {
  var lines = List<Text>()
  for region in Region.all {
    lines.push(capitalize(region.title))
    for place in history.places.filter(place => place.site.region == region) {
      lines.push(
        wrap(
          place.title(),
          "{"{place.site.number}".pad_start(4)} {place.site.kind.name.pad_end(9)}",
        )
      )
    }
  }

  lines.join("\n")
}

// Returns a paragraph for each word that a place has gained since `before`.
pub fn new_distinctions(before: [Place], after: [Place]) -> List<Text> {
  var paragraphs = List<Text>()
  for at, place in after {
    record = place.lineage else continue
    already_told = before[at].lineage?.steps.size else 0
    for step in already_told..record.steps.size {
      :distinguished(distinction, rivals) = record.steps[step].change
      paragraphs.push(
        numbered(
          place,
          "{record.name_before(step).written()} is also the name of {prose.listed(rivals.map(number => "no. {number}"))}, "
            + "so this one becomes {record.steps[step].name.written()}, because {distinction.reason()}.",
        )
      )
    }
  }

  paragraphs
}
