// Gives the true descent of a name, from the record.
import ./lineage { Lineage }
import ./names { Name, Part }
import ./peoples { People }
import ./places { Place }
import ./prose { listed, listed_places, wrap }
import ./reports { indented }
import ./world { World }

pub fn entry(history: World, place: Place) -> Text {
  heading = reports.heading(place)
  record = place.lineage else return heading

  origin = record.origin
  naming = "{origin.name.written()}. From the dredgers' log: \"{origin.occasion}\""
  var lines: List<Text> = [heading, dated(world.founding_year, naming)]
  waves = Map.of(
    List.filled_by(history.settlers.size, at => at),
    at => (history.settlers[at].language.name, at),
  )
  for at, step in record.steps {
    people = waves.get(step.by).map(wave => history.settlers[wave])
    line = "{step.name.written()}. {account(record, at, people)}"
    is_new_wave = at == 0 or record.steps[at - 1].by != step.by
    lines.push(
      if people is some(settlers) and is_new_wave {
        dated(settlers.year, line)
      } else {
        wrap(line, " ".repeat(margin))
      }
    )
  }

  if not record.steps.is_empty() { lines.push(indented(anatomy(record.name(), place))) }
  lines.join("\n")
}

const margin = 15

fn dated(year: Int, text: Str) -> Text { wrap(text, "    Year {year} ".pad_end(margin)) }

// Says what happened in one step. `people` is none for the dredgers.
fn account(record: Lineage, at: Int, people: People?) -> Text {
  step = record.steps[at]
  before = record.name_before(at)
  they = if people is none { "The dredgers" } else { "The {step.by}" }
  match step.change {
    :borrowed => {
      why = why_borrowed(before, people else panic("only settlers borrow"))
      wear = if step.name.parts.size < before.parts.size { " Some of it wears away." } else { "" }
      "{they} {why}.{wear}"
    }
    :translated =>
      "{they} know the {before.parts[0].language} for {quoted(before.parts)}, and translate it."
    :mistaken => {
      heard = step.name.spoken().filter(part => not part.is_fossil).map(defined)
      "{they} think that they hear their own {listed(heard)}."
    }
    :extended(kind) => {
      added = "{they} add their own {defined(step.name.parts[step.name.parts.size - 1])}"
      if before.has_meaning(kind.name) {
        "{added}, to a name that says so already."
      } else {
        "{added}."
      }
    }
    :shortened(kind) => "{they} keep only the part that means '{kind.name}'."
    :distinguished(distinction, rivals) => {
      others = listed_places(rivals)
      "It has the same name as {others}. {they} add '{distinction.word()}', because {distinction.reason()}."
    }
  }
}

fn why_borrowed(name: Name, people: People) -> Text {
  unknown = name.parts.filter(part => not people.understands(part))
  if unknown.is_empty() { return "understand it, but like the sound" }
  if unknown.any(part => part.is_fossil) {
    return "find nobody who can explain it, and keep the sound"
  }

  "don't know the {unknown[0].language} for {quoted(unknown)}, and keep the sound"
}

// Takes the present name apart.
fn anatomy(name: Name, place: Place) -> Text {
  pieces =
    name.spoken().map(part => "{part.spelling.lower_ascii()} ({part.language} '{part.meaning}')")
  kind = place.site.kind.name
  remark = match name.parts.count(part => part.meaning == kind) {
    0 | 1 => ""
    2 => " It says '{kind}' twice."
    times => " It says '{kind}' {times} times."
  }

  "In all: {pieces.join(" + ")}.{remark}"
}

fn quoted(parts: [Part]) -> Text { listed(parts.map(part => "'{part.meaning}'")) }

fn defined(part: Part) -> Text { "{part.spelling} '{part.meaning}'" }
