import ./games { Event, Move, Namings, Waves, in_a_row, on_one_line, reason_for }
import ./names
import ./peoples { People }

const districts: List<Text> = ["West End", "Midlands", "East End"]

fn witness(event: Event, kind: Str, people: People) -> Text {
  made = event.step.name
  own_words = made.parts.filter(part => part.language == people.language.name)
  gloss = own_words.map(part => part.meaning).join(" ")
  how = match event.step.change {
    :borrowed => "borrowed"
    :translated => "translated: '{event.found.parts.map(part => part.meaning).join(" ")}'"
    :mistaken => "mistaken for their own '{gloss}'"
    :extended(_) if made.parts.count(part => part.meaning == kind) > 1 => "'{kind}' added again"
    :extended(_) => "'{kind}' added"
    :shortened(_) => "cut short"
    :distinguished(..) => "'{made.parts[0].meaning}' added, to tell it apart"
  }

  "{made.written()} ({how})"
}

// The districts that were settled are told from the names that changed, and not from the people.
fn check_wave(move: Move) {
  people = move.people else return
  var settled = List<Text>(), changes = ""
  for at, place in move.before.places {
    events = move.events(at)
    if events.is_empty() { continue }
    if at % 5 == 0 {
      settled.push("the {districts[at / 5]}")
      changes.add(" The {districts[at / 5]}")
    }

    changes.add(" {at + 1}. {place.title()}")
    for event in events {
      changes.add(" > {witness(event, place.site.kind.name, people)}")
    }
  }

  where_to = if settled.size == 3 { "the whole island" } else { in_a_row(settled) }
  expect on_one_line(latest_wave(move.after))
    == "YEAR {people.year}. The {people.language.name} come as {people.calling.name}, "
      + "and settle {where_to}. {people.calling.arrival}{changes}"
}

fn check_distinctions(move: Move) {
  if move.people is not none { return }
  var expected = List<Text>()
  for at in 0..15 {
    for event in move.events(at) {
      :distinguished(_, rivals) = event.step.change else panic("the dredgers only tell names apart")
      made = event.step.name
      expected.push(
        "{at + 1}. {event.found.written()} is also the name of {in_a_row(rivals.map(number => "no. {number}"))}, "
          + "so this one becomes {made.written()}, because {reason_for(made.parts[0].meaning)}."
      )
    }
  }

  expect new_distinctions(move.before.places, move.after.places).map(text => on_one_line(text))
    == expected
}

fn check_roll(history: World) {
  var expected = List<Text>()
  for at, place in history.places {
    if at % 5 == 0 { expected.push("The {districts[at / 5]}") }
    expected.push("{at + 1} {place.site.kind.name} {place.title()}")
  }

  expect on_one_line(roll(history)) == expected.join(" ")
}

fn check_reports(move: Move) {
  check_wave(move)
  check_distinctions(move)
  check_roll(move.after)
}

test "the reports say all that a witness saw, and nothing else" (
  seed: Int,
  namings: Namings,
  waves: Waves,
) {
  games.play(seed, namings, waves, check_reports)
}

test "the witness agrees with every kind of change that a wave's report has" {
  var unseen: List<Text> = [
    "(borrowed)",
    "(translated: ",
    "(mistaken for ",
    "' added)",
    "' added again)",
    "(cut short)",
    "to tell it apart)",
    "settle the whole island",
    "settle the West End and the ",
  ]
  games.play_samples(move => {
    check_reports(move)
    if move.people is not none {
      printed = on_one_line(latest_wave(move.after))
      unseen.retain(phrase => not printed.contains(phrase))
    }
  })

  expect unseen == []
}

// A player checks "higher" and "larger" against these numbers.
test "a scene gives the site's own measures and ground" {
  var history = World(7)
  history.name_place(0, names.parse("Haven"))
  expect on_one_line(scene(history.places[0]))
    == "1. Haven, a landing in the West End, 4 feet above the tide and 250 paces across. The ground is stony."
  expect on_one_line(scene(history.places[1])).starts_with(
    "2. A landing in the West End, 10 feet above the tide and 160 paces across. The ground is red clay."
  )
}
