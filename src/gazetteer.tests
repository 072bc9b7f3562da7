import ./games { Event, Move, Namings, Waves, in_a_row, on_one_line, reason_for }

test "a name that has only just been given has a short entry" {
  var history = World(7)
  expect entry(history, history.places[0]) == "1.  (no name yet), a landing in the West End"

  for at in 0..2 { history.name_place(at, names.parse("Haven")) }
  expect entry(history, history.places[0]) == """
    1.  North Haven, a landing in the West End
        Year 1     Haven. From the dredgers' log: "A bottle washes up with a
                   letter in it. It is the bill for the dredging."
                   North Haven. It has the same name as no. 2. The dredgers add
                   'north', because it lies farther north.
        In all: north (English 'north') + haven (English 'haven').
    """
}

// From here on, a witness watches each move and says what the entry should gain. It knows who came
// and when because it was there, where the gazetteer has to work that out afterwards.

fn in_quotes(parts: [Part]) -> Text { in_a_row(parts.map(part => "'{part.meaning}'")) }

fn witness_borrowing(found: Name, people: People, local_language: Str) -> Text {
  unknown = found.parts.filter(part => not people.learned.has((part.language, part.meaning)))
  if found.parts.any(part => part.is_fossil) {
    "find nobody who can explain it, and keep the sound"
  } else if unknown.is_empty() {
    "understand it, but like the sound"
  } else {
    "don't know the {local_language} for {in_quotes(unknown)}, and keep the sound"
  }
}

fn witness(move: Move, place: Place, event: Event) -> Text {
  found = event.found
  made = event.step.name
  kind = place.site.kind.name
  if event.step.change is :distinguished(_, rivals) {
    word = made.parts[0].meaning
    return "It has the same name as {in_a_row(rivals.map(number => "no. {number}"))}. "
      + "The {move.people?.language.name else "dredgers"} add '{word}', because {reason_for(word)}."
  }

  people = move.people else panic("the dredgers only tell names apart")
  local_language = move.before.language_of(place.site.region)
  own_word = people.language.word(kind).spelling
  deed = match event.step.change {
    :borrowed if made.parts.size < found.parts.size =>
      "{witness_borrowing(found, people, local_language)}. Some of it wears away"
    :borrowed => witness_borrowing(found, people, local_language)
    :translated => "know the {local_language} for {in_quotes(found.parts)}, and translate it"
    :mistaken => {
      own = made.spoken().filter(part => part.language == people.language.name)
      "think that they hear their own {in_a_row(own.map(part => "{part.spelling} '{part.meaning}'"))}"
    }
    :extended(_) if found.parts.any(part => part.meaning == kind) =>
      "add their own {own_word} '{kind}', to a name that says so already"
    :extended(_) => "add their own {own_word} '{kind}'"
    :shortened(_) => "keep only the part that means '{kind}'"
    :distinguished(..) => panic("that was told above")
  }

  "The {people.language.name} {deed}."
}

fn summing_up(name: Name, kind: Str) -> Text {
  var pieces = List<Text>(), times = 0
  for part in name.spoken() {
    pieces.push("{part.spelling.lower_ascii()} ({part.language} '{part.meaning}')")
    if part.meaning == kind { times += 1 }
  }

  var text = " In all: {pieces.join(" + ")}."
  if times == 2 { text.add(" It says '{kind}' twice.") }
  if times > 2 { text.add(" It says '{kind}' {times} times.") }
  text
}

// `diaries` has what the witness has seen of each place so far.
fn check_entries(move: Move, edit diaries: List<Text>) {
  is_new_game = move.before.places.all(place => place.lineage is none)
  if is_new_game { diaries = List<Text>.filled(15, "") }
  for at, place in move.after.places {
    record = place.lineage else continue
    edit diary = diaries[at]
    if diary.is_empty() {
      diary.add("Year 1 {record.origin.name.written()}. ")
      diary.add("From the dredgers' log: \"{place.happening.story}\"")
    }

    events = move.events(at)
    if move.people is some(people) and not events.is_empty() { diary.add(" Year {people.year}") }
    for event in events {
      diary.add(" {event.step.name.written()}. {witness(move, place, event)}")
    }

    name = record.steps.last()?.name else record.origin.name
    kind = place.site.kind.name
    district = ["the West End", "the Midlands", "the East End"][at / 5]
    ending = if record.steps.is_empty() { "" } else { summing_up(name, kind) }
    expect on_one_line(entry(move.after, place))
      == "{at + 1}. {name.written()}, a {kind} in {district} {diary}{ending}"
  }
}

test "an entry says all that a witness saw, and nothing else" (
  seed: Int,
  namings: Namings,
  waves: Waves,
) {
  var diaries = List<Text>()
  games.play(seed, namings, waves, move => check_entries(move, edit diaries))
}

test "the witness agrees with every kind of sentence that the gazetteer has" {
  var diaries = List<Text>()
  var unseen: List<Text> = [
    "understand it, but like the sound.",
    "find nobody who can explain it",
    "don't know the English for",
    "Some of it wears away.",
    "and translate it.",
    "think that they hear",
    "says so already.",
    "keep only the part",
    "The dredgers add",
    "its ground is",
    ", no. 3 and no. ",
    "' twice.",
    "' 3 times.",
  ]
  games.play_samples(move => {
    check_entries(move, edit diaries)
    printed = move.after.places.map(place => on_one_line(entry(move.after, place)))
    unseen.retain(phrase => not printed.any(text => text.contains(phrase)))
  })

  expect unseen == []
}
