import ./games { Move, Namings, Waves }
import ./lineage { Change }

fn settled(seed: Int, typed: Str, calling: Calling) -> World {
  var history = World(seed)
  for at in 0..history.places.size { history.name_place(at, names.parse(typed)) }
  history.settle(calling)
  history
}

fn World.count_steps(self, is_wanted: fn(Change) -> Bool) -> Int {
  @places.sum(place => place.lineage?.steps.count(step => is_wanted(step.change)) else 0)
}

fn translations(typed: Str, calling: Calling) -> Int {
  List
    .filled_by(10, seed => settled(seed, typed, calling))
    .sum(history => history.count_steps(change => change is :translated))
}

test "traders translate most names, even in the player's own words, and raiders few" {
  expect translations("Zeppelin Hill", :traders) > 75
  expect translations("Zeppelin Hill", :raiders) < 30
}

expect translations("Mabel's Folly", :traders) == 0

test "settlers add their word for hill to names that already mean hill" {
  var doubled = 0
  for seed in 0..5 {
    history = settled(seed, "Goat Hill", :raiders)
    language = history.settlers[0].language
    for place in history.places.filter(place => place.site.kind == :hill) {
      name = place.name() else panic("it was named")
      hills = name.parts.filter(part => part.meaning == "hill")
      if hills.map(part => part.language) == ["English", language.name] {
        expect name.written().lower_ascii().contains(language.word("hill").spelling)
        doubled += 1
      }
    }
  }

  expect doubled >= 3
}

test "settlers make namesakes of their own, and tell them apart in their own words" {
  // It happens in about one wave in eight, so this takes many islands.
  var distinguished = 0
  for seed in 0..100 {
    var history = games.surveyed(seed)
    history.settle(none)
    for place in history.places {
      record = place.lineage else panic("it was named")
      last = record.steps[record.steps.size - 1]
      :distinguished(distinction, _) = last.change else continue
      expect last.name.parts[0] == history.settlers[0].language.word(distinction.word())
      distinguished += 1
    }
  }

  expect distinguished >= 10
}

test "settlers never mistake a name that they understand" {
  for seed in 0..20 {
    history = settled(seed, "Goat", :pilgrims)
    for place in history.places {
      record = place.lineage else panic("it was named")
      at = record.steps.find_where(step => step.change is :mistaken) else continue
      found = record.name_before(at - 1)  // They borrow it first.
      expect not found.parts.all(part => history.settlers[0].understands(part))
    }
  }
}

// The locals are told from the names, as whoever last did anything to one.
fn check_arrival(move: Move) {
  people = move.people else return
  var met = Set<Text>()
  for at, place in move.before.places {
    is_settled = people.regions.has(place.site.region)
    expect is_settled == not move.events(at).is_empty()
    if is_settled { met.add(place.lineage?.steps.last()?.by else "English") }
  }

  // There are so many words that even raiders learn some.
  expect Set.of(people.learned.map(((language, _)) => language)) == met
  expect people.learned.all(((_, meaning)) => people.language.words.has(meaning))

  earlier = move.before.settlers
  expect people.regions.size == 3 or (people.regions.size == 2 and not earlier.is_empty())
  expect people.year > (earlier.last()?.year else 1)
  expect not earlier.any(other => other.language.name == people.language.name)
}

test "newcomers learn the languages of the districts that they settle, and no others" (
  seed: Int,
  namings: Namings,
  waves: Waves,
) {
  games.play(seed, namings, waves, check_arrival)
}

test "newcomers still learn the right languages after many waves" {
  games.play(1, [], Calling.all.repeat(8), check_arrival)
}

// Players' histories depend on this, so it isn't a fault to mend.
test "a typed calling skips its draw, even if it's the one that would have come" {
  var drawn = games.surveyed(1)
  var typed = copy drawn
  drawn.settle(none)
  typed.settle(:traders)
  expect drawn.settlers[0].calling == :traders
  expect typed.settlers[0].language == drawn.settlers[0].language
  expect drawn.settlers[0].year == 171 and typed.settlers[0].year == 77
}

test "traders understand most, then farmers, pilgrims and raiders" {
  seed = each(1, 2)
  learned = [Calling.traders, :farmers, :pilgrims, :raiders].map(
    calling => settled(seed, "Haven", calling).settlers[0].learned.size
  )
  expect learned[0] > learned[1] > learned[2] > learned[3]
}

// The gazetteer finds a step's wave by its name.
test "a wave never takes an earlier one's name, even with the same accent and the same dice" (
  seed: Int,
) {
  var history = games.surveyed(seed)
  history.accents.truncate(1)
  dice = history.rng
  history.settle(none)
  history.rng = dice
  history.settle(none)
  expect history.settlers[0].language.name != history.settlers[1].language.name
}

// What a wave does with a name depends on how much they understand of it, once it's been cut short.
fn check_choices(move: Move) {
  people = move.people else return
  for at, place in move.after.places {
    events =
      move.events(at).filter(event => event.step.change is not :shortened(_) | :distinguished(..))
    first = events.first() else continue
    known = first.found.parts.filter(
      part => not part.is_fossil and people.learned.has((part.language, part.meaning))
    )
    is_understood = known.size == first.found.parts.size
    expect match events.map(event => event.step.change) {
      [:translated] => is_understood
      [:borrowed] => true
      [:borrowed, :mistaken] => not is_understood
      [:borrowed, :extended(_)] =>
        not is_understood and not known.any(part => part.meaning == place.site.kind.name)
      else => false
    }
  }
}

test "settlers only mistake or add to what they don't understand" (
  seed: Int,
  namings: Namings,
  waves: Waves,
) {
  games.play(seed, namings, waves, check_choices)
}

test "settlers choose that way in the sample games too" { games.play_samples(check_choices) }

test "a wave never draws the name that the player gave an earlier one, however it was typed" {
  var history = games.surveyed(3)
  history.settle(none, Description { name: each("Keje", "KEJE", "Ke'je") })
  history.settle(none)  // These would have been the Keje.
  expect history.settlers[1].language.name.lower_ascii() != "keje"
}

test "naming a wave doesn't free its drawn name for a later one" (seed: Int) {
  later_waves = [Description {}, Description { name: "Sindar" }].map(first => {
    var history = games.surveyed(seed)
    history.accents.truncate(1)
    dice = history.rng
    history.settle(none, first)
    history.rng = dice
    history.settle(none)
    history.settlers[1].language
  })

  expect later_waves[0] == later_waves[1]
}

test "an order takes the place of the drawn one, and the rest is drawn as before" (
  seed: Int,
  order: descriptions.Order,
) {
  var plain = games.surveyed(seed)
  var ordered = copy plain
  plain.settle(none)
  ordered.settle(none, Description { order })

  var expected = copy plain.settlers[0]
  expected.language.style = order.style()
  expect ordered.settlers[0] == expected
  expect ordered.places.all(place => place.name()?.style == order.style())
}

test "giving a wave words that it would have coined changes only whose they are" (
  seed: Int,
  is_described: Bool,
) {
  var plain = World(seed), rng = random.new(seed)
  plain.name_place(0, names.parse("Zeppelin Hill"))
  plain.survey()
  var kept = copy plain
  var described = if is_described { games.any_description(plain, edit rng) } else { Description {} }
  plain.settle(none, described)

  var expected = copy plain.settlers[0]
  share = [0.01, 0.1, 1.0][rng.below(3)]
  for meaning, word in plain.settlers[0].language.words {
    if word is :given(_) or not rng.chance(share) { continue }
    coined = expected.language.word(meaning).spelling
    spelling = if rng.chance(0.2) { "'{coined}" } else { coined }
    described.words.give(meaning, spelling)
    expected.language.words[meaning] = :given(spelling)
  }

  kept.settle(none, described)
  expect kept.settlers[0] == expected
}

test "the player's sounds take the place of a wave's own, and nothing is drawn for them" (
  seed: Int,
) {
  var own = games.surveyed(seed), rng = random.new(seed)
  var given = copy own
  accent = games.any_accent(edit rng)
  own.accents[0] = accent
  own.settle(none)
  given.settle(none, Description { accent })
  expect given.settlers == own.settlers and given.places == own.places
}

test "a wave whose sounds could spell English never draws that name" {
  accent = accents.parse("l m n p t -ng -sh e i") else panic("those are enough")
  var history = games.surveyed(1), seed = 0
  loop {
    var dice = random.new(seed)
    if sounds.spell(accent.coin(2, edit dice)) == "english" { break }
    seed += 1
  }

  history.rng = random.new(seed)
  history.settle(none, Description { accent })
  expect history.settlers[0].language.name != "English"
}

test "picks overrule chance in where a wave settles and what it learns, and in nothing else of it" (
  seed: Int,
  calling: Calling,
) {
  var plain = games.surveyed(seed), rng = random.new(seed)
  plain.settle(:traders)
  picked = games.any_picks(plain, edit rng)
  places = plain.places.filter(place => picked.has(place.site.number))
  var picky = copy plain
  plain.settle(calling)
  picky.settle(calling, Description { picked })

  var expected = copy plain.settlers[1]
  if places.all(place => expected.regions.has(place.site.region)) {
    for place in places {
      name = place.name() else panic("it was named")
      for part in name.parts { expected.learned.add((part.language, part.meaning)) }
    }
  } else {
    // They now hear more of the locals, so what they learn is drawn differently.
    expected.regions = Region.all.list()
    expected.learned = picky.settlers[1].learned
  }

  expect picky.settlers[1] == expected
}

test "picking the names that chance would have translated changes nothing" (seed: Int) {
  var plain = games.surveyed(seed)
  var picky = copy plain, picked = Set<Int>()
  plain.settle(:traders)
  for at, place in plain.places {
    first_step = picky.places[at].lineage?.steps.size else panic("it was named")
    if place.lineage?.steps[first_step].change is some(:translated) { picked.add(at + 1) }
  }

  picky.settle(:traders, Description { picked })
  expect picky.places == plain.places and picky.settlers == plain.settlers
  expect picky.rng.float() == plain.rng.float()
}
