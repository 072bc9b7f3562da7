import random
import ./games { Namings, Number, on_one_line }

// Types each line, without looking at the replies.
fn Session.type_lines(edit self, lines: [Str]) {
  for line in lines { _ = @answer(line) }
}

fn session_after(seed: Int, lines: [Str]) -> Session {
  var game = Session.new(seed)
  game.type_lines(lines)
  game
}

test "walking goes round the island, or straight to a place" {
  var game = Session.new(7)
  expect game.answer("look").starts_with("1.  A landing in the West End")
  expect game.answer("walk").starts_with("2.  A landing in the West End")
  expect game.answer("  WALK   15 ").starts_with("15. A hill in the East End")
  expect game.answer("walk").starts_with("1. ")
}

test "there's no walking off the map" {
  var game = Session.new(7)
  expect game.answer("walk {each("0", "16", "-1", "99999999999999999999", "away")}")
    .starts_with("There's no such place.")
  expect game.here == 0
}

test "naming a place moves on to the next one that needs a name" {
  var game = session_after(7, ["walk 2"])
  expect game.answer("name C").starts_with("You write it on the map: Brave Crab Landing.\n\n3. ")
  _ = game.answer("walk 1")
  expect game.answer("name port mabel").starts_with("You write it on the map: Port Mabel.\n\n3. ")
  expect game.answer("map").contains("   1 landing  Port Mabel\n   2 landing  Brave Crab Landing\n")
}

test "a place is named only once, even by the crew" {
  var game = session_after(7, ["name Port Mabel", "walk 1"])
  expect game.answer("name Port Ethel").starts_with("This is already Port Mabel")
  expect game.answer("survey").contains("Port Mabel")
  expect game.history.unnamed_count() == 0
  expect game.answer("survey") == "There's nothing left to name."
}

test "a name that's refused leaves the place unnamed" {
  var game = Session.new(7)
  expect not game.answer(each("name", "name ...", "name Pier 9")).contains("You write")
  expect game.history.unnamed_count() == 15 and game.here == 0
}

test "settlers wait for the map to be finished, and come as they're asked to" {
  var game = Session.new(7)
  expect game.answer("settle").starts_with("Nobody will come while the map has 15 blanks on it.")
  _ = game.answer("survey")
  expect game.answer("settle tourists")
    == "The callings are traders, farmers, pilgrims and raiders."
  expect game.history.settlers.is_empty()
  expect game.answer("settle Raiders").contains("come as raiders, and settle the whole island.")
}

test "a place can be looked up by its number or by its present name" {
  var game = session_after(7, ["survey", "settle", "settle"])
  everything = game.answer("gazetteer")
  for place in game.history.places.list() {
    entry = game.answer("gazetteer {place.site.number}")
    expect entry.contains(place.title()) and everything.contains(entry)
    expect game.answer("gazetteer {place.title().upper_ascii()}").contains(entry)
  }
}

test "there's no guide until settlers have come" {
  var game = session_after(7, ["survey"])
  expect game.answer("guide").starts_with("There are no legends yet")
  _ = game.answer("settle")
  tour = game.answer("guide")
  expect game.history.places.all(place => tour.contains(place.title()))
}

test "the player is told of each namesake that a naming makes, once" {
  var game = session_after(7, ["name Haven"])
  expect game.answer("name haven").starts_with("""
    You write it on the map: Haven.

    1.  Haven is also the name of no. 2, so this one becomes North Haven, because
        it lies farther north.

    2.  Haven is also the name of no. 1, so this one becomes South Haven, because
        it lies farther south.

    3.
    """)
  expect game.answer("name Haven").starts_with("You write it on the map: Haven.\n\n4. ")
}

// What the first place is called after this command, and "(no name yet)" if it was refused.
fn title_after(line: Str) -> Text { session_after(7, [line]).history.places[0].title() }

test "no mark beside a suggestion's letter makes it a name of its own" {
  (letter, suggestion) =
    each(("a", "Letter Landing"), ("B", "Bottle Landing"), ("c", "Late Letter Landing"))
  for code in 0x20..0x400 {
    mark = Char.of(u32(code)) else panic("these are all characters")
    for typed in ["{letter}{mark}", "{mark}{letter}", "{mark}{letter}{mark}"] {
      name = names.parse(typed) catch _ { continue }
      if name.letters().size == 1 { expect title_after("name {typed}") == suggestion }
    }
  }
}

expect title_after(each("name b.", "name b)", "name (b)", "name b) Bottle Landing"))
  == "Bottle Landing"

test "a suggestion that's copied almost exactly doesn't keep its letter" {
  var game = Session.new(1)
  line = each("name b Tear Landing", "name b. Tear Landing", "name b) Tear Landing.")
  expect game.answer(line).starts_with("You write it on the map: Tear Landing.\n")
}

const gaps: List<Text> = [" ", "\t ", ") ", ")", ". ", "-", " - ", ": ", " “", "' ", " '"]

// The same letters, in any capitals, and with spaces and punctuation anywhere among them.
fn typed_loosely(words: Str, edit rng: random.Rng) -> Text {
  var typed = ""
  for letter in words.lower_ascii().replace(" ", "").chars {
    typed.add(if rng.chance(0.3) { "{letter}".upper_ascii() } else { "{letter}" })
    if rng.chance(0.15) { typed.add(gaps[rng.below(gaps.size)]) }
  }

  typed
}

test "a letter and then a suggestion take it just when it's that one's letter, as a word" (
  seed: Int,
) {
  var game = Session.new(seed), rng = random.new(seed)
  for at in 0..15 {
    ideas = game.history.places[at].ideas()
    idea = rng.below(ideas.size)
    letter = rng.below(ideas.size)
    is_apart = rng.chance(0.8)
    typed = ["", "(", "“"][rng.below(3)]
      + ["abc", "ABC"][rng.below(2)][letter..letter + 1]
      + (if is_apart { gaps[rng.below(gaps.size)] } else { "" })
      + typed_loosely(ideas[idea].written(), edit rng)
    _ = game.answer("name {typed}")
    expect game.history.places[at].lineage?.origin.name
      == if is_apart and letter == idea { ideas[idea] } else { names.parse(typed) }
  }
}

test "a name that only begins with a suggestion's letter is the player's own" {
  own = each("A Bottle Landing", "A Letter", "A Letter Landing Too", "B Flat", "Ab", "D")
  expect title_after("name {own}") == own
}

test "a wave's glossary can be asked for by its name, read as a place's name is" {
  var game = Session.new(3)
  expect game.answer("glossary Uti") == "No such people have come."
  game.type_lines(["survey", "settle", "settle"])
  expect game.answer("glossary").starts_with("The Keje came as farmers in year 179.\n")
  expect game.answer("glossary {each("Uti", "UTI", "u'ti", "Ütí.")}")
    .starts_with("The Uti came as pilgrims in year 94.\n")
  expect game.answer("glossary {each("U ti", "Ut", "1", "?")}") == "No such people have come."
}

test "people alone changes only what the wave is called" (seed: Int, is_second: Bool) {
  var plain = Session.new(seed), named = Session.new(seed)
  wave = if is_second { 1 } else { 0 }
  for at, line in ["survey", "settle", "settle", "settle"] {
    if at == wave + 1 { _ = named.answer("people Q'ara") }
    _ = plain.answer(line)
    _ = named.answer(line)
  }

  drawn = plain.history.settlers[wave].language.name
  for line in ["map", "gazetteer", "guide", "glossary"] {
    expect on_one_line(named.answer(line)).replace("Q'ara", drawn)
      == on_one_line(plain.answer(line))
  }

  expect named.history.settlers[wave].language.name == "Q'ara"
}

test "capitals and apostrophes don't make a taken name free, and a refusal changes nothing" {
  var game = session_after(3, ["people Q'ara", "survey", "settle", "settle", "people 'uti'"])
  expect game.answer("people {each("qara", "QAR'A", "Kéje", "Eng'lish")}") == "That name is taken."
  expect game.answer("settle").contains(" The Uti come as ")
}

// A common word such as wolf wouldn't do, even where no name has it, since one may be misheard as
// it.
test "a word for a meaning that they'd have had no word for changes nothing but the glossary" (
  seed: Int,
) {
  var plain = Session.new(seed), given = session_after(seed, ["word zeppelin awyrlong"])
  for line in ["survey", "settle", "settle", "gazetteer", "guide", "glossary"] {
    expect given.answer(line) == plain.answer(line)
  }

  expect given.answer("glossary {given.history.settlers[0].language.name}").contains("awyrlong")
}

test "a description outlasts a settle that's refused, and is all used up by one that isn't" {
  var game =
    session_after(7, ["people Sindar", "word hill amon", "sounds l m n r s a i", "order hill goat"])
  described = game.next_wave
  for line in [
    "settle", "survey", "settle tourists", "people", "word creek amon", "sounds", "order",
  ] {
    _ = game.answer(line)
    expect game.next_wave == described
  }

  _ = game.answer("settle")
  expect game.history.settlers[0].language.word("hill").spelling == "amon"
  expect game.next_wave == Description {}
}

test "help lists the commands that describe a wave, and the glossary" {
  var game = Session.new(7)
  usage = each(
    "people NAME",
    "word MEANING WORD",
    "sounds SOUNDS",
    "order FORM",
    "translate PLACE",
    "glossary [PEOPLE]",
  )
  expect game.answer("help").contains("\n  {usage} ")
}

test "a name with a borrowed part can't be picked, even if the rest is understood" {
  var game = session_after(6, ["survey", "settle pilgrims"])
  (number, title) = each((10, "Gurboin"), (13, "Mo Chishir"), (5, "Zo Zer Lano"))
  reply = on_one_line(game.answer("translate {number}"))
  expect reply
    == "Nobody can translate no. {number}, {title}, because it has a borrowed sound that the "
      + "locals can't explain."
  expect game.next_wave == Description {}
}

test "somebody's name can't be picked, and then nor is any other place that was meant" {
  var game = session_after(6, ["name Mabels Hill", "walk 6", "name mabel’s hill"])
  expect on_one_line(game.answer("translate {each("6", "Mabels Hill", "Mabel's Hill")}"))
    == "Nobody can translate no. 6, Mabel's Hill, because Mabel's is taken for somebody's name."
  expect game.next_wave == Description {}
  expect game.answer("translate 1") == "The next wave will translate no. 1, Mabels Hill."
}

test "an apostrophe in a word that the player gave doesn't make it somebody's name" {
  var game =
    session_after(6, ["name Goat", "word goat ka'el", "survey", "translate 1", "settle raiders"])
  expect game.answer("translate kael") == "The next wave will translate no. 1, Ka'el."
  _ = game.answer("word goat gafr")
  expect game.answer("settle raiders").contains("Ka'el > Gafr (translated: 'goat')")
}

// Puts apostrophes before and among a word's letters.
fn with_apostrophes(word: Str, edit rng: random.Rng) -> Text {
  var typed = ""
  for letter in word.chars { typed.add("{"'".repeat(rng.below(3))}{letter}") }
  typed
}

test "apostrophes never move a capital, in anything that's printed" (seed: Int) {
  var plain = Session.new(seed), marked = Session.new(seed), rng = random.new(seed)
  exchanges = [
    ("name goat hill", ""),
    ("people", "ewa"),
    ("word goat", "gafr"),
    ("word hill", "amon"),
    ("word the", "yr"),
    ("name the hill of the goat", ""),
    ("translate 1", ""),
    ("translate 2", ""),
    ("survey", ""),
    ("settle", ""),
    ("guide", ""),
    ("gazetteer", ""),
    ("glossary", ""),
  ]
  for (command, word) in exchanges {
    reply = marked.answer("{command} {with_apostrophes(word, edit rng)}")
    expect on_one_line(reply).replace("'", "")
      == on_one_line(plain.answer("{command} {word}")).replace("'", "")
  }

  // In a place's own name they make it somebody's, so that game goes differently.
  var game = Session.new(seed)
  _ = game.answer("name {with_apostrophes("old", edit rng)} '{with_apostrophes("arry", edit rng)}")
  expect game.history.places[0].title().replace("'", "") == "Old Arry"
}

// Returns whether the player was told that the name will be translated.
fn Session.try_pick(edit self, number: Int) -> Bool {
  before = @history
  is_promised = @answer("translate {number}").starts_with("The next wave will translate")
  expect @history.places == before.places
  is_promised
}

type Picks = List<Number> where it.size <= 6

test "every promise is kept by the next wave, however the name changes before they come" (
  seed: Int,
  namings: Namings,
  later_picks: [Picks; 3],
) {
  var game = Session.new(seed), promised = List<Int>()
  for (number, typed) in namings {
    game.type_lines(["walk {number}", "name {typed.text}"])
    if game.try_pick(number) { promised.push(number) }
  }

  _ = game.answer("survey")
  for picks in later_picks {
    for number in picks {
      if game.try_pick(number) { promised.push(number) }
    }

    before = game.history.places
    report = on_one_line(game.answer("settle raiders"))
    language = game.history.settlers[game.history.settlers.size - 1].language
    for number in promised {
      found = before[number - 1].name() else panic("it was named")
      made = Name {
        parts: found.parts.map(part => language.word(part.meaning)),
        style: language.style,
      }

      expect report.contains(" {number}. {found.written()} > {made.written()} (translated: ")
    }

    expect game.next_wave == Description {}
    promised.clear()
  }
}
