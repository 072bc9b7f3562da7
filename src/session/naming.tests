import random

test "naming a place moves on to the next one that needs a name" {
  var game = session_after(7, ["walk 2"])
  expect game.answer("name C").starts_with("You write it on the map: Brave Crab Landing.\n\n3. ")
  _ = game.answer("walk 1")
  expect game.answer("name port mabel").starts_with("You write it on the map: Port Mabel.\n\n3. ")
  expect game.answer("map").contains("   1 landing  Port Mabel\n   2 landing  Brave Crab Landing\n")
}

test "a place is named only once, even by the crew" {
  var game = session_after(7, ["name Port Mabel", "walk 1"])
  expect game.answer("name Port Ethel").starts_with("This is already Port Mabel")
  expect game.answer("survey").contains("Port Mabel")
  expect game.history.unnamed_count() == 0
  expect game.answer("survey") == "There's nothing left to name."
}

test "a name that's refused leaves the place unnamed" {
  var game = Session.new(7)
  expect not game.answer(each("name", "name ...", "name Pier 9")).contains("You write")
  expect game.history.unnamed_count() == 15 and game.here == 0
}

test "the player is told of each namesake that a naming makes, once" {
  var game = session_after(7, ["name Haven"])
  expect game.answer("name haven").starts_with("""
    You write it on the map: Haven.

    1.  Haven is also the name of no. 2, so this one becomes North Haven, because
        it lies farther north.

    2.  Haven is also the name of no. 1, so this one becomes South Haven, because
        it lies farther south.

    3.
    """)
  expect game.answer("name Haven").starts_with("You write it on the map: Haven.\n\n4. ")
}

// What the first place is called after this command, and "(no name yet)" if it was refused.
fn title_after(line: Str) -> Text { session_after(7, [line]).history.places[0].title() }

test "no mark beside a suggestion's letter makes it a name of its own" {
  (letter, suggestion) =
    each(("a", "Letter Landing"), ("B", "Bottle Landing"), ("c", "Late Letter Landing"))
  for code in 0x20..0x400 {
    mark = Char.of(u32(code)) else panic("these are all characters")
    for typed in ["{letter}{mark}", "{mark}{letter}", "{mark}{letter}{mark}"] {
      name = names.parse(typed) catch _ { continue }
      if name.letters().size == 1 { expect title_after("name {typed}") == suggestion }
    }
  }
}

expect title_after(each("name b.", "name b)", "name (b)", "name b) Bottle Landing"))
  == "Bottle Landing"

test "a suggestion that's copied almost exactly doesn't keep its letter" {
  var game = Session.new(1)
  line = each("name b Tear Landing", "name b. Tear Landing", "name b) Tear Landing.")
  expect game.answer(line).starts_with("You write it on the map: Tear Landing.\n")
}

test "a name that only begins with a suggestion's letter is the player's own" {
  own = each("A Bottle Landing", "A Letter", "A Letter Landing Too", "B Flat", "Ab", "D")
  expect title_after("name {own}") == own
}

const gaps: List<Text> = [" ", "\t ", ") ", ")", ". ", "-", " - ", ": ", " “", "' ", " '"]

// The same letters, in any capitals, and with spaces and punctuation anywhere among them.
fn typed_loosely(words: Str, edit rng: random.Rng) -> Text {
  var typed = ""
  for letter in words.lower_ascii().replace(" ", "").chars {
    typed.add(if rng.chance(0.3) { "{letter}".upper_ascii() } else { "{letter}" })
    if rng.chance(0.15) { typed.add(gaps[rng.below(gaps.size)]) }
  }

  typed
}

test "a letter and then a suggestion take it just when it's that one's letter, as a word" (
  seed: Int,
) {
  var game = Session.new(seed), rng = random.new(seed)
  for at in 0..15 {
    ideas = game.history.places[at].ideas()
    idea = rng.below(ideas.size)
    letter = rng.below(ideas.size)
    is_apart = rng.chance(0.8)
    typed = ["", "(", "“"][rng.below(3)]
      + ["abc", "ABC"][rng.below(2)][letter..letter + 1]
      + (if is_apart { gaps[rng.below(gaps.size)] } else { "" })
      + typed_loosely(ideas[idea].written(), edit rng)
    _ = game.answer("name {typed}")
    expect game.history.places[at].lineage?.origin.name
      == if is_apart and letter == idea { ideas[idea] } else { names.parse(typed) }
  }
}
