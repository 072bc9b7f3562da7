import ../games { on_one_line }

test "people alone changes only what the wave is called" (seed: Int, is_second: Bool) {
  var plain = Session.new(seed), named = Session.new(seed)
  wave = if is_second { 1 } else { 0 }
  for at, line in ["survey", "settle", "settle", "settle"] {
    if at == wave + 1 { _ = named.answer("people Q'ara") }
    _ = plain.answer(line)
    _ = named.answer(line)
  }

  drawn = plain.history.settlers[wave].language.name
  for line in ["map", "gazetteer", "guide", "glossary"] {
    expect on_one_line(named.answer(line)).replace("Q'ara", drawn)
      == on_one_line(plain.answer(line))
  }

  expect named.history.settlers[wave].language.name == "Q'ara"
}

test "capitals and apostrophes don't make a taken name free, and a refusal changes nothing" {
  var game = session_after(3, ["people Q'ara", "survey", "settle", "settle", "people 'uti'"])
  expect game.answer("people {each("qara", "QAR'A", "Kéje", "Eng'lish")}") == "That name is taken."
  expect game.answer("settle").contains(" The Uti come as ")
}

// A common word such as wolf wouldn't do, even where no name has it, since one may be misheard as
// it.
test "a word for a meaning that they'd have had no word for changes nothing but the glossary" (
  seed: Int,
) {
  var plain = Session.new(seed), given = session_after(seed, ["word zeppelin awyrlong"])
  for line in ["survey", "settle", "settle", "gazetteer", "guide", "glossary"] {
    expect given.answer(line) == plain.answer(line)
  }

  expect given.answer("glossary {given.history.settlers[0].language.name}").contains("awyrlong")
}

test "a description outlasts a settle that's refused, and is all used up by one that isn't" {
  var game =
    session_after(7, ["people Sindar", "word hill amon", "sounds l m n r s a i", "order hill goat"])
  described = game.next_wave
  for line in [
    "settle", "survey", "settle tourists", "people", "word creek amon", "sounds", "order",
  ] {
    _ = game.answer(line)
    expect game.next_wave == described
  }

  _ = game.answer("settle")
  expect game.history.settlers[0].language.word("hill").spelling == "amon"
  expect game.next_wave == Description {}
}
