test "walking goes round the island, or straight to a place" {
  var game = Session.new(7)
  expect game.answer("look").starts_with("1.  A landing in the West End")
  expect game.answer("walk").starts_with("2.  A landing in the West End")
  expect game.answer("  WALK   15 ").starts_with("15. A hill in the East End")
  expect game.answer("walk").starts_with("1. ")
}

test "there's no walking off the map" {
  var game = Session.new(7)
  expect game.answer("walk {each("0", "16", "-1", "99999999999999999999", "away")}")
    .starts_with("There's no such place.")
  expect game.here == 0
}

test "a place can be looked up by its number or by its present name" {
  var game = session_after(7, ["survey", "settle", "settle"])
  everything = game.answer("gazetteer")
  for place in game.history.places.list() {
    entry = game.answer("gazetteer {place.site.number}")
    expect entry.contains(place.title()) and everything.contains(entry)
    expect game.answer("gazetteer {place.title().upper_ascii()}").contains(entry)
  }
}

test "there's no guide until settlers have come" {
  var game = session_after(7, ["survey"])
  expect game.answer("guide").starts_with("There are no legends yet")
  _ = game.answer("settle")
  tour = game.answer("guide")
  expect game.history.places.all(place => tour.contains(place.title()))
}

test "a wave's glossary can be asked for by its name, read as a place's name is" {
  var game = Session.new(3)
  expect game.answer("glossary Uti") == "No such people have come."
  game.type_lines(["survey", "settle", "settle"])
  expect game.answer("glossary").starts_with("The Keje came as farmers in year 179.\n")
  expect game.answer("glossary {each("Uti", "UTI", "u'ti", "Ütí.")}")
    .starts_with("The Uti came as pilgrims in year 94.\n")
  expect game.answer("glossary {each("U ti", "Ut", "1", "?")}") == "No such people have come."
}

table Glance | line: Str {
  map        | "map"
  walk       | "walk"
  look       | "look"
  guide      | "guide"
  gazetteer  | "gazetteer 3"
  glossary   | "glossary"
  refused    | "settle tourists"
}

test "a history depends on the seed and what's done, and not on what's looked at" (
  seed: Int,
  glances: [Glance; 3],
) {
  var plain = Session.new(seed), curious = Session.new(seed)
  for at, line in ["survey", "settle", "settle"] {
    _ = curious.answer(glances[at].line)
    expect curious.answer(line) == plain.answer(line)
  }

  expect curious.answer("guide") == plain.answer("guide")
}
