import ../games { Namings, Number, on_one_line }

test "a name with a borrowed part can't be picked, even if the rest is understood" {
  var game = session_after(6, ["survey", "settle pilgrims"])
  (number, title) = each((10, "Gurboin"), (13, "Mo Chishir"), (5, "Zo Zer Lano"))
  reply = on_one_line(game.answer("translate {number}"))
  expect reply
    == "Nobody can translate no. {number}, {title}, because it has a borrowed sound that the "
      + "locals can't explain."
  expect game.next_wave == Description {}
}

test "somebody's name can't be picked, and then nor is any other place that was meant" {
  var game = session_after(6, ["name Mabels Hill", "walk 6", "name mabel’s hill"])
  expect on_one_line(game.answer("translate {each("6", "Mabels Hill", "Mabel's Hill")}"))
    == "Nobody can translate no. 6, Mabel's Hill, because Mabel's is taken for somebody's name."
  expect game.next_wave == Description {}
  expect game.answer("translate 1") == "The next wave will translate no. 1, Mabels Hill."
}

test "an apostrophe in a word that the player gave doesn't make it somebody's name" {
  var game =
    session_after(6, ["name Goat", "word goat ka'el", "survey", "translate 1", "settle raiders"])
  expect game.answer("translate kael") == "The next wave will translate no. 1, Ka'el."
  _ = game.answer("word goat gafr")
  expect game.answer("settle raiders").contains("Ka'el > Gafr (translated: 'goat')")
}

// Returns whether the player was told that the name will be translated.
fn Session.try_pick(edit self, number: Int) -> Bool {
  before = @history
  is_promised = @answer("translate {number}").starts_with("The next wave will translate")
  expect @history.places == before.places
  is_promised
}

type Picks = List<Number> where it.size <= 6

test "every promise is kept by the next wave, however the name changes before they come" (
  seed: Int,
  namings: Namings,
  later_picks: [Picks; 3],
) {
  var game = Session.new(seed), promised = List<Int>()
  for (number, typed) in namings {
    game.type_lines(["walk {number}", "name {typed.text}"])
    if game.try_pick(number) { promised.push(number) }
  }

  _ = game.answer("survey")
  for picks in later_picks {
    for number in picks {
      if game.try_pick(number) { promised.push(number) }
    }

    before = game.history.places
    report = on_one_line(game.answer("settle raiders"))
    language = game.history.settlers[game.history.settlers.size - 1].language
    for number in promised {
      found = before[number - 1].name() else panic("it was named")
      made = Name {
        parts: found.parts.map(part => language.word(part.meaning)),
        style: language.style,
      }

      expect report.contains(" {number}. {found.written()} > {made.written()} (translated: ")
    }

    expect game.next_wave == Description {}
    promised.clear()
  }
}
