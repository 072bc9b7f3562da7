// The next wave translates each name that was picked for it.
import ../games { Move }

// A picked name is put into their words and order, and after that it's at most told apart.
pub fn check_picks(move: Move) {
  people = move.people else return
  for number in move.described.picked {
    found = move.before.places[number - 1].name() else panic("it was named")
    [first, ..] = move.events(number - 1) else panic("no. {number} was left alone")
    expect first.step.change is :translated and first.step.name.style == people.language.style
    expect first.step.name.parts == found.parts.map(part => people.language.word(part.meaning))
    expect move.events(number - 1)[1..].all(event => event.step.change is :distinguished(..))
  }
}

test "picked names are translated, however they came about" {
  var origins = Set<Text>()
  games.play_samples(move => {
    check_picks(move)
    for number in move.described.picked {
      origins.add(match move.before.places[number - 1].lineage?.steps.last()?.change {
        none => "named"
        some(:translated) => "translated"
        some(:mistaken) => "mistaken"
        some(:distinguished(..)) => "told apart"
        else => panic("that leaves a borrowed part, or is never a wave's last step")
      })
    }
  })

  expect origins.keys().sorted() == ["mistaken", "named", "told apart", "translated"]
}
