import ./world { World }
import ./distinctions { Comparison }
import ./island

// Island 7's West End has these sites:
//   1  landing  row 12  stony   4 feet   250 paces
//   2  landing  row 13  red     10 feet  160 paces
fn titles_after(namings: [(Int, Str)]) -> List<Text> {
  var history = World(7)
  for (number, typed) in namings { history.name_place(number - 1, names.parse(typed)) }
  namings.map(((number, _)) => history.places[number - 1].title())
}

expect titles_after([(1, "Haven"), (2, "Haven")]) == ["North Haven", "South Haven"]

expect titles_after([(1, "Black Bird's"), (2, "blackbirds")])
  == ["North Black Bird's", "South Blackbirds"]

// These two are in different districts.
expect titles_after([(5, "Haven"), (6, "Haven")]) == ["Haven", "Haven"]

// A word that's in the name already, or that would make a third place's name, is passed over.
expect titles_after([(1, "North Haven"), (2, "North Haven")])
  == ["West North Haven", "South North Haven"]

expect titles_after([(3, "North Haven"), (1, "Haven"), (2, "Haven")])
  == ["North Haven", "West Haven", "South Haven"]

test "a ground that makes a neighbour's name sets off another round" {
  // Every comparison is in this name, which leaves only the ground.
  name = "Upper Lower Great Little North South East West"
  titles = titles_after([(3, "Red {name}"), (1, name), (2, name)])
  expect titles[1] == "Stony {name}"
  expect titles[0].ends_with(" Red {name}") and titles[2] == "Red Red {name}"
}

test "a word is true of the place, and a tie earns none" {
  var history = World(7)
  site = history.places[0].site
  twin = island.Site { ..site, number: 2, ground: :red }
  expect distinctions.choose(site, [twin], Comparison.all) == :ground(:stony)

  higher = island.Site { ..twin, feet_high: site.feet_high + 1 }
  lower = island.Site { ..twin, feet_high: site.feet_high - 1 }
  expect distinctions.choose(site, [higher], Comparison.all) == :compared(:lower)
  expect distinctions.choose(site, [higher, lower], Comparison.all) == :ground(:stony)
}
