import ./lineage { Change }

fn settled(seed: Int, typed: Str, calling: Calling) -> World {
  var history = World(seed)
  for at in 0..history.places.size { history.name_place(at, names.parse(typed)) }
  history.settle(calling)
  history
}

fn World.count_steps(self, is_wanted: fn(Change) -> Bool) -> Int {
  @places.sum(place => place.lineage?.steps.count(step => is_wanted(step.change)) else 0)
}

fn translations(typed: Str, calling: Calling) -> Int {
  List
    .filled_by(10, seed => settled(seed, typed, calling))
    .sum(history => history.count_steps(change => change is :translated))
}

test "traders translate most names, even in the player's own words, and raiders few" {
  expect translations("Zeppelin Hill", :traders) > 75
  expect translations("Zeppelin Hill", :raiders) < 30
}

expect translations("Mabel's Hill", :traders) == 0
