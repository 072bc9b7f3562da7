test "walking goes round the island, or straight to a place" {
  var game = Session.new(7)
  expect game.answer("look").starts_with("1.  A landing in the West End")
  expect game.answer("walk").starts_with("2.  A landing in the West End")
  expect game.answer("  WALK   15 ").starts_with("15. A hill in the East End")
  expect game.answer("walk").starts_with("1. ")
}

test "there's no walking off the map" {
  var game = Session.new(7)
  expect game.answer("walk {each("0", "16", "-1", "99999999999999999999", "away")}")
    .starts_with("There's no such place.")
  expect game.here == 0
}
