test "settlers wait for the map to be finished, and come as they're asked to" {
  var game = Session.new(7)
  expect game.answer("settle").starts_with("Nobody will come while the map has 15 blanks on it.")
  _ = game.answer("survey")
  expect game.answer("settle tourists")
    == "The callings are traders, farmers, pilgrims and raiders."
  expect game.history.settlers.is_empty()
  expect game.answer("settle Raiders").contains("come as raiders, and settle the whole island.")
}
