import random

test "every site's number can be read off the chart" (seed: Int) {
  var rng = random.new(seed)
  chart = draw(island.dredge(edit rng))
  numbers = chart.split_in(ascii_set(" \n.:^|=\"+")).filter_map(word => word.to_int())
  expect numbers.sorted() == List.filled_by(15, at => at + 1)
}
