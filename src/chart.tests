import random

const marks = ascii_set(" \n.:^|=\"+")

test "every site's number can be read off the chart" (seed: Int) {
  var rng = random.new(seed)
  chart = draw(island.dredge(edit rng))
  numbers = chart.split_in(marks).filter_map(word => word.to_int())
  expect numbers.sorted() == List.filled_by(15, at => at + 1)
}

// A player checks "north" and "east" against the chart.
test "a site's row counts down the chart, and its column from the left" (seed: Int) {
  var rng = random.new(seed)
  land = island.dredge(edit rng)
  lines = draw(land).lines()
  top = lines.find_where(line => line.split_in(marks).has("1")) else panic("no. 1 is on the chart")
  for site in land.sites {
    line = lines[top + site.row - land.sites[0].row]
    expect line[site.column..].split_in(marks).first() == "{site.number}"
  }
}
