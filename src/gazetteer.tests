import ./peoples { Calling }

fn on_one_line(text: Str) -> Text { text.words().list().join(" ") }

test "an entry gives the original naming, and then every step in order" (
  seed: Int,
  callings: [Calling; 3],
) {
  var history = World(seed)
  history.survey()
  for calling in callings { history.settle(calling) }
  for place in history.places {
    record = place.lineage else panic("it was named")
    text = on_one_line(entry(history, place))
    var rest =
      text.cut_text("Year 1 {record.origin.name.written()}. ").1 else panic("no naming: {text}")
    expect rest.contains(place.happening.story)
    for step in record.steps {
      rest = rest.cut_text(" {step.name.written()}. ").1 else panic("a step is missing: {text}")
    }
  }
}

test "a name that has only just been given has a short entry" {
  var history = World(7)
  expect entry(history, history.places[0]) == "1.  (no name yet), a landing in the West End"

  for at in 0..2 { history.name_place(at, names.parse("Haven")) }
  expect entry(history, history.places[0]) == """
    1.  North Haven, a landing in the West End
        Year 1     Haven. From the dredgers' log: "A bottle washes up with a
                   letter in it. It is the bill for the dredging."
                   North Haven. It has the same name as no. 2. The dredgers add
                   'north', because it lies farther north.
        In all: north (English 'north') + haven (English 'haven').
    """
}
