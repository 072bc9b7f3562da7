// The commands for looking round: guide, gazetteer, glossary, walk, look and map.
part of session

fn Session.tour(self, operand: Str) -> Text {
  if @history.settlers.is_empty() {
    fail refusal("There are no legends yet, since everyone remembers. Type settle first.")
  }

  legends = @chosen(operand).map(place => guide.entry(@history, place)).join("\n\n")
  "{guide.greeting(@history)}\n\n{legends}\n\nFor the truth, type gazetteer."
}

fn Session.show_gazetteer(self, operand: Str) -> Text {
  @chosen(operand).map(place => gazetteer.entry(@history, place)).join("\n\n")
}

fn Session.show_glossary(self, operand: Str) -> Text {
  glossary.page(@chosen_wave(operand), @history.places)
}

const no_such_people = "No such people have come."

// Returns the wave that the player means, which is the latest if the operand is empty.
fn Session.chosen_wave(self, operand: Str) -> People {
  if operand.is_empty() {
    return @history.settlers.last() else fail refusal("Nobody has settled yet.")
  }

  name = names.parse_word(operand) else fail refusal(no_such_people)
  @history.settlers.first_where(people => people.is_called(name)) else fail refusal(no_such_people)
}

fn Session.walk(edit self, operand: Str) -> Text {
  @here = if operand.is_empty() {
    (@here + 1) % @history.places.size
  } else {
    @chosen(operand)[0].site.number - 1
  }

  @look()
}

fn Session.look(self) -> Text { reports.scene(@history.places[@here]) }

fn Session.show_map(self) -> Text { "{chart.draw(@history.land)}\n\n{reports.roll(@history)}" }
