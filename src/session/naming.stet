// The commands that give places their first names: name and survey.
part of session

const all_named = "Every place has its name. Type settle to see who comes next."

fn Session.name_here(edit self, typed: Str) -> Text {
  claim if fails { identical(self, old self) }

  place = @history.places[@here]
  if place.lineage is not none {
    fail refusal("This is already {place.title()}, and a place is named only once.")
  }

  name = name_meant(place, typed) catch problem { fail refusal(problem.reason) }
  before = @history.places
  @history.name_place(@here, name)
  written = wrap("You write it on the map: {name.written()}.")
  paragraphs = [written] + reports.new_distinctions(before, @history.places) + [@move_on()]
  paragraphs.join("\n\n")
}

// A suggestion is taken by its letter, as a word by itself, which that suggestion may follow.
// Anything else is the player's own.
fn name_meant(place: Place, typed: Str) -> Name {
  own = names.parse(typed)
  for at, idea in place.ideas() {
    letter = reports.idea_letters[at]
    if names.letters_of(own.parts[0].spelling) != letter { continue }
    if own.parts.size == 1 or own.letters() == letter + idea.letters() { return idea }
  }

  own
}

// Walks to the next place that needs a name, if there is one.
fn Session.move_on(edit self) -> Text {
  if @history.unnamed_count() == 0 { return all_named }
  while @history.places[@here].lineage is not none { @here = (@here + 1) % @history.places.size }
  @look()
}

fn Session.survey(edit self) -> Text {
  if @history.unnamed_count() == 0 { fail refusal("There's nothing left to name.") }
  @history.survey()
  ["The crew fan out with pencils.", reports.roll(@history), all_named].join("\n\n")
}
