// The command that brings the next wave, and uses up what the player said of it.
part of session

fn Session.settle(edit self, operand: Str) -> Text {
  // This wave keeps every promise, and the one after is bound by none.
  claim if succeeds {
    @next_wave.picked.is_empty() and every at, place in old @history.places {
      if (old @next_wave).picks(place) {
        @history.settlers.last() is some(newcomers)
          and world.was_translated_and_at_most_told_apart(@history.places[at], place, newcomers)
      }
    }
  }

  calling = Calling.from_name(operand.lower_ascii())
  if calling is none and not operand.is_empty() { fail refusal(calling_hint()) }

  unnamed = @history.unnamed_count()
  if unnamed > 0 {
    fail refusal(
      "Nobody will come while the map has {unnamed.with_noun("blank", "blanks")} on it. Go on naming, or type survey."
    )
  }

  // allow(slow-guard): it only counts the 15 places.
  @history.settle(calling, @next_wave)
  @next_wave = Description {}
  "{reports.latest_wave(@history)}\n\nType settle for another wave, or guide to visit centuries later."
}

fn calling_hint() -> Text {
  "The callings are {prose.listed(Calling.all.map(calling => calling.name))}."
}
