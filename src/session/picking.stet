// The command that picks a name for the next wave to translate.
part of session

fn Session.pick_for_translation(edit self, operand: Str) -> Text {
  claim succeeds
    == (not operand.is_empty()
      and (any place in @history.places { is_meant(place, operand) })
      and every place in @history.places {
        if is_meant(place, operand) { place.can_be_picked() }
      })

  claim if succeeds {
    every place in @history.places {
      @next_wave.picks(place) == ((old @next_wave).picks(place) or is_meant(place, operand))
    }
  }

  if operand.is_empty() {
    fail refusal("Type translate and a place, as in translate 3.")
  }

  meant = @chosen(operand)
  if meant.first_where(place => not place.can_be_picked()) is some(place) {
    fail refusal(why_untranslatable(place))
  }

  for done, place in meant {
    invariant every number: Int {
      @next_wave.picked.has(number)
        == ((old @next_wave).picked.has(number)
          or any other in meant[..done] { other.site.number == number })
    }

    @next_wave.picked.add(place.site.number)
  }

  lines = meant.map(
    place => wrap("The next wave will translate no. {place.site.number}, {place.title()}.")
  )
  lines.join("\n")
}

fn why_untranslatable(place: Place) -> Text {
  name = place.name() else return "That place has no name yet."
  why = if name.parts.first_where(part => part.is_personal() and not part.is_fossil) is some(part) {
    "{capitalize(part.spelling)} is taken for somebody's name"
  } else {
    "it has a borrowed sound that the locals can't explain"
  }

  "Nobody can translate no. {place.site.number}, {name.written()}, because {why}."
}
