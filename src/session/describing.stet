// The commands that describe the next wave: people, word, sounds and order.
part of session

fn Session.name_people(edit self, operand: Str) -> Text {
  typed = names.parse_word(operand)
    else fail refusal("Type people and a name of one word, as in people Sindar.")
  name = capitalize(typed)
  if @history.is_taken(name) { fail refusal("That name is taken.") }
  @next_wave.name = name
  wrap("The next wave will be the {name}.")
}

fn Session.give_word(edit self, operand: Str) -> Text {
  (meaning, spelling) = descriptions.parse_entry(operand)
    else fail refusal("Type word, one English word and theirs for it, as in word hill amon.")
  @next_wave.words.give(meaning, spelling) catch clash {
    fail refusal("They already say {clash.spelling} for '{clash.meaning}'.")
  }

  wrap("The next wave will say {spelling} for '{meaning}'.")
}

fn Session.give_sounds(edit self, operand: Str) -> Text {
  accent = accents.parse(operand) else fail refusal(
    "Give at least two vowels, and five consonants that begin a syllable. A sound is ch, kh, ng, "
      + "sh, th or any letter but c, q and x. Put a hyphen before a consonant that ends a "
      + "syllable, as in -n."
  )
  @next_wave.accent = accent
  wrap("The next wave will have the sounds {accent.written()}.")
}

fn Session.give_order(edit self, operand: Str) -> Text {
  order = descriptions.parse_order(operand)
    else fail refusal("Type order goat hill, order hill goat, order goat-hill or order hill-goat.")
  @next_wave.order = order
  "The next wave will write {order.example}."
}
