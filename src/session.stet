// Turns each line that the player types into a reply. It uses no ports.
import ./accents
import ./chart
import ./descriptions { Description }
import ./gazetteer
import ./glossary
import ./guide
import ./names { Name }
import ./peoples { Calling, People }
import ./places { Place, all_continue }
import ./prose { capitalize, wrap }
import ./reports
import ./world { World }

table Command | operand: Str   | purpose: Str {
  name        | "WORDS"        | "name this place anything you like, or pick a, b or c"
  survey      | ""             | "let the crew name all the places that are left"
  settle      | "[CALLING]"    | "bring the next wave of settlers"
  people      | "NAME"         | "name the next wave, as in people Sindar"
  word        | "MEANING WORD" | "give their word for a meaning, as in word hill amon"
  sounds      | "SOUNDS"       | "give their sounds, as in sounds l m n r th -n -r e a i"
  order       | "FORM"         | "say how they'd write Goat Hill, as in order hill-goat"
  translate   | "PLACE"        | "have the next wave translate that place's name"
  guide       | "[PLACE]"      | "hear the local legend for a name, or take the whole tour"
  gazetteer   | "[PLACE]"      | "read the true descent of a name, or of them all"
  glossary    | "[PEOPLE]"     | "list a wave's words, or the latest wave's"
  walk        | "[PLACE]"      | "go to a place, or to the next one"
  look        | ""             | "see where you're standing"
  map         | ""             | "draw the island, and list its names"
  help        | ""             | "show this list"
  quit        | ""             | "leave the island"
}

// A command that can't be carried out, and so has changed nothing.
data Refusal { reason: Text }

fn refusal(reason: Str) -> Refusal { Refusal { reason } }

pub type Session {
  history: World,
  next_wave: Description = Description {},
  // The index of the place where the player stands.
  here: Int = 0,
  pub readonly has_quit: Bool = false,
}
  // No command loses what was recorded, as it would by starting the history again.
  claim every method { all_continue(@history.places, old @history.places) }
  // A promise can still be kept, whatever has happened to the name since it was picked.
  claim world.can_keep_picks(@history.places, @next_wave)

pub fn Session.new(seed: Int) -> Session uses nothing { Session { history: World(seed) } }

pub fn Session.welcome(self) -> Text uses nothing {
  opening = wrap(
    "The dredgers have finished, and nothing here has a name. Walk the island and call each place "
      + "after whatever happens there: type name a, name b, name c, or name and words of your "
      + "own. Type survey to leave the rest to the crew, or help for more."
  )
  ["NAMES ON NEW LAND (island {@history.seed})", chart.draw(@history.land), opening, @look()].join(
    "\n\n"
  )
}

pub fn Session.answer(edit self, line: Str) -> Text uses nothing {
  (verb, rest) = line.trim().cut_in(ascii_set(" \t"))
  @obey(verb, (rest else "").trim()) catch refused { wrap(refused.reason) }
}

fn Session.obey(edit self, verb: Str, operand: Str) -> Text {
  claim if fails { identical(self, old self) }

  // Looking changes nothing of the history, not even the dice that will decide the rest of it.
  claim if Command.from_name(verb.lower_ascii()) is not some(:name | :survey | :settle) {
    identical(@history, old @history)
  }

  // Only a wave uses a pick up.
  claim if Command.from_name(verb.lower_ascii()) is not some(:settle) {
    every number in old @next_wave.picked { @next_wave.picked.has(number) }
  }

  command = Command.from_name(verb.lower_ascii())
    else fail refusal("That isn't a command. Type help to see them all.")
  if command.operand.is_empty() and not operand.is_empty() {
    fail refusal("Type {command.name} by itself.")
  }

  match command {
    :name => @name_here(operand)
    :survey => @survey()
    :settle => @settle(operand)
    :people => @name_people(operand)
    :word => @give_word(operand)
    :sounds => @give_sounds(operand)
    :order => @give_order(operand)
    :translate => @pick_for_translation(operand)
    :guide => @tour(operand)
    :gazetteer => @chosen(operand).map(place => gazetteer.entry(@history, place)).join("\n\n")
    :glossary => glossary.page(@chosen_wave(operand), @history.places)
    :walk => @walk(operand)
    :look => @look()
    :map => "{chart.draw(@history.land)}\n\n{reports.roll(@history)}"
    :help => help()
    :quit => {
      @has_quit = true
      "The tide comes in. This was island {@history.seed}."
    }
  }
}

fn help() -> Text {
  rows = Command.all.map(
    command => wrap(command.purpose, "  {command.name} {command.operand}".pad_end(22))
  )
  "{rows.join("\n")}\n\nA PLACE is its number on the map, or its present name.\n{wrap(calling_hint())}"
}

// Returns the places that the player means, which is all of them if the operand is empty. A name
// can mean more than one, in different districts.
fn Session.chosen(self, operand: Str) -> List<Place> {
  found = @history.places.filter(place => operand.is_empty() or is_meant(place, operand))
  if found.is_empty() {
    fail refusal("There's no such place. Type map to see their numbers and names.")
  }

  found
}

fn is_meant(place: Place, operand: Str) -> Bool {
  if operand.to_int() is some(number) { return place.site.number == number }
  name = names.parse(operand) catch _ { return false }
  place.is_called(name)
}

// Returns the wave that the player means, which is the latest if the operand is empty.
fn Session.chosen_wave(self, operand: Str) -> People {
  if operand.is_empty() {
    return @history.settlers.last() else fail refusal("Nobody has settled yet.")
  }

  name = names.parse_word(operand) else fail refusal(no_such_people)
  @history.settlers.first_where(people => people.is_called(name)) else fail refusal(no_such_people)
}

const no_such_people = "No such people have come."

fn Session.walk(edit self, operand: Str) -> Text {
  @here = if operand.is_empty() {
    (@here + 1) % @history.places.size
  } else {
    @chosen(operand)[0].site.number - 1
  }

  @look()
}

fn Session.look(self) -> Text { reports.scene(@history.places[@here]) }

fn Session.name_here(edit self, typed: Str) -> Text {
  claim if fails { identical(self, old self) }

  place = @history.places[@here]
  if place.lineage is not none {
    fail refusal("This is already {place.title()}, and a place is named only once.")
  }

  name = name_meant(place, typed) catch problem { fail refusal(problem.reason) }
  before = @history.places
  @history.name_place(@here, name)
  written = wrap("You write it on the map: {name.written()}.")
  paragraphs = [written] + reports.new_distinctions(before, @history.places) + [@move_on()]
  paragraphs.join("\n\n")
}

// A suggestion is taken by its letter, as a word by itself, which that suggestion may follow.
// Anything else is the player's own.
fn name_meant(place: Place, typed: Str) -> Name {
  own = names.parse(typed)
  for at, idea in place.ideas() {
    letter = reports.idea_letters[at]
    if names.letters_of(own.parts[0].spelling) != letter { continue }
    if own.parts.size == 1 or own.letters() == letter + idea.letters() { return idea }
  }

  own
}

// Walks to the next place that needs a name, if there is one.
fn Session.move_on(edit self) -> Text {
  if @history.unnamed_count() == 0 { return all_named }
  while @history.places[@here].lineage is not none { @here = (@here + 1) % @history.places.size }
  @look()
}

fn Session.survey(edit self) -> Text {
  if @history.unnamed_count() == 0 { fail refusal("There's nothing left to name.") }
  @history.survey()
  ["The crew fan out with pencils.", reports.roll(@history), all_named].join("\n\n")
}

const all_named = "Every place has its name. Type settle to see who comes next."

fn calling_hint() -> Text {
  "The callings are {prose.listed(Calling.all.map(calling => calling.name))}."
}

fn Session.settle(edit self, operand: Str) -> Text {
  // This wave keeps every promise, and the one after is bound by none.
  claim if succeeds {
    @next_wave.picked.is_empty() and every at, place in old @history.places {
      if (old @next_wave).picks(place) {
        @history.settlers.last() is some(newcomers)
          and world.was_translated_and_at_most_told_apart(@history.places[at], place, newcomers)
      }
    }
  }

  calling = Calling.from_name(operand.lower_ascii())
  if calling is none and not operand.is_empty() { fail refusal(calling_hint()) }

  unnamed = @history.unnamed_count()
  if unnamed > 0 {
    fail refusal(
      "Nobody will come while the map has {unnamed.with_noun("blank", "blanks")} on it. Go on naming, or type survey."
    )
  }

  // allow(slow-guard): it only counts the 15 places.
  @history.settle(calling, @next_wave)
  @next_wave = Description {}
  "{reports.latest_wave(@history)}\n\nType settle for another wave, or guide to visit centuries later."
}

fn Session.name_people(edit self, operand: Str) -> Text {
  typed = names.parse_word(operand)
    else fail refusal("Type people and a name of one word, as in people Sindar.")
  name = capitalize(typed)
  if @history.is_taken(name) { fail refusal("That name is taken.") }
  @next_wave.name = name
  wrap("The next wave will be the {name}.")
}

fn Session.give_word(edit self, operand: Str) -> Text {
  (meaning, spelling) = descriptions.parse_entry(operand)
    else fail refusal("Type word, one English word and theirs for it, as in word hill amon.")
  @next_wave.words.give(meaning, spelling) catch clash {
    fail refusal("They already say {clash.spelling} for '{clash.meaning}'.")
  }

  wrap("The next wave will say {spelling} for '{meaning}'.")
}

fn Session.give_sounds(edit self, operand: Str) -> Text {
  accent = accents.parse(operand) else fail refusal(
    "Give at least two vowels, and five consonants that begin a syllable. A sound is ch, kh, ng, "
      + "sh, th or any letter but c, q and x. Put a hyphen before a consonant that ends a "
      + "syllable, as in -n."
  )
  @next_wave.accent = accent
  wrap("The next wave will have the sounds {accent.written()}.")
}

fn Session.give_order(edit self, operand: Str) -> Text {
  order = descriptions.parse_order(operand)
    else fail refusal("Type order goat hill, order hill goat, order goat-hill or order hill-goat.")
  @next_wave.order = order
  "The next wave will write {order.example}."
}

fn Session.pick_for_translation(edit self, operand: Str) -> Text {
  claim succeeds
    == (not operand.is_empty()
      and (any place in @history.places { is_meant(place, operand) })
      and every place in @history.places {
        if is_meant(place, operand) { place.can_be_picked() }
      })

  claim if succeeds {
    every place in @history.places {
      @next_wave.picks(place) == ((old @next_wave).picks(place) or is_meant(place, operand))
    }
  }

  if operand.is_empty() {
    fail refusal("Type translate and a place, as in translate 3.")
  }

  meant = @chosen(operand)
  if meant.first_where(place => not place.can_be_picked()) is some(place) {
    fail refusal(why_untranslatable(place))
  }

  for done, place in meant {
    invariant every number: Int {
      @next_wave.picked.has(number)
        == ((old @next_wave).picked.has(number)
          or any other in meant[..done] { other.site.number == number })
    }

    @next_wave.picked.add(place.site.number)
  }

  lines = meant.map(
    place => wrap("The next wave will translate no. {place.site.number}, {place.title()}.")
  )
  lines.join("\n")
}

fn why_untranslatable(place: Place) -> Text {
  name = place.name() else return "That place has no name yet."
  why = if name.parts.first_where(part => part.is_personal() and not part.is_fossil) is some(part) {
    "{capitalize(part.spelling)} is taken for somebody's name"
  } else {
    "it has a borrowed sound that the locals can't explain"
  }

  "Nobody can translate no. {place.site.number}, {name.written()}, because {why}."
}

fn Session.tour(self, operand: Str) -> Text {
  if @history.settlers.is_empty() {
    fail refusal("There are no legends yet, since everyone remembers. Type settle first.")
  }

  legends = @chosen(operand).map(place => guide.entry(@history, place)).join("\n\n")
  "{guide.greeting(@history)}\n\n{legends}\n\nFor the truth, type gazetteer."
}
