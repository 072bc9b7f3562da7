// Turns each line that the player types into a reply. It uses no ports. This file finds the command
// and the places that it means, and the parts in session/ carry it out.
part session/naming, session/settle, session/describing, session/picking, session/looking

import ./accents
import ./chart
import ./descriptions { Description }
import ./gazetteer
import ./glossary
import ./guide
import ./names { Name }
import ./peoples { Calling, People }
import ./places { Place, all_continue }
import ./prose { capitalize, wrap }
import ./reports
import ./world { World }

table Command | operand: Str   | purpose: Str {
  name        | "WORDS"        | "name this place anything you like, or pick a, b or c"
  survey      | ""             | "let the crew name all the places that are left"
  settle      | "[CALLING]"    | "bring the next wave of settlers"
  people      | "NAME"         | "name the next wave, as in people Sindar"
  word        | "MEANING WORD" | "give their word for a meaning, as in word hill amon"
  sounds      | "SOUNDS"       | "give their sounds, as in sounds l m n r th -n -r e a i"
  order       | "FORM"         | "say how they'd write Goat Hill, as in order hill-goat"
  translate   | "PLACE"        | "have the next wave translate that place's name"
  guide       | "[PLACE]"      | "hear the local legend for a name, or take the whole tour"
  gazetteer   | "[PLACE]"      | "read the true descent of a name, or of them all"
  glossary    | "[PEOPLE]"     | "list a wave's words, or the latest wave's"
  walk        | "[PLACE]"      | "go to a place, or to the next one"
  look        | ""             | "see where you're standing"
  map         | ""             | "draw the island, and list its names"
  help        | ""             | "show this list"
  quit        | ""             | "leave the island"
}

// A command that can't be carried out, and so has changed nothing.
data Refusal { reason: Text }

fn refusal(reason: Str) -> Refusal { Refusal { reason } }

pub type Session {
  history: World,
  next_wave: Description = Description {},
  // The index of the place where the player stands.
  here: Int = 0,
  pub readonly has_quit: Bool = false,
}
  // No command loses what was recorded, as it would by starting the history again.
  claim every method { all_continue(@history.places, old @history.places) }
  // A promise can still be kept, whatever has happened to the name since it was picked.
  claim world.can_keep_picks(@history.places, @next_wave)

pub fn Session.new(seed: Int) -> Session uses nothing { Session { history: World(seed) } }

pub fn Session.welcome(self) -> Text uses nothing {
  opening = wrap(
    "The dredgers have finished, and nothing here has a name. Walk the island and call each place "
      + "after whatever happens there: type name a, name b, name c, or name and words of your "
      + "own. Type survey to leave the rest to the crew, or help for more."
  )
  ["NAMES ON NEW LAND (island {@history.seed})", chart.draw(@history.land), opening, @look()].join(
    "\n\n"
  )
}

pub fn Session.answer(edit self, line: Str) -> Text uses nothing {
  (verb, rest) = line.trim().cut_in(ascii_set(" \t"))
  @obey(verb, (rest else "").trim()) catch refused { wrap(refused.reason) }
}

fn Session.obey(edit self, verb: Str, operand: Str) -> Text {
  claim if fails { identical(self, old self) }

  // Looking changes nothing of the history, not even the dice that will decide the rest of it.
  claim if Command.from_name(verb.lower_ascii()) is not some(:name | :survey | :settle) {
    identical(@history, old @history)
  }

  // Only a wave uses a pick up.
  claim if Command.from_name(verb.lower_ascii()) is not some(:settle) {
    every number in old @next_wave.picked { @next_wave.picked.has(number) }
  }

  command = Command.from_name(verb.lower_ascii())
    else fail refusal("That isn't a command. Type help to see them all.")
  if command.operand.is_empty() and not operand.is_empty() {
    fail refusal("Type {command.name} by itself.")
  }

  match command {
    :name => @name_here(operand)
    :survey => @survey()
    :settle => @settle(operand)
    :people => @name_people(operand)
    :word => @give_word(operand)
    :sounds => @give_sounds(operand)
    :order => @give_order(operand)
    :translate => @pick_for_translation(operand)
    :guide => @tour(operand)
    :gazetteer => @show_gazetteer(operand)
    :glossary => @show_glossary(operand)
    :walk => @walk(operand)
    :look => @look()
    :map => @show_map()
    :help => help()
    :quit => {
      @has_quit = true
      "The tide comes in. This was island {@history.seed}."
    }
  }
}

fn help() -> Text {
  rows = Command.all.map(
    command => wrap(command.purpose, "  {command.name} {command.operand}".pad_end(22))
  )
  "{rows.join("\n")}\n\nA PLACE is its number on the map, or its present name.\n{wrap(calling_hint())}"
}

// Returns the places that the player means, which is all of them if the operand is empty. A name
// can mean more than one, in different districts.
fn Session.chosen(self, operand: Str) -> List<Place> {
  found = @history.places.filter(place => operand.is_empty() or is_meant(place, operand))
  if found.is_empty() {
    fail refusal("There's no such place. Type map to see their numbers and names.")
  }

  found
}

fn is_meant(place: Place, operand: Str) -> Bool {
  if operand.to_int() is some(number) { return place.site.number == number }
  name = names.parse(operand) catch _ { return false }
  place.is_called(name)
}
