// Turns each line that the player types into a reply. It uses no ports.
import random
import ./chart
import ./happenings { Happening }
import ./island { Island }
import ./prose { capitalize, wrap }

table Command | operand: Str | purpose: Str {
  look        | ""           | "see where you're standing"
  walk        | "[PLACE]"    | "go to a place, or to the next one"
  map         | ""           | "draw the island"
  help        | ""           | "show this list"
  quit        | ""           | "leave the island"
}

const idea_letters: List<Text> = ["a", "b", "c"]

// A command that can't be carried out, and so has changed nothing.
data Refusal { reason: Text }

fn refusal(reason: Str) -> Refusal { Refusal { reason } }

pub type Session {
  seed: Int,
  land: Island,
  happenings: List<Happening>,
  // The index of the site where the player stands.
  here: Int = 0,
  pub readonly has_quit: Bool = false,
}

pub fn Session.new(seed: Int) -> Session {
  var rng = random.new(seed)
  land = island.dredge(edit rng)
  Session { seed, happenings: happenings.deal(land, edit rng), land }
}

pub fn Session.welcome(self) -> Text {
  opening = wrap(
    "The dredgers have finished, and nothing here has a name. Walk the island and call each place "
      + "after whatever happens there. Type help for the commands."
  )
  ["NAMES ON NEW LAND (island {@seed})", chart.draw(@land), opening, @look()].join("\n\n")
}

pub fn Session.answer(edit self, line: Str) -> Text {
  (verb, rest) = line.trim().cut_in(ascii_set(" \t"))
  @obey(verb, (rest else "").trim()) catch refused { wrap(refused.reason) }
}

fn Session.obey(edit self, verb: Str, operand: Str) -> Text {
  command = Command.from_name(verb.lower_ascii())
    else fail refusal("That isn't a command. Type help to see them all.")
  if command.operand.is_empty() and not operand.is_empty() {
    fail refusal("Type {command.name} by itself.")
  }

  match command {
    :look => @look()
    :walk => @walk(operand)
    :map => chart.draw(@land)
    :help => help()
    :quit => {
      @has_quit = true
      "The tide comes in. This was island {@seed}."
    }
  }
}

fn help() -> Text {
  rows = Command.all.map(
    command => wrap(command.purpose, "  {command.name} {command.operand}".pad_end(22))
  )
  "{rows.join("\n")}\n\nA PLACE is its number on the map."
}

// Returns the index of the place that the player means.
fn Session.find_place(self, operand: Str) -> Int {
  if operand.to_int() is some(number) and 1 <= number <= @land.sites.size { return number - 1 }
  fail refusal("There's no such place. They are numbered from 1 to {@land.sites.size}.")
}

fn Session.walk(edit self, operand: Str) -> Text {
  @here = if operand.is_empty() { (@here + 1) % @land.sites.size } else { @find_place(operand) }
  @look()
}

fn Session.look(self) -> Text {
  site = @land.sites[@here]
  happening = @happenings[@here]
  setting = "A {site.kind.name} in {site.region.title}, {site.feet_high.with_noun("foot", "feet")} "
    + "above the tide and {site.paces_across} paces across. {site.ground.description}"
  var lines = [wrap(setting, "{site.number}.".pad_end(4)), wrap(happening.story, "    ")].list()
  for at, idea in happening.ideas {
    lines.push("      {idea_letters[at]}) {idea} {capitalize(site.kind.name)}")
  }

  lines.join("\n")
}
