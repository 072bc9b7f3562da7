// Turns each line that the player types into a reply. It uses no ports.
import random
import ./chart
import ./island { Island }

table Command | usage: Str | purpose: Str {
  map         | "map"      | "draw the island"
  help        | "help"     | "show this list"
  quit        | "quit"     | "leave the island"
}

pub type Session { seed: Int, land: Island, pub readonly has_quit: Bool = false }

pub fn Session.new(seed: Int) -> Session {
  var rng = random.new(seed)
  Session { seed, land: island.dredge(edit rng) }
}

pub fn Session.welcome(self) -> Text { "NAMES ON NEW LAND (island {@seed})\n\n{chart.draw(@land)}" }

pub fn Session.answer(edit self, line: Str) -> Text {
  verb = line.trim().lower_ascii()
  command = Command.from_name(verb) else return "That isn't a command. Type help to see them all."
  match command {
    :map => chart.draw(@land)
    :help => Command.all.map(each => "  {each.usage.pad_end(16)}{each.purpose}").join("\n")
    :quit => {
      @has_quit = true
      "The tide comes in. This was island {@seed}."
    }
  }
}
