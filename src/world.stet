// The island's history. Every change to a name goes through here.
import random
import ./happenings
import ./island { Island }
import ./lineage { Lineage, Naming }
import ./names { Name }
import ./namesakes
import ./places { Place }

pub type World {
  pub readonly seed: Int,
  pub readonly land: Island,
  // A place's index is one less than its number.
  pub readonly places: List<Place>,
  rng: random.Rng,
}

pub fn World.new(seed: Int) -> World {
  var rng = random.new(seed)
  land = island.dredge(edit rng)
  dealt = happenings.deal(land, edit rng)
  places =
    List.filled_by(land.sites.size, at => Place { site: land.sites[at], happening: dealt[at] })
  World { seed, land, places, rng }
}

pub fn World.unnamed_count(self) -> Int { @places.count(place => place.lineage is none) }

// Gives a place its original name.
pub fn World.name_place(edit self, at: Int, take name: Name) {
  require 0 <= at < @places.size and @places[at].lineage is none

  @places[at].lineage = Lineage(Naming { name, occasion: @places[at].happening.story })
  namesakes.tell_apart(edit @places)
}

// Names each place that's still unnamed, after what happened there.
pub fn World.survey(edit self) {
  for at in 0..@places.size {
    if @places[at].lineage is not none { continue }
    ideas = @places[at].ideas()
    pick = @rng.below(ideas.size)
    @name_place(at, ideas[pick])
  }
}
