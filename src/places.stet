// A site, together with all that people have made of it.
import ./happenings { Happening }
import ./island { Site }
import ./lineage { Lineage, Step }
import ./names { Name }

// A place has no lineage until it's named.
pub data Place { site: Site, happening: Happening, lineage: Lineage? = none }

pub fn Place.name(self) -> Name? { (try @lineage).name() }

pub fn Place.is_called(self, name: Name) -> Bool {
  @name() is some(own) and own.letters() == name.letters()
}

pub fn Place.title(self) -> Text { @name()?.written() else "(no name yet)" }

pub fn Place.can_be_picked(self) -> Bool { @name() is some(name) and name.is_teachable() }

// The names that the happening suggests.
pub fn Place.ideas(self) -> List<Name> {
  claim every idea in result { idea.is_in(names.english_name) }

  @happening.ideas.map(idea => {
    names.parse("{idea} {@site.kind.name}") catch _ { panic("the ideas are plain English") }
  })
}

pub spec fn Place.steps(self) -> [Step] {
  if @lineage is some(record) { record.steps } else { [] }
}

pub spec fn Place.is_in(self, language: Str) -> Bool {
  if @lineage is some(record) { record.name().is_in(language) } else { true }
}

// The place is where it was, and its record has only been added to.
pub spec fn Place.continues(self, earlier: Place) -> Bool {
  @site == earlier.site and match earlier.lineage {
    some(was) => @lineage is some(now) and now.continues(was)
    none => true
  }
}

pub spec fn have_own_numbers_and_grounds(places: [Place]) -> Bool {
  island.have_own_numbers_and_grounds(places.map(place => place.site))
}

pub spec fn all_continue(places: [Place], earlier: [Place]) -> Bool {
  places.size == earlier.size and every at in 0..places.size { places[at].continues(earlier[at]) }
}

pub spec fn all_stay_pickable(places: [Place], earlier: [Place]) -> Bool {
  places.size == earlier.size and every at in 0..places.size {
    if earlier[at].can_be_picked() { places[at].can_be_picked() }
  }
}
