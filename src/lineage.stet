// The record of one place's name: an original naming, and every step from there to the present.
import ./distinctions { Distinction }
import ./island { Site }
import ./names { Name }

// The one original naming, and what had just happened there.
pub data Naming { name: Name, occasion: Text }

// `rivals` has the numbers of the other places that had the same name.
pub type Change = distinguished(Distinction, rivals: List<Int>)

// `name` is what the change made of the name before it.
pub data Step { change: Change, name: Name }

// There's no field for the present name, so the only way to change it is to record a step.
pub type Lineage { pub readonly origin: Naming, pub readonly steps: List<Step> }
  claim every method { @continues(old self) }

pub spec fn Lineage.continues(self, earlier: Lineage) -> Bool {
  @origin == earlier.origin and @steps.starts_with(earlier.steps)
}

pub fn Lineage.new(take origin: Naming) -> Lineage { Lineage { origin, steps: [] } }

// The name that the place has now.
pub fn Lineage.name(self) -> Name { @name_before(@steps.size) }

pub fn Lineage.name_before(self, step: Int) -> Name {
  require 0 <= step <= @steps.size

  if step == 0 { @origin.name } else { @steps[step - 1].name }
}

pub fn Lineage.distinguish(edit self, distinction: Distinction, site: Site, rivals: [Site]) {
  proved require distinction.is_true(site, rivals)

  name = @name().qualified(names.english(distinction.word()))
  @steps.push(Step { change: :distinguished(distinction, rivals.map(rival => rival.number)), name })
}
