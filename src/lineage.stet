// The record of one place's name.
import ./names { Name }

// The one original naming, and what had just happened there.
pub data Naming { name: Name, occasion: Text }

pub type Lineage { pub readonly origin: Naming }

pub fn Lineage.new(take origin: Naming) -> Lineage { Lineage { origin } }

// The name that the place has now.
pub fn Lineage.name(self) -> Name { @origin.name }
