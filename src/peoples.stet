// The settlers, who arrive in waves.
import ./accents { Accent }
import ./island { Region }
import ./languages { Language }

pub table Calling | arrival: Str {
  traders         | "They have been putting in here for years, and pick up languages as they do debts."
  farmers         | "They take the next field along, and learn what can be learned over a fence."
  pilgrims        | "They keep to themselves, and are inclined to find a meaning in everything."
  raiders         | "They ask the name of each place once, loudly, of someone who is running away."
}

// A people go by the name of their language.
pub data People {
  language: Language,
  accent: Accent,
  calling: Calling,
  year: Int,
  regions: List<Region>,
}
