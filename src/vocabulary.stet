// The things that every people has a word for.
import ./distinctions { Comparison }
import ./island { Kind }

pub type Role = being | thing | quality | feature | position | little

const beings = """
  baby bear bee bishop bride brother cat cook cow crab crow devil doctor dog dragon duck eel fish
  fool fox frog ghost giant goat goose grandmother gull hare hen heron horse hunter judge king
  mermaid miller mouse mule otter owl ox pig pirate poet priest queen rat sailor saint seal sheep
  shepherd sister snake soldier spider swan tailor thief toad uncle whale widow witch wolf
  """

const things = """
  anchor apple axe barrel basket battle beard bed bell boat bone book boot bottle bread bridge broom
  bucket butter cake candle cart chair cheese clock coat crown cup dance door dream drum egg feather
  fiddle fire flag fog gold hammer harp hat honey hope ink kettle key kiss knife ladder lamp letter
  map midnight milk mirror moon mud needle net oar onion pearl pie pillow plough quarrel rain ring
  rope rum salt secret shadow shirt silver smoke song soup spoon star sun sword tea tear thunder toe
  tooth tree turnip wheel wind wine wool
  """

const qualities = """
  angry bitter black blind blue bold brave broken burnt cold crooked dead drunken early empty
  faithful fat green grey holy hungry late lonely lost loud lucky mad merry old patient proud quick
  red sad sandy silent sleepy stony stubborn sweet wet white wicked wise
  """

const little_words = "a an and at by in of on the to"

pub const roles: Map<Text, Role> = all_roles()

fn all_roles() -> Map<Text, Role> {
  var all = Map<Text, Role>()
  for word in beings.words() { all[word] = :being }
  for word in things.words() { all[word] = :thing }
  for word in qualities.words() { all[word] = :quality }
  for word in little_words.words() { all[word] = :little }
  for kind in Kind.all { all[kind.name] = :feature }
  for comparison in Comparison.all { all[comparison.name] = :position }
  all
}

// Returns none for a word that the player brought to the island.
pub fn role(word: Str) -> Role? { roles.get(word) }
