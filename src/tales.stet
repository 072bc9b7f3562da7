// The guide's stock of stories. Any name can be fitted to any of them.
import ./distinctions { Comparison }
import ./island { Kind }

// HERO and THING in the plot are filled from the name, or else with `hero` and `thing`.
pub data Tale { kind: Kind, hero: Text, thing: Text, plot: Text }

fn Tale.new(kind: Kind, hero: Str, thing: Str, plot: Str) -> Tale {
  Tale { kind, hero, thing, plot: plot.replace("\n", " ") }
}

pub const all: List<Tale> = [
  Tale(
    :hill,
    "a giant",
    "a stolen pudding",
    """
      When the island was still flat, HERO buried THING here, and came back every night to add a
      little more earth, just to be safe. That went on for ninety years.
      """,
  ),
  Tale(
    :hill,
    "a shepherd",
    "a featherbed",
    """
      In the year of the great flood, HERO climbed on top of THING and refused to drown. The ground
      was so impressed that it rose up underneath.
      """,
  ),
  Tale(
    :hill,
    "a tax collector",
    "a sack of money",
    """
      It isn't really a hill. It's HERO, who lay down on THING to keep it from thieves, and dozed
      off. We ask visitors not to stamp.
      """,
  ),
  Tale(
    :hill,
    "a jealous giantess",
    "a millstone",
    """
      Over on the mainland, HERO lost at cards and threw THING clean across the sea. This is where it
      came down, and the grass has grown over it since.
      """,
  ),
  Tale(
    :hill,
    "a blacksmith",
    "the evening star",
    """
      One night HERO saw THING caught in a cloud, and piled up all this, a basket at a time, to reach
      it. Then the cloud moved.
      """,
  ),
  Tale(
    :hill,
    "our first king",
    "the royal bathtub",
    """
      This is the grave of HERO, who asked to be buried with THING. Each mourner brought one handful
      of earth, so you can see how many came to make sure.
      """,
  ),

  Tale(
    :creek,
    "a milkmaid",
    "a love letter",
    """
      There was no water here until HERO lost THING, and sat down to cry about it. It turned up the
      next day, but by then there were trout.
      """,
  ),
  Tale(
    :creek,
    "a strong man",
    "the church organ",
    """
      For a bet, HERO dragged THING from here to the sea, and the rain filled the groove. The bends
      are where there used to be taverns.
      """,
  ),
  Tale(
    :creek,
    "a hermit",
    "a walking stick",
    """
      In the seven-year drought, HERO struck the ground with THING, purely out of temper. Up came
      the water, and nobody has found out how to stop it.
      """,
  ),
  Tale(
    :creek,
    "a washerwoman",
    "a wedding veil",
    """
      It used to run the other way. Then HERO dropped THING in, and shouted at the water until it
      turned round and brought it back.
      """,
  ),
  Tale(
    :creek,
    "a water sprite",
    "a silver comb",
    """
      Under the deepest pool lives HERO, keeping watch over THING. Look in at midnight and you'll see
      them both, and be married or drowned within the year.
      """,
  ),
  Tale(
    :creek,
    "a ferryman",
    "a mill wheel",
    """
      It was a mighty river once, until HERO swapped most of it for THING. Everyone agreed at the
      time that it was a good price.
      """,
  ),

  Tale(
    :landing,
    "a runaway princess",
    "a soup tureen",
    """
      The first to set foot on the island was HERO, who had crossed the sea in nine days, clinging to
      THING. All the best families are descended from one or the other.
      """,
  ),
  Tale(
    :landing,
    "a smuggler",
    "a keg of brandy",
    """
      This is where HERO got THING past the customs men, by putting a bonnet on it. One of them
      proposed.
      """,
  ),
  Tale(
    :landing,
    "a net-mender",
    "the town bell",
    """
      The sea used to come ashore here and take whatever it liked, until HERO offered it THING. It
      still comes twice a day to ask if there's any more.
      """,
  ),
  Tale(
    :landing,
    "a lamplighter",
    "a warming pan",
    """
      When forty warships came, HERO stood here alone and held up THING. The admiral thought it over
      and went home.
      """,
  ),
  Tale(
    :landing,
    "a sweetheart",
    "a parrot",
    """
      A sailor promised to come back with THING, and HERO waited on this spot for sixty years. He did
      come back, but he'd forgotten to get it.
      """,
  ),
  Tale(
    :landing,
    "a fisherman",
    "a bent pin",
    """
      Out in a boat one day, HERO went fishing with THING for bait, and hauled up the whole island.
      This is where the hook went in.
      """,
  ),

  Tale(
    :marsh,
    "a mayor",
    "the only plug",
    """
      There's a city under there, with golden roofs. It was perfectly dry until HERO moved THING to
      see what was underneath.
      """,
  ),
  Tale(
    :marsh,
    "a pedlar",
    "a wooden leg",
    """
      Those lights at night are HERO, still out looking for THING. If you're asked to help, say that
      you have a boat to catch.
      """,
  ),
  Tale(
    :marsh,
    "a bridegroom",
    "the wedding cake",
    """
      This was solid rock until HERO won THING at the fair, and danced for joy for eleven days. It
      has never set again.
      """,
  ),

  Tale(
    :point,
    "a sea captain",
    "a spyglass",
    """
      When THING floated out to sea, HERO walked out after it, and the land went along too, as far as
      it dared.
      """,
  ),
  Tale(
    :point,
    "a stonemason",
    "a set of false teeth",
    """
      It's the start of a bridge to the mainland. The Devil was building it for HERO, but downed tools
      on hearing that he'd be paid with THING.
      """,
  ),
  Tale(
    :point,
    "a lighthouse keeper",
    "a burning hat",
    """
      Before there were lighthouses, HERO stood here every night waving THING. No ship was ever
      wrecked, since none would come near.
      """,
  ),
]

// What the locals say about a word that's really there to tell two places apart.
pub table excuse(comparison: Comparison) -> Str {
  :upper  => "a better class of people live here"
  :lower  => "the rents are"
  :great  => "of the great deal that's been said about it"
  :little => "it shrank in a wet summer"
  :north  => "the north wind was born here"
  :south  => "the swallows set off from here"
  :east   => "the sun is kept here overnight"
  :west   => "it's moving that way, about an inch a year"
}

// What the locals say about a piece of a name that means nothing to them, which goes in for WORD.
pub const shrugs: List<Text> = [
  "WORD is the noise that it all made.",
  "WORD is what the neighbours said, and I won't translate it.",
  "WORD was the only witness.",
  "WORD was put in by a poet, for the rhythm.",
]

// The same, for when there's nothing else in the name to explain.
pub const cries: List<Text> = [
  "'WORD!' is what we say when words fail us, and it was first said here.",
  "'WORD!' is a very old oath, and I'll tell you what provoked it.",
  "'WORD!' is what the gulls cry here, and they have their reasons.",
  "'WORD!' was the first word of a baby who saw the whole thing.",
  "'WORD!' was all that the bishop said when he was told of this.",
]

pub const assurances: List<Text> = [
  "My grandmother knew someone who was there.",
  "It's on all the tea towels.",
  "A professor came to disprove it, and caught a cold.",
  "The children act it out every spring.",
  "You can see the marks, in the right light.",
  "There used to be a plaque.",
  "There's a song about it, with ninety verses.",
  "Mind your feet, please.",
  "They tell it differently in the next village, but they would.",
  "My cousin sells a very good postcard of it.",
  "Nobody has ever proved otherwise.",
  "We still get the day off.",
  "Dogs won't go near the spot.",
  "It's all in the records, which were lost in a fire.",
  "No questions until the end, thank you.",
]
