// What happens at each site on the first walk, and the names that it suggests.
import random
import ./island { Island, Kind, Region }

// Each idea is the first part of a name, such as "Hungry Goat" for Hungry Goat Hill.
pub data Happening { story: Text, ideas: List<Text> }

// A sequel happens at another site in the district, and tempts the player to use a name twice.
data Scene { kind: Kind, ideas: List<Text>, story: Text, sequel: Text? }

// Returns one happening for each site, in the same order.
pub fn deal(land: Island, edit rng: random.Rng) -> List<Happening> {
  var deck = scenes, happenings = List<Happening>()
  rng.shuffle(edit deck)
  for region in Region.all {
    var dealt = List<Scene>()
    for site in land.sites_in(region) {
      if dealt.first_where(scene => scene.kind == site.kind) is some(earlier)
          and earlier.sequel is some(story) {
        happenings.push(Happening { story, ideas: earlier.ideas })
        continue
      }

      at = deck.find_where(scene => scene.kind == site.kind)
        else panic("there's a scene for every site of each kind")
      scene = deck.remove(at)
      happenings.push(Happening { story: scene.story, ideas: scene.ideas })
      dealt.push(scene)
    }
  }

  happenings
}

fn Scene.new(kind: Kind, ideas: Str, story: Str, sequel: Str? = none) -> Scene {
  Scene { kind, ideas: ideas.split_text(", ").map(idea => "{idea}"), story, sequel }
}

const scenes: List<Scene> = [
  Scene(
    :hill,
    "Goat, Flag, Hungry Goat",
    "A goat has swum ashore from the supply barge. It eats the survey flag.",
    "The goat has got here first, and is waiting for you to plant another flag.",
  ),
  Scene(
    :hill,
    "Hat, Wind, Lost Hat",
    "The wind takes the captain's hat, and it is last seen heading out to sea.",
    "The captain has borrowed your hat. The wind takes that one too.",
  ),
  Scene(
    :hill,
    "Cheese, Cook, Quick Cheese",
    "The cook sets down a whole cheese. It rolls all the way to the bottom.",
    "The cook wedges the cheese with a stone this time. They go down together.",
  ),
  Scene(
    :hill,
    "Crow, Spoon, Thief",
    "A crow walks through your lunch and leaves with the only spoon.",
    "The crow is here, with the spoon. It lets you get quite close.",
  ),
  Scene(
    :hill,
    "Thunder, Ladder, Burnt Ladder",
    "You put up a ladder to see farther, and come down just before the lightning.",
  ),
  Scene(
    :hill,
    "Apple, Tree, Hope",
    "The ship's boy buries an apple core and asks everyone to mind his tree.",
  ),
  Scene(
    :hill,
    "Quarrel, Brother, Angry Brother",
    "Two brothers measure the summit, differ by an inch, and stop speaking.",
  ),
  Scene(
    :hill,
    "Moon, Dream, Sleepy Doctor",
    "The doctor lies down for a moment, and wakes to find the moon up and everyone gone.",
  ),
  Scene(
    :hill,
    "Bee, Honey, Lonely Bee",
    "One bee arrives, miles from any flower, and settles on your bread and honey.",
  ),

  Scene(
    :creek,
    "Boot, Mud, Lost Boot",
    "You step across. Your left boot stays behind in the mud.",
    "You step across with great care. There goes the right boot.",
  ),
  Scene(
    :creek,
    "Eel, Bucket, Angry Eel",
    "You dip a bucket for water and get an eel, which takes it badly.",
    "You look in the bucket before you drink. It may be the same eel.",
  ),
  Scene(
    :creek,
    "Kettle, Salt, Bitter Tea",
    "You fill the kettle and make the island's first tea. The water is salt.",
    "You try the kettle again. If anything, this tea is worse.",
  ),
  Scene(
    :creek,
    "Priest, Bridge, Wet Priest",
    "The priest blesses a plank as the first bridge, and falls off it.",
    "The priest declines to bless this plank, and falls off it anyway.",
  ),
  Scene(
    :creek,
    "Ring, Gold, Fool",
    "Somebody finds gold, and everyone digs till dusk. It is the mate's own ring.",
  ),
  Scene(
    :creek,
    "Otter, Fish, Fat Otter",
    "An otter eats a fish at you, slowly, without once looking away.",
  ),
  Scene(
    :creek,
    "Ink, Map, Blue",
    "You drop the ink while drawing the map, and the water runs blue for an hour.",
  ),
  Scene(
    :creek,
    "Kiss, Sailor, Secret",
    "You come round the bend on two sailors kissing. They say they are taking soundings.",
  ),
  Scene(
    :creek,
    "Frog, Song, Loud Frog",
    "The crew strike up a song. A frog joins in, and will not be drowned out.",
  ),

  Scene(
    :landing,
    "Seal, Oar, Sleepy Seal",
    "A seal is asleep on the only good spot. It is poked with an oar, and keeps the oar.",
    "The seal has moved here for some peace. It still has the oar.",
  ),
  Scene(
    :landing,
    "Rum, Barrel, Empty Barrel",
    "A barrel of rum is landed full at noon. By one o'clock it has evaporated.",
    "A second barrel of rum is landed under guard. The guard is later found singing.",
  ),
  Scene(
    :landing,
    "Crab, Toe, Brave Crab",
    "You claim the island aloud. A crab disputes it, by the toe.",
    "You claim the island again, more quietly. The crab has brought friends.",
  ),
  Scene(
    :landing,
    "Pig, Rope, Lucky Pig",
    "The rope breaks as the pig is swung ashore. She lands running, and is never eaten.",
    "The pig is sighted here, trailing her rope and looking well.",
  ),
  Scene(
    :landing,
    "Bell, Clock, Broken Clock",
    "The governor's clock is dropped off the boat, and goes on ringing its bell under water.",
  ),
  Scene(
    :landing,
    "Baby, Midnight, Early Baby",
    "The engineer's baby, due next month on the mainland, arrives here at midnight.",
  ),
  Scene(
    :landing,
    "Cat, Rat, Proud Cat",
    "The captain means to be first ashore, but comes third, after a rat and the cat.",
  ),
  Scene(
    :landing,
    "Onion, Tear, Sad Cook",
    "The stores are opened. Every crate holds onions, and the cook weeps.",
  ),
  Scene(
    :landing,
    "Letter, Bottle, Late Letter",
    "A bottle washes up with a letter in it. It is the bill for the dredging.",
  ),

  Scene(
    :marsh,
    "Ghost, Lamp, Shirt",
    "A pale ghost beckons in the dusk. By lamplight it is the mate's shirt, drying.",
  ),
  Scene(
    :marsh,
    "Mule, Cart, Stubborn Mule",
    "The mule refuses to go on. You pull the cart in yourself, and see that she was right.",
  ),
  Scene(
    :marsh,
    "Heron, Egg, Patient Heron",
    "You take all your bearings from a post, which then lays an egg and flies away.",
  ),
  Scene(
    :marsh,
    "Fog, Drum, Lost Doctor",
    "Fog comes down. You beat a drum all night for the doctor, who is home in bed.",
  ),
  Scene(
    :marsh,
    "Goose, Battle, Angry Goose",
    "Six of you meet one goose. The log calls it an orderly withdrawal.",
  ),

  Scene(
    :point,
    "Whale, Bone, Old Whale",
    "The dredger has brought up the jaw bone of a whale. Everyone walks through it twice.",
  ),
  Scene(
    :point,
    "Gull, Bread, Bold Gull",
    "You point out to sea with your bread, and a gull accepts it.",
  ),
  Scene(
    :point,
    "Fire, Smoke, Burnt Beard",
    "The captain lights a signal fire and leans in to see if it has caught. It has.",
  ),
  Scene(
    :point,
    "Fiddle, Dance, Merry Widow",
    "Somebody has a fiddle, and the purser's widow dances until the tide takes the floor.",
  ),
  Scene(
    :point,
    "Dog, Star, Faithful Dog",
    "The ship's dog sits facing the mainland until the first star, and has to be carried in.",
  ),
]

test "every site has a story of its own, and three ideas" (seed: Int) {
  var rng = random.new(seed)
  land = island.dredge(edit rng)
  happenings = deal(land, edit rng)
  expect Set.of(happenings.map(happening => happening.story)).size == land.sites.size
  expect happenings.all(happening => happening.ideas.size == 3)
}

test "there are enough scenes for an island with a pair of one kind in every district" {
  kind = each(Kind.all)
  needed = if kind is :marsh | :point { 3 } else { 6 }
  expect scenes.count(scene => scene.kind == kind) >= needed
}
