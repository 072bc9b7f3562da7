// The words that tell a place from its namesakes, and what makes each one true.
import ./island { Ground, Kind, Site }

pub table Comparison | reason: Str {
  upper              | "it stands higher"
  lower              | "it lies lower"
  great              | "it is larger"
  little             | "it is smaller"
  north              | "it lies farther north"
  south              | "it lies farther south"
  east               | "it lies farther east"
  west               | "it lies farther west"
}

pub type Distinction = compared(Comparison) | ground(Ground)

pub fn Distinction.word(self) -> Str {
  match self {
    :compared(comparison) => comparison.name
    :ground(ground) => ground.name
  }
}

pub fn Distinction.reason(self) -> Text {
  match self {
    :compared(comparison) => comparison.reason
    :ground(ground) => "its ground is {ground.name}"
  }
}

// A comparison has to hold against every rival, and a tie doesn't count.
pub fn Distinction.is_true(self, site: Site, rivals: [Site]) -> Bool {
  match self {
    :compared(comparison) => rivals.all(rival => comparison.holds(site, rival))
    :ground(ground) => site.ground == ground
  }
}

fn Comparison.holds(self, site: Site, rival: Site) -> Bool {
  match self {
    :upper => site.feet_high > rival.feet_high
    :lower => site.feet_high < rival.feet_high
    :great => site.paces_across > rival.paces_across
    :little => site.paces_across < rival.paces_across
    :north => site.row < rival.row
    :south => site.row > rival.row
    :east => site.column > rival.column
    :west => site.column < rival.column
  }
}

// What a reader takes a word to say about a site. It goes by the text, and not by the code's test.
pub spec fn word_fits(word: Str, site: Site, rival: Site) -> Bool {
  match word {
    "upper" => site.feet_high > rival.feet_high
    "lower" => rival.feet_high > site.feet_high
    "great" => site.paces_across > rival.paces_across
    "little" => rival.paces_across > site.paces_across
    "north" => rival.row > site.row
    "south" => site.row > rival.row
    "east" => site.column > rival.column
    "west" => rival.column > site.column
    else => word == site.ground.name
  }
}

// The reason is the one that a reader would expect for the word.
spec fn explains(reason: Str, word: Str) -> Bool {
  match reason {
    "it stands higher" => word == "upper"
    "it lies lower" => word == "lower"
    "it is larger" => word == "great"
    "it is smaller" => word == "little"
    else => if word is "north" | "south" | "east" | "west" {
      reason == "it lies farther " + word
    } else {
      reason == "its ground is " + word and any ground: Ground { word == ground.name }
    }
  }
}

// Each word has the test that a reader would expect, and is given the reason that goes with it.
pub proof fn says_what_it_tests(distinction: Distinction, site: Site, rival: Site) {
  claim distinction.is_true(site, [rival]) == word_fits(distinction.word(), site, rival)
  claim explains(distinction.reason(), distinction.word())
}

// A visitor who's sent to the Upper one can't go wrong: the word never fits a rival as well.
pub proof fn never_fits_both(comparison: Comparison, a: Site, b: Site) {
  claim not (comparison.holds(a, b) and comparison.holds(b, a))
}

// What people notice first about places of this kind. Opposites are side by side, so that a pair of
// namesakes usually gets a pair of words.
pub fn noticed_about(kind: Kind) -> List<Comparison> {
  match kind {
    :hill => [:upper, :lower, :great, :little, :east, :west, :north, :south]
    :creek | :marsh => [:great, :little, :north, :south, :east, :west, :upper, :lower]
    :landing | :point => [:north, :south, :east, :west, :great, :little, :upper, :lower]
  }
}

// Returns the first of the `usable` comparisons that's true, or else the site's own ground.
pub fn choose(site: Site, rivals: [Site], usable: [Comparison]) -> Distinction {
  claim result.is_true(site, rivals)
  claim every rival in rivals { word_fits(result.word(), site, rival) }

  for comparison in usable {
    distinction: Distinction = :compared(comparison)
    if distinction.is_true(site, rivals) { return distinction }
  }

  :ground(site.ground)
}
