// A wave that was given its sounds coins and borrows nothing that spells another.
import random
import ../accents { Accent }
import ../adoption
import ../descriptions { Description }
import ../games { Move }
import ../names
import ../peoples { People }
import ../rules { check_record }
import ../samples
import ../sounds { Sound }
import ./borrowing { check_borrowing }

// Someone who reads what the wave has coined and borrowed finds only the sounds that it was given.
pub fn check_given_sounds(move: Move) {
  people = move.people else return
  accent = move.described.accent else return
  own = accent.consonants + accent.endings + accent.vowels
  language = people.language
  var coined = language.words.keys()
    .filter(meaning => not move.described.words.spellings.has(meaning))
    .map(meaning => language.word(meaning).spelling)
  if move.described.name is none { coined.push(language.name) }
  for word in coined { expect strays(word, own) == [] }

  for at in 0..15 {
    for event in move.events(at) {
      if event.step.change is not :borrowed { continue }
      expect strays(event.step.name.written(), own + [:a, :i]) == []
    }
  }
}

// The sounds that a word seems to have, other than those allowed.
fn strays(word: Str, allowed: [Sound]) -> List<Sound> {
  sounds.read_as_spelled(word.lower_ascii()).filter(sound => not allowed.has(sound))
}

test "a people spell only the sounds that they were given, however often two of those meet" (
  seed: Int,
  is_first: Bool,
) {
  var history = games.surveyed(seed), rng = random.new(seed)
  if not is_first { history.settle(none) }
  before = history
  described = Description { accent: games.crowded_accent(edit rng) }
  history.settle(:raiders, described)
  check_given_sounds(Move { before, after: history, people: history.settlers.last(), described })
  check_record(history, before.places)
}

// Leaves out the first of two sounds that spell kh, ng, sh or th, if the player didn't give that.
pub fn without_stray_pairs(word: [Sound], accent: Accent) -> List<Sound> {
  given = (accent.consonants + accent.endings).map(sound => sound.name)
  var kept = List<Sound>()
  for at, sound in word {
    pair = "{sound.name}{word.get(at + 1)?.name else ""}"
    is_stray = at + 1 < word.size and pair is "kh" | "ng" | "sh" | "th" and not given.has(pair)
    if not (accent.is_given and is_stray) { kept.push(sound) }
  }

  kept
}

test "a people leave out just the first sound of each stray pair, once a word is finished" (
  seed: Int,
  is_head_first: Bool,
) {
  var rng = random.new(seed)
  accent = games.crowded_accent(edit rng)
  invented = Accent { ..accent, is_given: false }
  var dice = copy rng
  expect accent.coin(4, edit rng) == without_stray_pairs(invented.coin(4, edit dice), accent)

  people = samples.settlers(0, is_head_first)
  for _ in 0..20 {
    words = List.filled_by(
      rng.between(1, 3),
      _ => sounds.spell(invented.coin(rng.between(1, 3), edit rng)),
    )
    found = names.parse(words.join(" "))
    made = adoption.borrow(found, People { ..people, accent })
    check_borrowing(found, made, People { ..people, accent })

    // The screen may change other vowels in the two, and `check_borrowing` has judged those.
    in_full = adoption.borrow(found, People { ..people, accent: invented })
    expect consonants(made.spoken().flat_map(part => part.sounds))
      == consonants(without_stray_pairs(in_full.spoken().flat_map(part => part.sounds), accent))
  }
}

fn consonants(word: [Sound]) -> List<Sound> { word.filter(sound => not sound.is_vowel()) }
