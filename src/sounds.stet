// The sounds of speech, and how alike they seem.

pub type Manner = vowel | stop | hiss | nasal | liquid | glide

// A sound is spelled by its name. `position` runs from the front of the mouth to the back.
pub table Sound | manner: Manner | position: Int | is_voiced: Bool = true {
  i             | :vowel         | 0
  e             | :vowel         | 1
  a             | :vowel         | 2
  o             | :vowel         | 3
  u             | :vowel         | 4
  p             | :stop          | 0             | false
  b             | :stop          | 0
  t             | :stop          | 2             | false
  d             | :stop          | 2
  ch            | :stop          | 3             | false
  j             | :stop          | 3
  k             | :stop          | 5             | false
  g             | :stop          | 5
  f             | :hiss          | 0             | false
  v             | :hiss          | 0
  th            | :hiss          | 1             | false
  s             | :hiss          | 2             | false
  z             | :hiss          | 2
  sh            | :hiss          | 3             | false
  kh            | :hiss          | 5             | false
  h             | :hiss          | 6             | false
  m             | :nasal         | 0
  n             | :nasal         | 2
  ng            | :nasal         | 3
  l             | :liquid        | 2
  r             | :liquid        | 3
  w             | :glide         | 0
  y             | :glide         | 3
}

pub fn Sound.is_vowel(self) -> Bool { @manner == :vowel }

pub fn spell(sounds: [Sound]) -> Text { sounds.map(sound => sound.name).join("") }

// The one sound that these two seem to be when they're written side by side.
pub table misread(first: Sound, second: Sound) -> Sound? {
  :k | :h => :kh
  :n | :g => :ng
  :s | :h => :sh
  :t | :h => :th
  _  | _  => none
}

pub fn syllable_count(sounds: [Sound]) -> Int { sounds.count(sound => sound.is_vowel()) }

// This is 0 for the same sound, about 2 for a near miss such as p and b, and at most 8.
pub fn difference(a: Sound, b: Sound) -> Int {
  if a == b { return 0 }
  if a.is_vowel() != b.is_vowel() { return 8 }
  apart = (a.position - b.position).abs()
  if a.is_vowel() { return 1 + min(apart, 2) }
  manner = if a.manner == b.manner { 0 } else { 3 }
  voice = if a.is_voiced == b.is_voiced { 0 } else { 1 }
  1 + min(apart, 3) + manner + voice
}

// What it costs to add or drop a sound, on the scale of `difference`.
const gap = 3

// An edit distance, in which similar sounds are cheap to swap.
pub fn distance(a: [Sound], b: [Sound]) -> Int {
  var row = List.filled_by(b.size + 1, at => at * gap)
  for from in a {
    var diagonal = row[0]
    row[0] += gap
    for at, to in b {
      swapped = diagonal + difference(from, to)
      diagonal = row[at + 1]
      row[at + 1] = min(swapped, min(row[at], row[at + 1]) + gap)
    }
  }

  row[b.size]
}

// Reads a spelling in which each sound is written by its name, skipping anything else.
pub fn read_plainly(spelling: Str) -> List<Sound> {
  var sounds = List<Sound>(), rest = spelling
  while not rest.is_empty() {
    sound = Sound.from_name(rest.first_chars(2)) else Sound.from_name(rest.first_chars(1))
    if sound is some(known) { sounds.push(known) }
    rest = rest.trim_prefix(sound?.name else rest.first_chars(1))
  }

  sounds
}

// Reads a word that the player gave a wave, which is in lower case. It has no silent letters.
pub fn read_as_spelled(word: Str) -> List<Sound> {
  letters = word.replace("'", "").replace("q", "k").replace("x", "ks")

  // The capital keeps the c of ch from becoming k.
  read_plainly(letters.replace("ch", "Ch").replace("c", "k").lower_ascii())
}

// These are applied in order, to a word that has a space at each end. A capital stands for a letter
// that later rules must leave alone.
const respellings: List<(Text, Text)> = [
  (" kn", " n"),
  (" wr", " r"),
  (" gh", " g"),
  ("mb ", "m "),
  ("igh", "ai"),
  ("ough", "o"),
  ("gh", ""),
  ("wh", "w"),
  ("ph", "f"),
  ("qu", "kw"),
  ("q", "k"),
  ("x", "ks"),
  ("tch", "ch"),
  ("dge", "j"),
  ("ch", "Ch"),
  ("ce", "se"),
  ("ci", "si"),
  ("c", "k"),
  ("tle ", "tel "),
  ("dle ", "del "),
  ("ple ", "pel "),
  ("ble ", "bel "),
  ("ee", "i"),
  ("ea", "i"),
  ("ie", "i"),
  ("oo", "u"),
  ("oa", "o"),
  ("oe", "o"),
  ("ue", "u"),
  ("ow ", "o "),
  ("ay", "E"),
  ("ey ", "i "),
  (" y", " Y"),
  ("y", "i"),
]

// A rough guess at how an English word is said, which is all that a foreigner would catch.
pub fn read_english(word: Str) -> List<Sound> {
  var spelling = " {word.lower_ascii().replace("'", "")} "
  for (written, said) in respellings { spelling = spelling.replace(written, said) }

  var sounds = read_plainly(spelling.lower_ascii())
  has_silent_e = spelling.ends_with("e ") and syllable_count(sounds) > 1
  if has_silent_e { sounds.pop() }
  sounds.dedup()
  sounds
}
