import ./games

fn said(accent: Int, word: Str) -> Text {
  sounds.spell(all[accent].adapt(sounds.read_english(word)))
}

expect ["goat", "creek", "landing"].map(word => said(0, word)) == ["kota", "kalika", "lanatina"]
expect ["goat", "creek", "landing"].map(word => said(1, word)) == ["god", "kerik", "landin"]
expect sounds.spell(all[1].clip(sounds.read_plainly("landin"), 1)) == "lan"
expect sounds.spell(all[0].clip(sounds.read_plainly("lanatina"), 2)) == "lana"

fn can_say(accent: Accent, word: [Sound]) -> Bool {
  for at, sound in word {
    is_fine = if sound.is_vowel() {
      accent.vowels.has(sound)
    } else if word.get(at + 1) is some(next) and next.is_vowel() {
      accent.consonants.has(sound)
    } else {
      at > 0 and word[at - 1].is_vowel() and accent.endings.has(sound)
    }

    if not is_fine { return false }
  }

  sounds.syllable_count(word) > 0
}

test "a people can say whatever they borrow, clip or coin" (foreign: List<Sound>, seed: Int) {
  var rng = random.new(seed)
  for accent in all + [games.any_accent(edit rng), games.crowded_accent(edit rng)] {
    borrowed = accent.adapt(foreign)
    expect can_say(accent, borrowed)
    expect can_say(accent, accent.without_strays(borrowed))
    expect can_say(accent, accent.clip(borrowed, rng.between(1, 3)))

    own = accent.coin(rng.between(1, 3), edit rng)
    expect can_say(accent, own) and accent.adapt(own) == own
  }
}

test "a list of sounds reads back as the accent that it was written from" (seed: Int) {
  var rng = random.new(seed)
  for accent in all + [games.any_accent(edit rng)] {
    expect parse(accent.written()) == Accent { ..accent, is_given: true }
  }
}

// Each kind of sound keeps its own order, however the kinds are mixed.
expect parse("u -TH  ng\ti -n kh u sh -th ch th ng")
  == Accent { ..Accent("ng kh sh ch th", "th n", "u i"), is_given: true }

expect parse("p t k m n a i {each("c", "q", "x", "ph", "ai", "-", "--n", "n-", "-e", "n,", "é")}")
  is none

test "any letter but c, q and x is a sound" {
  for letter in "abdefghijklmnoprstuvwyz".chars {
    accent = parse("ch kh ng sh th a i {letter}") else panic("{letter} was refused")
    expect accent.written().words().has("{letter}")
  }
}
