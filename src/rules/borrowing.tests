// A slow model of what a borrowing sounds like. It takes the rules on stray pairs and on screening
// from the files that test those.
import ../accents { Accent }
import ../names { Name, Part }
import ../peoples { People }
import ../sounds { Sound }
import ./given_sounds { without_stray_pairs }
import ./screening { without_runs }

// Each part is the start of one of the old parts as these people say it, and they keep their order.
// A vowel differs only where it's the first of a screened run, and there it always does.
pub fn check_borrowing(found: Name, made: Name, people: People) {
  sources = found.spoken()
  var next = 0, unscreened = ""
  for part in made.spoken() {
    skipped = sources[next..].find_where(source => {
      source.meaning == part.meaning
        and source.language == part.language
        and unscreened_start(source, part, people.accent) is not none
    }) else panic("{part.spelling} isn't in {found.written()}")

    start =
      unscreened_start(sources[next + skipped], part, people.accent) else panic("it was just found")
    unscreened.add(sounds.spell(start))
    next += skipped + 1
    expect part.spelling == sounds.spell(part.sounds) and sounds.syllable_count(part.sounds) > 0
  }

  expect made.written().lower_ascii() == without_runs(unscreened)

  // It only wears down if it's longer than four syllables.
  in_full = sources.sum(source => sounds.syllable_count(people.accent.adapt(source.sounds)))
  syllables = made.parts.sum(part => sounds.syllable_count(part.sounds))
  expect if in_full <= 4 { syllables == in_full } else { syllables <= 4 }
}

// The start of `source` that wore down to `part`, as it was before the screen.
fn unscreened_start(source: Part, part: Part, accent: Accent) -> List<Sound>? {
  adapted = accent.adapt(source.sounds)
  for size in part.sounds.size..=adapted.size {
    start = without_stray_pairs(adapted[..size], accent)
    if is_like_but_for_screen(start, part.sounds) { return start }
  }

  none
}

// `word` has the sounds that were `said`, but for vowels that the screen could have changed.
fn is_like_but_for_screen(word: [Sound], said: [Sound]) -> Bool {
  said.size == word.size and every at, sound in said {
    sound == word[at] or (word[at].is_vowel() and sound == if word[at] == :a { :i } else { :a })
  }
}
