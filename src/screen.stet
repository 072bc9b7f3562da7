// Invented words now and then spell an English slur or obscenity. A few of those are screened out.

const runs: List<Text> = ["fag", "fuk", "kike", "kunt", "nig", "rape", "shit"]

// The spelling is one word, in lower case.
pub fn is_offensive(spelling: Str) -> Bool { runs.any(run => spelling.contains(run)) }

// Finds one of the runs, and returns where in the spelling its first vowel is.
pub fn find_vowel(spelling: Str) -> Int? {
  claim (result is not none) == is_offensive(spelling)

  for run in runs {
    start = spelling.find_bytes(run) else continue
    return start + (run.find_in(ascii_set("aeiou")) else panic("a run has a vowel"))
  }

  none
}
