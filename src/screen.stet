// Invented words now and then spell an English slur or obscenity. A few of those are screened out.

const runs: List<Text> = ["fag", "fuk", "kike", "kunt", "nig", "rape", "shit"]

// The spelling is one word, in lower case.
pub fn is_offensive(spelling: Str) -> Bool { runs.any(run => spelling.contains(run)) }
