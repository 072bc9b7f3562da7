// Nothing that settlers coin or borrow has a screened run of letters in it.
import ../accents
import ../adoption
import ../lineage { Step }
import ../names { Name, Part, Style }
import ../peoples { People }
import ../samples
import ../sounds { Sound }
import ../world { World }
import ./borrowing { check_borrowing }

// A run of letters that settlers never spell, and what a borrowing has in its place.
table Run | instead: Str {
  fag     | "fig"
  fuk     | "fak"
  kike    | "kake"
  kunt    | "kant"
  nig     | "nag"
  rape    | "ripe"
  shit    | "shat"
}

fn has_run(text: Str) -> Bool { Run.all.any(run => text.lower_ascii().contains(run.name)) }

pub fn without_runs(take spelling: Text) -> Text {
  for run in Run.all { spelling = spelling.replace(run.name, run.instead) }
  spelling
}

// `people` took the step. Neither what they made nor their own name has a run in it.
pub fn check_screened(step: Step, people: People, history: World) {
  expect not has_run(without_given_words(step.name, history).written())
    and not has_run(people.language.name)
}

// Blanks the words that the player gave a wave, but not a borrowing of one.
fn without_given_words(take name: Name, history: World) -> Name {
  for edit part in name.parts {
    people =
      history.settlers.first_where(people => people.language.name == part.language) else continue
    is_given = people.language.words.get(part.meaning) is some(:given(_))
    if is_given and not part.is_fossil { part.spelling = "?" }
  }

  name
}

// Borrows a name of two parts, split after each of these letters in turn, and returns the results.
fn check_every_split(letters: Str, people: People) -> List<Text> {
  var results = List<Text>()
  for split in 1..=letters.size {
    halves = [letters[..split], letters[split..]].filter(half => not half.is_empty())
    spoken = halves.map(half => Part { ..names.english(half), sounds: sounds.read_plainly(half) })
    for is_head_first in [false, true] {
      found = names.from_spoken(spoken, Style { is_head_first })
      made = adoption.borrow(found, people)
      check_borrowing(found, made, people)
      results.push(made.letters())
    }
  }

  results
}

test "a borrowing changes each screened run in it, even two that touch or overlap" {
  is_head_first = each(false, true)
  var results = List<Text>()
  for accent in 0..accents.all.size {
    people = samples.settlers(accent, is_head_first)
    for first in Run.all {
      for second in Run.all {
        results += check_every_split(first.name + second.name, people)
        results += check_every_split(first.name + second.name[1..], people)
      }
    }
  }

  // Some accent can say each run, so none was passed over.
  for run in Run.all { expect results.any(result => result.contains(run.instead)) }
}

type Few = List<Sound> where it.size <= 3

test "a borrowing changes a screened run whatever is around it, and nothing else" (
  before: Few,
  run: Run,
  after: Few,
  is_head_first: Bool,
) {
  letters = sounds.spell(before) + run.name + sounds.spell(after)
  for accent in 0..accents.all.size {
    _ = check_every_split(letters, samples.settlers(accent, is_head_first))
  }
}
