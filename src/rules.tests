// Plays whole games, and checks the rules in NOTES.md after every move. Each rule's checks are in
// a file of rules/, with the tests that press hardest on it. They are written from the rule's
// words, and don't use the code that enforces it.
//
// Two rules are checked elsewhere. What the guide and the gazetteer say is in guide.tests and
// gazetteer.tests, and that looking changes nothing is in session/looking.tests.
import ./games { Namings, Typed, Waves }
import ./peoples { Calling }
import ./places { Place }
import ./rules/descent { check_change, check_lineage }
import ./rules/describing { check_description }
import ./rules/given_sounds { check_given_sounds }
import ./rules/picking { check_picks }
import ./rules/screening { check_screened }
import ./rules/telling_apart { check_distinction, check_no_namesakes }
import ./rules/understanding { check_understood }
import ./world { World }

fn check_game(seed: Int, namings: Namings, waves: [Calling]) {
  games.play(seed, namings, waves, move => {
    check_record(move.after, move.before.places)
    check_description(move)
    check_given_sounds(move)
    check_picks(move)
  })
}

// Checks every step on record. `earlier` has the places as they were before the latest move.
pub fn check_record(history: World, earlier: [Place]) {
  check_no_namesakes(history)
  for at, place in history.places {
    check_lineage(place, earlier[at])
    record = place.lineage else continue
    var found = record.origin.name
    for step in record.steps {
      people = history.settlers.first_where(people => people.language.name == step.by)
      check_change(found, step, people, place)
      check_understood(found, step, people)
      check_distinction(found, step, place, history)
      if people is some(settlers) { check_screened(step, settlers, history) }
      found = step.name
    }
  }
}

test "the rules hold after every naming and every wave" (
  seed: Int,
  namings: Namings,
  waves: Waves,
) {
  check_game(seed, namings, waves)
}

test "the rules hold when every place is given the same name" {
  check_game(each(0..3), games.all_called(each(Typed.all)), Calling.all)
}

test "the rules hold after many waves" { check_game(1, [], Calling.all.repeat(8)) }
