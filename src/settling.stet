// Decides what a people do with each name. The lineage's own methods hold them to the rules.
import random
import ./adoption
import ./lineage { Lineage }
import ./peoples { People }

// Even those who understand a name sometimes just like the sound of it.
const translating_chance = 0.9

pub fn take_over(edit record: Lineage, people: People, edit rng: random.Rng) {
  if adoption.can_translate(record.name(), people) and rng.chance(translating_chance) {
    record.translate(people)
    return
  }

  record.borrow(people)
  if rng.chance(people.calling.fancy) { _ = record.mistake(people) }
}
