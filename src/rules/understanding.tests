// Settlers translate only what they understand, and cut a name down only to a word that they do.
import ../lineage { Step }
import ../names { Name, Part }
import ../peoples { People }

// `people` took the step from the name `found`, and is none for the dredgers.
pub fn check_understood(found: Name, step: Step, people: People?) {
  match step.change {
    :translated => check_learned(found.parts, people else panic("only settlers translate"))
    :shortened(_) =>
      check_learned(step.name.parts, people else panic("only settlers cut a name short"))
    :borrowed | :mistaken | :extended(_) | :distinguished(..) => {}
  }
}

fn check_learned(parts: [Part], people: People) {
  for part in parts {
    expect not part.is_fossil and people.learned.has((part.language, part.meaning))
  }
}
