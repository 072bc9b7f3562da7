import ./samples { settlers }
import ./adoption

// A language in which only the given words sound like anything in these tests.
fn speaking(words: [(Str, Str)], is_head_first: Bool = false) -> Language {
  var language = settlers(0, is_head_first).language
  for meaning in language.words.keys() {
    language.words[meaning] = :coined(sounds.read_plainly("yuyuyuyu"))
  }

  for (meaning, spelling) in words {
    language.words[meaning] = :coined(sounds.read_plainly(spelling))
  }

  language
}

fn heard(typed: Str, language: Language) -> Text {
  name = mishear(names.parse(typed), language) else return "nothing"
  "{name.written()} '{name.gloss()}'"
}

expect heard("Goat Hill", speaking([("bishop", "kodil")])) == "Kodil 'bishop'"
expect heard("Goat Hill", speaking([("wet", "go"), ("owl", "dil")])) == "Go Dil 'wet owl'"

expect heard("Goat Hill", speaking([("owl", "go"), ("wet", "dil")], is_head_first: true))
  == "Go Dil 'wet owl'"

expect heard("Goat Hill", speaking([("bishop", "mamasu")])) == "nothing"

// A mistake has to be wrong, and has to name something.
expect heard("Goat", speaking([("goat", "got")])) == "nothing"
expect heard("Goat", speaking([("wet", "got")])) == "nothing"

test "the end of a borrowed name can survive a mistake about the rest" {
  name = adoption.borrow(names.parse("Goat Landing"), settlers(1))
  mistaken = mishear(name, speaking([("owl", "kod")])) else panic("god sounds like kod")
  expect mistaken.written() == "Kod Landin" and mistaken.gloss() == "owl"
}

test "the player's word is heard by its sound, and keeps its spelling" {
  var language = speaking([])
  language.words["bishop"] = :given("qo'dil")
  expect heard("Goat Hill", language) == "Qo'dil 'bishop'"
}
