// Tests of what holds across commands. Those of a single command are beside its part, in session/.
import random
import ./games { on_one_line }

// Types each line, without looking at the replies.
fn Session.type_lines(edit self, lines: [Str]) {
  for line in lines { _ = @answer(line) }
}

fn session_after(seed: Int, lines: [Str]) -> Session {
  var game = Session.new(seed)
  game.type_lines(lines)
  game
}

test "help lists the commands that describe a wave, and the glossary" {
  var game = Session.new(7)
  usage = each(
    "people NAME",
    "word MEANING WORD",
    "sounds SOUNDS",
    "order FORM",
    "translate PLACE",
    "glossary [PEOPLE]",
  )
  expect game.answer("help").contains("\n  {usage} ")
}

// Puts apostrophes before and among a word's letters.
fn with_apostrophes(word: Str, edit rng: random.Rng) -> Text {
  var typed = ""
  for letter in word.chars { typed.add("{"'".repeat(rng.below(3))}{letter}") }
  typed
}

test "apostrophes never move a capital, in anything that's printed" (seed: Int) {
  var plain = Session.new(seed), marked = Session.new(seed), rng = random.new(seed)
  exchanges = [
    ("name goat hill", ""),
    ("people", "ewa"),
    ("word goat", "gafr"),
    ("word hill", "amon"),
    ("word the", "yr"),
    ("name the hill of the goat", ""),
    ("translate 1", ""),
    ("translate 2", ""),
    ("survey", ""),
    ("settle", ""),
    ("guide", ""),
    ("gazetteer", ""),
    ("glossary", ""),
  ]
  for (command, word) in exchanges {
    reply = marked.answer("{command} {with_apostrophes(word, edit rng)}")
    expect on_one_line(reply).replace("'", "")
      == on_one_line(plain.answer("{command} {word}")).replace("'", "")
  }

  // In a place's own name they make it somebody's, so that game goes differently.
  var game = Session.new(seed)
  _ = game.answer("name {with_apostrophes("old", edit rng)} '{with_apostrophes("arry", edit rng)}")
  expect game.history.places[0].title().replace("'", "") == "Old Arry"
}

test "whatever is typed, the game goes on" (name: Text, operand: Text) {
  var game = Session.new(7)
  for line in [name, "name {name}", "survey", "settle", "guide {operand}", "guide", "gazetteer"] {
    reply = game.answer(line)
    expect not reply.is_empty() and not reply.replace("\n", "").has_controls()
  }
}

test "however a wave is described, the game goes on" (typed: Text) {
  var game = Session.new(7)
  commands = [
    "people",
    "word",
    "word hill",
    "sounds",
    "sounds p t k m n a i",
    "order",
    "translate",
    "glossary",
  ]
  lines = commands.map(command => "{command} {typed}")
    + ["survey", "settle", "settle", "glossary {typed}"]
  for line in lines {
    reply = game.answer(line)
    expect not reply.is_empty() and not reply.replace("\n", "").has_controls()
  }
}
