import ./accents
import ./samples { settlers }

fn borrowed(typed: Str, accent: Int) -> Text {
  borrow(names.parse(typed), settlers(accent, is_head_first: each(false, true))).written()
}

expect borrowed("Goat Hill", 1) == "Godhil"
expect borrowed("Goat Hill", 0) == "Kotahila"
expect borrowed("Kettle Landing", 0) == "Ketelana"
expect borrowed("Upper Goat Hill", 1) == "Ubergodhil"
expect borrowed("Upper Kettle Landing", 1) == "Ketelandin"
expect borrowed("Big Bad Fat Old Red Hen Hill", 1) == "Bigbadhenhil"
expect borrowed("Upper Lower Little", 1) == "Ulolitel"
expect borrowed("Shh", 1) == "Sehe"

// A screened run goes by the letters, even those that are half of a sound, or two sounds.
expect borrowed("Fukha", 2) == "Fakha"
expect borrowed("Kun Thorn", 1) == "Kanthor"
expect borrowed("Bus Hither", 1) == "Bushather"

// It's judged once the name has worn down, and a doubled consonant is said only once.
expect borrowed("Bad Knee Old Red Goat Hill", 1) == "Badnagodhil"
expect borrowed("Kick Kettle", 1) == "Kaketel"

fn borrowed_with(typed: Str, given: Str) -> Text {
  accent = accents.parse("{given} a e i o u") else panic("those are enough")
  people = People { ..settlers(0, is_head_first: each(false, true)), accent }
  borrow(names.parse(typed), people).written()
}

expect borrowed_with("Goat Hill", "g h l t n -l -t") == "Gohil"
expect borrowed_with("Goat Hill", "g h l t n -l -t {each("th", "-th")}") == "Gothil"

// A sound stays if the one that it would have met has worn away.
expect borrowed_with("Tanka", "b g h t n -n") == "Taga"
expect borrowed_with("Bananatanka", "b g h t n -n") == "Bananatan"

// Leaving a sound out can make a screened run, or break one.
expect borrowed_with("Fan Gate", "f g h t n -t -n") == "Figat"
expect borrowed_with("Bus Hit", "b s h t n -s -t") == "Buhit"

test "a name is translated only when all of it is understood" {
  var people = settlers(1, is_head_first: true)
  name = names.parse("Goat Hill")
  people.learned.add(("English", "goat"))
  people.learned.add(("Other", "hill"))
  expect not is_fully_understood(name, people)

  people.learned.add(("English", "hill"))
  expect is_fully_understood(name, people)
  expect translate(name, people).written().lower_ascii()
    == "{people.language.word("hill").spelling} {people.language.word("goat").spelling}"

  // The words are still in there, but only as a sound.
  expect not is_fully_understood(borrow(name, people), people)
}
