fn said(word: Str) -> Text { spell(read_english(word)) }

expect ["Goat", "creek", "hill", "kettle", "cheese", "bridge"].map(said)
  == ["got", "krik", "hil", "ketel", "chis", "brij"]

expect ["the", "yellow", "Mabel's", "quay", "knight"].map(said)
  == ["the", "yelo", "mabels", "kwe", "nait"]

expect read_plainly("shang") == [:sh, :a, :ng]
expect difference(:p, :b) < difference(:p, :k) < difference(:p, :l) < difference(:p, :a)

test "two sounds read back as themselves, unless they're known to be misread" {
  pair: List<Sound> = [each(Sound.all), each(Sound.all)]
  match misread(pair[0], pair[1]) {
    some(one) => expect read_plainly(spell(pair)) == [one]
    none => expect read_plainly(spell(pair)) == pair
  }
}

test "the difference between sounds is the same both ways" (a: Sound, b: Sound) {
  expect difference(a, b) == difference(b, a)
  expect (difference(a, b) == 0) == (a == b)
}

expect distance(read_plainly("gothil"), read_plainly("gothil")) == 0
expect distance(read_plainly("pata"), read_plainly("bat")) == difference(:p, :b) + gap
expect distance([], read_plainly("bat")) == 3 * gap

type Word = List<Sound> where it.size <= 5

// Tries every way of turning one word into the other.
fn slow_distance(a: [Sound], b: [Sound]) -> Int {
  if a.is_empty() or b.is_empty() { return 3 * (a.size + b.size) }
  swapped = difference(a[0], b[0]) + slow_distance(a[1..], b[1..])
  min(swapped, 3 + min(slow_distance(a[1..], b), slow_distance(a, b[1..])))
}

test "the distance is that of the cheapest changes" (a: Word, b: Word) {
  expect distance(a, b) == slow_distance(a, b)
}

expect ["quix", "cecch", "ka'el", "knee", "bryn", "t'h"].map(read_as_spelled) == [
  [:k, :u, :i, :k, :s],
  [:k, :e, :k, :ch],
  [:k, :a, :e, :l],
  [:k, :n, :e, :e],
  [:b, :r, :y, :n],
  [:th],
]
