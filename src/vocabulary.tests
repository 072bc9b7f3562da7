import ./world { World }

expect role(each(island.Ground.all).name) == :quality

test "every suggested name is made of common words" (seed: Int) {
  for place in World(seed).places {
    for idea in place.ideas() {
      expect idea.parts.all(part => role(part.meaning) is not none)
    }
  }
}
