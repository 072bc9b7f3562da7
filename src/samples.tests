// Settlers for tests to use.
import random
import ./accents
import ./languages
import ./names { Style }
import ./peoples { People }
import ./vocabulary

pub fn settlers(accent: Int, is_head_first: Bool = false) -> People {
  var rng = random.new(1)
  var language = languages.invent("Test", accents.all[accent], vocabulary.roles.keys(), edit rng)
  language.style = Style { is_head_first }
  People { language, accent: accents.all[accent], calling: :farmers, year: 100, regions: [:west] }
}
