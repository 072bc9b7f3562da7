// The record of one place's name: an original naming, and every step from there to the present.
import ./adoption
import ./distinctions { Distinction }
import ./island { Kind, Site }
import ./languages { Language }
import ./mishearing
import ./names { Name }
import ./peoples { People }
import ./screen

// The one original naming, and what had just happened there.
pub data Naming { name: Name, occasion: Text }

pub type Change =
  | borrowed
  | translated
  | mistaken
  // Their own word for this kind of place was added.
  | extended(Kind)
  // All was dropped but the word for this kind of place.
  | shortened(Kind)
  // `rivals` has the numbers of the other places that had the same name.
  | distinguished(Distinction, rivals: List<Int>)

// `name` is what the change made of the name before it. `by` names the language of those who made
// it.
pub data Step { by: Text, change: Change, name: Name }

// The step made its name out of `before`, by the change that it records.
pub spec fn Step.follows(self, before: Name) -> Bool {
  parts = @name.parts
  match @change {
    :borrowed => adoption.is_borrowing(@name, before)
    :translated => adoption.is_word_for_word(@name, before, @by)
    :mistaken => mishearing.is_mistake(@name, before, @by)
    :extended(kind) =>
      parts[..parts.size - 1] == before.parts and parts[parts.size - 1].is_word(kind.name, @by)
    :shortened(kind) => parts.size == 1 < before.parts.size
      and before.parts.has(parts[0])
      and parts[0].meaning == kind.name
    :distinguished(distinction, _) =>
      parts[1..] == before.parts and parts[0].is_word(distinction.word(), @by)
  }
}

// There's no field for the present name, so the only way to change it is to record a step.
pub type Lineage { pub readonly origin: Naming, pub readonly steps: List<Step> }
  // Each step's name comes from the one before it, and so from the original naming.
  claim every at, step in @steps {
    step.follows(if at == 0 { @origin.name } else { @steps[at - 1].name })
  }

  // No borrowing spells a screened run of letters, even across the parts that it runs together.
  claim every step in @steps {
    if step.change is :borrowed { not screen.is_offensive(step.name.letters()) }
  }

  // Nothing that was recorded is changed or lost.
  claim every method { @continues(old self) }

pub spec fn Lineage.continues(self, earlier: Lineage) -> Bool {
  @origin == earlier.origin and @steps.starts_with(earlier.steps)
}

// These people made every step since `earlier`. They had learned all of any name that they
// translated, and any word that they cut a name down to, and they borrowed in their own accent.
pub spec fn Lineage.is_work_of(self, people: People, earlier: Lineage) -> Bool {
  @continues(earlier) and every at in earlier.steps.size..@steps.size {
    @steps[at].by == people.language.name and match @steps[at].change {
      :borrowed => adoption.is_in_accent(@steps[at].name, people.accent)
      :translated => people.has_learned(@name_before(at))
      :shortened(_) => people.has_learned(@steps[at].name)
      :distinguished(..) => false
      else => true
    }
  }
}

// The first step since `earlier` put its name, word for word, into this language's words and order.
// Any steps may follow.
pub spec fn Lineage.was_translated_first(self, earlier: Lineage, language: Language) -> Bool {
  step = @steps.get(earlier.steps.size) else return false
  step.change is :translated
    and adoption.is_word_for_word(step.name, earlier.name(), language.name)
    and step.name.style == language.style
}

pub fn Lineage.new(take origin: Naming) -> Lineage { Lineage { origin, steps: [] } }

// The name that the place has now.
pub fn Lineage.name(self) -> Name {
  claim result == if @steps.last() is some(latest) { latest.name } else { @origin.name }

  @name_before(@steps.size)
}

pub fn Lineage.name_before(self, step: Int) -> Name {
  require 0 <= step <= @steps.size
  claim result == if @steps[..step].last() is some(previous) { previous.name } else { @origin.name }

  if step == 0 { @origin.name } else { @steps[step - 1].name }
}

pub fn Lineage.borrow(edit self, people: People) {
  name = adoption.borrow(@name(), people)
  @steps.push(Step { by: people.language.name, change: :borrowed, name })
}

pub fn Lineage.translate(edit self, people: People) {
  proved require adoption.is_fully_understood(@name(), people)

  name = adoption.translate(@name(), people)
  @steps.push(Step { by: people.language.name, change: :translated, name })
}

// Returns false, and records nothing, if the name sounds like none of the people's words.
pub fn Lineage.mistake(edit self, people: People) -> Bool {
  name = mishearing.mishear(@name(), people.language) else return false
  @steps.push(Step { by: people.language.name, change: :mistaken, name })
  true
}

pub fn Lineage.extend(edit self, people: People, kind: Kind) {
  var name = @name()
  name.parts.push(people.language.word(kind.name))
  @steps.push(Step { by: people.language.name, change: :extended(kind), name })
}

// Records nothing unless the name has a word for the kind that the people understand, and something
// else to drop.
pub fn Lineage.shorten(edit self, people: People, kind: Kind) {
  long = @name()
  word = long.parts.last_where(part => part.meaning == kind.name and people.understands(part))
    else return
  if long.parts.size == 1 { return }
  name = Name { parts: [word], style: long.style }
  @steps.push(Step { by: people.language.name, change: :shortened(kind), name })
}

pub fn Lineage.distinguish(
  edit self,
  language: Language,
  distinction: Distinction,
  site: Site,
  rivals: [Site],
) {
  proved require rivals.size > 0 and distinction.is_true(site, rivals)
  claim @steps.size == old @steps.size + 1 and @steps[@steps.size - 1].by == language.name
  claim @steps[@steps.size - 1].change is :distinguished(word, numbers)
    and word == distinction
    and numbers.size == rivals.size
    and every at, rival in rivals { numbers[at] == rival.number }
  claim if (old self).name().is_teachable() { @name().is_teachable() }

  name = @name().qualified(language.word(distinction.word()))
  @steps.push(Step {
    by: language.name,
    change: :distinguished(distinction, rivals.map(rival => rival.number)),
    name,
  })
}
