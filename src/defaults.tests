import ./helpers { check_against_model, check_listing_against_model }
import ./model { Label, Model, Name, PhraseSample, Qualifier, RuleSample, Run, Scopes, Tone }
import ./notation { word_of, written }

// Returns the panel that gives x to a word of four syllables.
fn defaulted(tones: Str, has_domains: Bool = false) -> Text {
  var word = word_of("a . a . a . a", tones)
  if has_domains { word.read_domains("w:1") }
  written(apply("x", word.start, word.domains), word.tone_labels)
}

test "the default gives each toneless syllable a tone of its own, and no other syllable" {
  expect defaulted("") == "x:+1 x:+2 x:+3 x:+4"
  expect defaulted("H:2 L:2") == "x:+1 H:2 L:2 x:+3 x:+4"
  expect defaulted("H:1-3 L:3-4") == "H:1,2,3 L:3,4"
}

test "a syllable between two links of one tone stays toneless" {
  expect defaulted("H:1,3") == "H:1,3 x:+4"
  expect defaulted("L:1 H:1,4 L:4") == "L:1 H:1,4 L:4"
  expect defaulted("H:2,4 L:(4)", has_domains: true) == "x:+1 H:2,4 (L)"
}

test "floating tones stay afloat, and come before the default's tones beside them" {
  expect defaulted("x") == "(x) x:+1 x:+2 x:+3 x:+4"
  expect defaulted("H:1 L M H:4") == "H:1 (L) (M) x:+2 x:+3 H:4"
  expect defaulted("L H:2 M H:2 L:(4)") == "(L) x:+1 H:2 (M) H:2 (L) x:+3 x:+4"
}

test "in a word with domains, a default tone goes ahead of those whose homes are to its right" {
  expect defaulted("L:(1) M:(2) H:(2) L:(4)", has_domains: true)
    == "(L) x:+1 (M) (H) x:+2 x:+3 (L) x:+4"
  expect defaulted("L:(2) H:2 M:(2)", has_domains: true) == "x:+1 (L) H:2 (M) x:+3 x:+4"
}

test "links count before homes in placing a default tone, where the two disagree" {
  var word = word_of("a . a . a . a", "L:(4) H:(4) M:(4)")
  word.read_domains("w:1")
  moved = word_of("a . a . a . a", "L H:2 M").start
  expect written(apply("x", moved, word.domains), word.tone_labels) == "x:+1 (L) H:2 x:+3 (M) x:+4"

  word = word_of("a . a . a . a", "L:(1) H:(1) M:(1)")
  word.read_domains("w:1")
  expect written(apply("x", moved, word.domains), word.tone_labels) == "(L) x:+1 H:2 (M) x:+3 x:+4"
}

test "the default's panel leaves out a deleted tone, and the others keep their labels" {
  word = word_of("a . a . a", "H:1 M:2 L:3")
  var tiers = word.start
  tiers.delete(1)
  expect written(apply("x", tiers, word.domains), word.tone_labels) == "H:1 x:+2 L:3"
}

test "with a default, every panel and the listed tones match the plain model's" (
  phrase: PhraseSample,
  samples: List<(RuleSample, Scopes)>,
  label: Label,
) {
  rules = samples.map(((rule, scopes)) => rule.scoped(scopes))
  model = Model.of_phrase(phrase)
  check_against_model(model, rules, label)
  check_listing_against_model(model, rules, label)
}

// Generated rules seldom link a tone far from its home, which is where links and homes disagree.
test "the default matches the plain model among any three tones, with the middle one moved" {
  domains: List<(Name, Run)> = each([], [(Name.stem, Run { first: 0, last: 0 })])
  (first, second, third) = (each(0..4), each(0..4), each(0..4))
  if not (first <= second <= third) { return }
  tones = [
    Tone { label: :l, links: [], home: first },
    Tone { label: :h, links: [], home: second },
    Tone { label: :l, links: [], home: third },
  ]

  model = Model { syllables: [[:a], [:a], [:a], [:a]], tones, domains }
  places: List<Qualifier> = [:position(0), :position(1), :position(2), :target(:final)]
  for one in places {
    for other in places {
      rules = [
        RuleSample { verb: :link(:left), qualifiers: [:label(:h), one] },
        RuleSample { verb: :link(:left), qualifiers: [:label(:h), :condition(:linked), other] },
      ]

      check_against_model(model, rules, :extra_low)
      check_listing_against_model(model, rules, :extra_low)
    }
  }
}
