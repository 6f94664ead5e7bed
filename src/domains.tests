// Tries rules that name domains, on words that are typed out as a researcher would.
import ./analysis
import ./helpers { check_against_model, kulamato, listing_of, source_of, surface_of, word_lines }
import ./model {
  Condition, Context, Direction, Model, Name, PhraseSample, Qualifier, RuleSample, Run, Scope,
  Scopes, Target, Tone, Verb,
}

test "each Mende noun of a phrase keeps its own melody" {
  rules = [
    "link tones to toneless syllables from left within noun",
    "spread tones right onto toneless syllables within noun",
    "link tones to final syllable within noun",
  ]

  words = [
    word_lines(
      "nyaha felama",
      "ny a . h a . f e . l a . m a",
      "L:(1) H:(1) L:(1) H:(3) L:(3)",
      "noun:1-2 noun:3-5",
    ),
    word_lines(
      "felama mba",
      "f e . l a . m a . mb a",
      "H:(1) L:(1) L:(4) H:(4)",
      "noun:4 noun:1-3",
    ),
  ]

  expect listing_of(source_of(rules, words))
    == "nyaha felama\tL:1 H:2 L:2 H:3 L:4-5\nfelama mba\tH:1 L:2-3 L:4 H:4\n"
}

test "neighbors, last and penultimate count inside each domain, and a clitic is left alone" {
  sounds = "{kulamato} . b a . n i . s e . k o"
  rules = ["delete H after H within word", "link last linked H to penultimate syllable within word"]
  words = [word_lines("two words and a clitic", sounds, "H:1 H:2 H:5 H:8", "word:1-4 word:5-7")]
  expect listing_of(source_of(rules, words)) == "two words and a clitic\tH:1,3 H:5-6 H:8\n"
}

test "a link that passes an edge can't be crossed, and counts for conditions" {
  expect surface_of("L:(1) H:1-4 M:(3)", ["link M to syllables within w"], "w:3-6") == "L H:1-4 M:4"
  expect surface_of("H:1-3 M:(3)", ["link M to toneless syllables within w"], "w:3-6")
    == "H:1-3 M:4"
  expect surface_of("H:2-3 H:5", ["delete shared H within w"], "w:1-2 w:5") == "H:5"
  expect surface_of("H:1,4 L:(2) M:5", ["delete L after linked H within w"], "w:1-2") == "H:1,4 M:5"
}

test "a tone belongs where its home is, wherever its links go" {
  moved = ["link linked H to final syllable", "detach H from initial syllable"]
  expect surface_of("H:1", moved + ["delete H within b"], "a:1-3 b:4-6") == "H:6"
  expect surface_of("H:1", moved + ["delete H within a"], "a:1-3 b:4-6") == ""
  expect surface_of("H:1", moved + ["detach H within a", "detach H within b"], "a:1-3 b:4-6")
    == "H:6"
}

test "spreading starts from the outermost link, even one that's outside" {
  expect surface_of("H:1,5", ["spread H right within w"], "w:1-3") == "H:1,5"
  moved = ["link linked H to final syllable", "detach H from initial syllable"]
  expect surface_of("H:1", moved + ["spread H left by 2 within w"], "w:1-5") == "H:4-6"
  expect surface_of("H:1", moved + ["spread H left by 2 within w"], "w:1-4") == "H:6"
}

test "a rule can aim at a stem, and still see across its edge" {
  rules = [
    "link floating H to syllable 2 of stem within verb",
    "delete initial H of stem after adjacent H",
  ]

  words = [
    word_lines("a long stem", "t u . k a . b o . n e . r a . n a", "H:(6)", "verb:1-6 stem:3-6"),
    word_lines(
      "a short stem first",
      "t u . k a . ly a . b a . b o . n a",
      "H:(3) H:(6)",
      "verb:1-3 stem:3 verb:4-6 stem:5-6",
    ),
    word_lines("four highs", kulamato, "H:1 H:2 H:3 H:4", "stem:3-4"),
    word_lines("no domains", kulamato, "H:1 H:2 H"),
  ]

  expect listing_of(source_of(rules, words))
    == "a long stem\tH:4\na short stem first\tH H:6\nfour highs\tH:1 H:2 H:4\nno domains\tH:1 H:2 H\n"
}

test "a tone can spread over an edge, and detach spares that link, but delete takes it" {
  rules = [
    "spread H right by 1 onto initial syllables of word",
    "link L to toneless syllables within word",
    "detach shared H from its last syllable within word",
    "delete M within stem",
  ]

  words = [
    word_lines("over the edge", kulamato, "H:1-2 L:(3)", "word:1-2 word:3-4"),
    word_lines("home in the stem", kulamato, "M:1-3 M:4", "stem:1"),
    word_lines("home before the stem", kulamato, "M:1-3 M:4", "stem:2-4"),
  ]

  expect listing_of(source_of(rules, words))
    == "over the edge\tH:1,3 L:4\nhome in the stem\tM:4\nhome before the stem\tM:1-3\n"
}

test "edges count in each domain that `of` names, but first and last only in a rule's own" {
  highs = "H:1 H:2 H:3 H:4 H:5 H:6"
  expect surface_of(highs, ["delete initial H of s"], "s:2-3 s:5-6") == "H:1 H:3 H:4 H:6"
  expect surface_of(highs, ["delete first H of s"], "s:2-3 s:5-6") == "H:1 H:3 H:4 H:5 H:6"
  expect surface_of(highs, ["delete first H within s"], "s:2-3 s:5-6") == "H:1 H:3 H:4 H:6"
}

test "edges count in the domain that `of` names, even where that sticks out of the rule's" {
  domains = "stem:2-4 word:3-6"
  expect surface_of("H:2 H:3 H:4", ["delete initial H of stem within word"], domains)
    == "H:2 H:3 H:4"
  expect surface_of("H:(5)", ["link H to syllable 2 of stem within word"], domains) == "H:3"
  expect surface_of("H:(5)", ["link H to initial syllable of stem within word"], domains) == "H"
}

test "a domain may be called by one of the grammar's words, and its name is matched exactly" {
  name = each("of", "within", "left", "with", "2", "tones")
  rule = "spread H of {name} right onto syllables of {name} with a within {name}"
  expect surface_of("H:1", [rule], "{name}:1-3") == "H:1-3"
  expect surface_of("H:1", ["delete H within stem"], "Stem:1 stems:1") == "H:1"
  expect surface_of("H:1", ["delete H within a\u{303}"], "\u{e3}:1") == ""
}

test "every panel of a word with domains matches the plain model's" (
  phrase: PhraseSample,
  rules: List<(RuleSample, Scopes)>,
) {
  check_against_model(Model.of_phrase(phrase), rules.map(((rule, scopes)) => rule.scoped(scopes)))
}

// Its first stem straddles two words, and its last syllable is in no domain. Links pass edges both
// ways, as they could after some rules.
const tangled = Model {
  syllables: [[:a], [:a], [:b, :a], [:a], [:a], [:a], [:a]],
  tones: [
    Tone { label: :l, links: [], home: 0 },
    Tone { label: :h, links: [0, 1], home: 0 },
    Tone { label: :h, links: [1, 3], home: 1 },
    Tone { label: :l, links: [], home: 2 },
    Tone { label: :h, links: [3], home: 3 },
    Tone { label: :l, links: [], home: 4 },
    Tone { label: :h, links: [5, 6], home: 5 },
    Tone { label: :l, links: [6], home: 6 },
  ],
  domains: [
    (:phonological_word, Run { first: 3, last: 5 }),
    (:stem, Run { first: 1, last: 3 }),
    (:phonological_word, Run { first: 0, last: 2 }),
    (:stem, Run { first: 5, last: 5 }),
  ],
}

const verbs: List<Verb> = [
  :link(:left),
  :link(:right),
  :spread(:left, 0),
  :spread(:right, 0),
  :spread(:right, 1),
  :detach,
  :detach_end(:right, false),
  :detach_end(:left, true),
  :delete,
]

// Returns the qualifiers whose meaning a domain's edges could change.
fn edge_qualifiers() -> List<Qualifier> {
  var qualifiers: List<Qualifier> = [:end(:left), :end(:right), :position(0), :position(1)]
  for condition in Condition.all { qualifiers.push(:condition(condition)) }
  for target in Target.all { qualifiers.push(:target(target)) }
  for context in Context.all { qualifiers.push(:neighbor(context, [], [])) }
  qualifiers + [:neighbor(:after, [:initial], []), :neighbor(:before, [:final], [])]
}

// Generated rules with several conditions seldom apply, so this tries them in turn.
test "every pair of conditions within a domain matches the plain model's" {
  (name, verb) = (each(Name.all), each(verbs))
  for first in edge_qualifiers() {
    for second in edge_qualifiers() {
      check_against_model(tangled, [
        RuleSample { verb, qualifiers: [first, second, :scope(:within(name))] },
      ])
    }
  }
}

test "every condition with `of`, alone or with another scope, matches the plain model's" {
  var scopes = List<Scope>()
  for name in Name.all {
    scopes.extend([:within(name), :tones_of(name), :neighbor_of(name), :syllables_of(name)])
  }

  (verb, qualifier) = (each(verbs), each(edge_qualifiers()))
  for first in scopes {
    for second in scopes {
      rule = RuleSample { verb, qualifiers: [qualifier] }
      check_against_model(tangled, [rule.scoped([first, second])])
    }
  }
}

// Returns a domain as a word alone, or none if a link passes one of its edges.
fn Model.cut_out(self, run: Run) -> Model? {
  for tone in @tones {
    for link in tone.links {
      if (tone.home < run.first) != (link < run.first) { return none }
      if (tone.home > run.last) != (link > run.last) { return none }
    }
  }

  tones = @tones.filter(tone => run.has(tone.home)).map(tone => Tone {
    label: tone.label,
    links: tone.links.map(link => link - run.first),
    home: tone.home - run.first,
  })

  Model { syllables: copy @syllables[run.first..run.last + 1], tones }
}

// Returns the links that the program leaves to each of the word's tones, or none for a deleted one.
fn outcome(model: Model, rule: RuleSample) -> List<List<Int>?> {
  parsed = analysis.parse(model.source([rule]))
  after = parsed.rules[0].apply(parsed.words[0], parsed.words[0].start)
  parsed.words[0].start.tones.map(tone => if after.tones.has(tone) {
    after.links.filter(link => link.tone == tone).map(link => Int(link.syllable)).sorted()
  } else {
    none
  })
}

// Both sides are the program's own answers, so this doesn't depend on the model's idea of `within`.
// Returns how many domains could be compared.
fn check_as_words_alone(model: Model, rule: RuleSample, name: Name) -> Int {
  plain = RuleSample {
    ..rule,
    qualifiers: rule.qualifiers.filter(q => q is not :scope(_)).last_items(3),
  }

  together = outcome(model, plain.scoped([:within(name)]))
  var compared = 0
  for (_, run) in model.domains.filter(((other, _)) => other == name) {
    alone = model.cut_out(run) else continue
    earlier = model.tones.count(tone => tone.home < run.first)
    for at, links in outcome(alone, plain) {
      expect together[earlier + at] == links?.map(link => link + run.first)
    }

    compared += 1
  }

  compared
}

test "where no link passes its edges, a domain is treated as a word alone" (
  phrase: PhraseSample,
  rules: List<RuleSample>,
) {
  for rule in rules {
    for name in Name.all {
      _ = check_as_words_alone(Model.of_phrase(phrase), rule, name)
    }
  }
}

// Its stems have tones on both sides of them, and no link passes their edges.
const tidy = Model {
  syllables: [[:a], [:a], [:a], [:a], [:a], [:a], [:a]],
  tones: [
    Tone { label: :h, links: [0], home: 0 },
    Tone { label: :l, links: [], home: 1 },
    Tone { label: :h, links: [2, 3], home: 2 },
    Tone { label: :l, links: [3], home: 3 },
    Tone { label: :h, links: [4], home: 4 },
    Tone { label: :l, links: [], home: 4 },
    Tone { label: :h, links: [], home: 5 },
    Tone { label: :l, links: [], home: 6 },
  ],
  domains: [(:stem, Run { first: 1, last: 3 }), (:stem, Run { first: 4, last: 5 })],
}

test "every pair of conditions treats each stem as a word alone" {
  (verb, first) = (each(verbs), each(edge_qualifiers()))
  for second in edge_qualifiers() {
    expect check_as_words_alone(tidy, RuleSample { verb, qualifiers: [first, second] }, :stem) == 2
  }
}
