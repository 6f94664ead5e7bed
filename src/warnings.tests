import ./model {
  Label, Model, PhraseSample, Qualifier, RuleSample, Scopes, Sound, ToneSample, WordSample,
}

fn name_warnings(source: Str) -> List<Text> { about_names(analysis.parse(source)) }

test "a tone that only a later word has gets no warning" {
  words = "word a\nsounds a\ntones H\nword b\nsounds a\ntones L\n"
  expect name_warnings("{words}rule A: delete L after H").is_empty()
}

test "a name is looked for only among the tones, or only among the sounds, and as a whole" {
  rule = "rule A: link H, a, h to syllables with H, a, m, mb"
  expect name_warnings("word w\nsounds mb a\ntones H\n{rule}") == [
    "the rule 'A' names tones that no word has: a, h",
    "the rule 'A' names sounds that no word has: H, m",
  ]
}

test "an accented name gets no warning, however it's encoded" {
  in_word = each("\u{e3}", "a\u{303}")
  in_rule = each("\u{e3}", "a\u{303}")
  rule = "rule A: link {in_rule} to syllables with {in_rule}"
  expect name_warnings("word w\nsounds {in_word}\ntones {in_word}\n{rule}").is_empty()
}

test "the default's label gets no warning, and doesn't count as a tone that a word has" {
  source = "default L\nword w\nsounds a . a\ntones H:1\n"
  expect name_warnings(source).is_empty()
  expect name_warnings("{source}rule A: delete H, L")
    == ["the rule 'A' names tones that no word has: L"]
}

test "each missing domain gets one warning, in written order, after its rule's others" {
  first = "rule A: link H of e after X of d before H of stem to syllables of H with z within e"
  word = "word w\nsounds a . b . c . d\ntones H:1\ndomains stem:1\n"
  expect name_warnings("{word}{first}\nrule B: delete stem within d") == [
    "the rule 'A' needs the tone X, which no word has",
    "the rule 'A' names sounds that no word has: z",
    "the rule 'A' needs the domain e, which no word has",
    "the rule 'A' needs the domain d, which no word has",
    "the rule 'A' needs the domain H, which no word has",
    "the rule 'B' needs the tone stem, which no word has",
    "the rule 'B' needs the domain d, which no word has",
  ]
}

// The rules stand after the first word, and before any others.
fn check_warnings(first: WordSample, others: [WordSample], rules: [RuleSample]) {
  words = [Model.of(first)] + others.map(Model.of)
  source = words[0].source(rules) + words[1..].map(word => word.source([])).join("")
  expect name_warnings(source) == rules.flat_map(rule => rule.warnings(words))
}

test "the warnings match the plain model's" (
  first: WordSample,
  others: List<WordSample>,
  rules: List<RuleSample>,
) {
  check_warnings(first, others, rules)
}

test "the warnings about domains match the plain model's" (
  first: WordSample,
  phrase: PhraseSample,
  samples: List<(RuleSample, Scopes)>,
) {
  words = [Model.of(first), Model.of_phrase(phrase)]
  rules = samples.map(((rule, scopes)) => rule.scoped(scopes))
  expect name_warnings(words[0].source(rules) + words[1].source([]))
    == rules.flat_map(rule => rule.warnings(words))
}

fn small_word(sound: Sound, labels: [Label]) -> WordSample {
  tones = labels.map(label => ToneSample { label, advance: 0, shape: :floating })
  WordSample { syllables: [[sound]], tones }
}

// Generated words seldom lack a sound, so these are small.
test "any three names, in any of a rule's lists, get the plain model's warnings" {
  var qualifiers = List<Qualifier>()
  for label in Label.all {
    qualifiers.push(:label(label))
    qualifiers.push(:neighbor(:before, [], [label, :h]))
    qualifiers.push(:neighbor(:after, [], [label, :l]))
  }

  for sound in Sound.all { qualifiers.extend([:having(sound), :lacking(sound)]) }

  others: List<WordSample> = each([], [small_word(:a, [])], [small_word(:b, [:l])])
  first = each(qualifiers)
  for second in qualifiers {
    for third in qualifiers {
      rule = RuleSample { verb: :detach, qualifiers: [first, second, third] }
      check_warnings(small_word(:ngmb, [:h]), others, [rule])
    }
  }
}

// Spellings with the same `as_sound` differ only by their kind of g, and those with the same
// `as_domain` only by case. Unicode has one character for g with an accent, but none for IPA's.
table Spelling     | text: Str         | as_sound: Int | as_domain: Int {
  g                | "g"               | 1             | 1
  ipa              | "\u{261}"         | 1             | 2
  capital          | "G"               | 2             | 1
  both_typed       | "gŋg"             | 3             | 3
  one_pasted       | "gŋ\u{261}"       | 3             | 4
  both_pasted      | "\u{261}ŋ\u{261}" | 3             | 5
  capital_eng      | "gŊg"             | 4             | 3
  capitals         | "GŊG"             | 5             | 3
  accented         | "\u{1f5}"         | 6             | 6
  accented_ipa     | "\u{261}\u{301}"  | 6             | 7
  accented_capital | "\u{1f4}"         | 7             | 6
}

type FewSpellings = List<Spelling> where it.size <= 4

test "each later spelling of a sound or a domain is compared once with the earliest, in order" (
  words: List<(FewSpellings, FewSpellings)>,
) {
  var source = "word plain\nsounds a\ntones g \u{261} G\n"
  var uses = List<(Text, Int, Text, Int)>()
  for number, (sounds, domains) in words {
    source += "word w{number}\nsounds a {sounds.map(sound => sound.text).join(" ")} . a . a . a\ntones\n"
    if not domains.is_empty() { source += "domains" }
    for at, domain in domains { source += " {domain.text}:{at + 1}" }
    source += "\n"
    for sound in sounds { uses.push(("sound", sound.as_sound, sound.text, number)) }
    for domain in domains { uses.push(("domain", domain.as_domain, domain.text, number)) }
  }

  var expected: List<Text> = ["the rule 'A' needs the tone X, which no word has"]
  for at, (kind, family, text, number) in uses {
    earlier = uses[..at].filter(other => other.0 == kind and other.1 == family)
    (_, _, first_text, first_number) = earlier.first() else continue
    if earlier.any(other => other.2 == text) { continue }
    expected.push(
      "the {kind} {text} in 'w{number}' is not the same as {first_text} in 'w{first_number}'"
    )
  }

  expect name_warnings("{source}rule A: delete X") == expected
}
