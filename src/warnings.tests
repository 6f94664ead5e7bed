import server/scenarios { CommandResult, read_file, run_command }
import ./helpers { kulamato, listing_of, sheet_of }
import ./main { small_analysis, with_tool }
import ./model {
  Label, Model, PhraseSample, Qualifier, RuleSample, Scopes, Sound, ToneSample, WordSample,
}

fn name_warnings(source: Str) -> List<Text> { about_names(analysis.parse(source)) }

// Returns the warnings for one rule and one word, and checks that the sheet is drawn all the same.
fn warnings_of(rule: Str, sounds: Str, tones: Str) -> Text {
  input = "rule {rule}\nword w\nsounds {sounds}\ntones {tones}\n"
  result = run_command("", input: input)
  expect result.exit_code == 0 and result.stdout == sheet_of(input)
  result.stderr
}

// The first kind: names that a rule has and no word does.

test "a rule about a tone that no word has is drawn, with a warning" with scenarios {
  with_tool(() => {
    rules = "rule A: delete h\nrule B: delete H,M\nrule C: delete tones after M,X\n"
    expect run_command("-o out.svg", input: "{small_analysis}{rules}") == CommandResult {
      stderr: "tiers: warning: the rule 'A' needs the tone h, which no word has\n"
        + "tiers: warning: the rule 'B' names tones that no word has: M\n"
        + "tiers: warning: the rule 'C' needs the tone M or X, which no word has\n",
    }

    expect (read_file("out.svg") else "").contains("3. C")
  })
}

test "a tone that no word has gets a warning, even beside one that a word has" with scenarios {
  with_tool(() => {
    expect warnings_of("Erasure: delete H, Lo", "k u . l a", "H:1 L:2")
      == "tiers: warning: the rule 'Erasure' names tones that no word has: Lo\n"
  })
}

test "a chain of tones that the word has gets no warning" with scenarios {
  rule = each(
    "Plateau: spread H before L before H right by 1",
    "Third High: delete H after H after H",
    "Three in a Row: delete H after adjacent H after adjacent H",
    "Mixed: delete H after floating L before M after H",
  )
  with_tool(() => {
    expect warnings_of(rule, "k u . l a . m a", "H:1 L H:2 M:3") == ""
  })
}

test "a sound that no word has gets a warning" with scenarios {
  with_tool(() => {
    rule = "Blocking: spread H right onto syllables without b, d, g"
    expect warnings_of(rule, "b a . ɡ a . l a", "H:1")
      == "tiers: warning: the rule 'Blocking' names sounds that no word has: d, g\n"
  })
}

test "a rule within a domain that no word has does nothing, and gets a warning" with scenarios {
  with_tool(() => {
    word = "word kulamatoni\nsounds k u . l a . m a . t o . n i\ntones H:1,2,4 L H:5\n"
    expect run_command("--text", input: "rule Erasure: delete H within stem\n{word}")
      == CommandResult {
        stdout: "kulamatoni\tH:1-2,4 L H:5\n",
        stderr: "tiers: warning: the rule 'Erasure' needs the domain stem, which no word has\n",
      }
  })
}

test "no rule sees the default's tones, and one that needs them gets a warning" with scenarios {
  with_tool(() => {
    input = "default L\nrule Low Spread: spread L right\nword w\nsounds {kulamato}\ntones H:3\n"
    expect run_command("--text", input: input) == CommandResult {
      stdout: "w\tL:1 L:2 H:3 L:4\n",
      stderr: "tiers: warning: the rule 'Low Spread' needs the tone L, which no word has\n",
    }
  })
}

test "the default's label gets no warning, and doesn't count as a tone that a word has" {
  source = "default L\nword w\nsounds a . a\ntones H:1\n"
  expect name_warnings(source).is_empty()
  expect name_warnings("{source}rule A: delete H, L")
    == ["the rule 'A' names tones that no word has: L"]
}

test "a tone that only a later word has gets no warning" {
  words = "word a\nsounds a\ntones H\nword b\nsounds a\ntones L\n"
  expect name_warnings("{words}rule A: delete L after H").is_empty()
}

test "a name is looked for only among the tones, or only among the sounds, and as a whole" {
  rule = "rule A: link H, a, h to syllables with H, a, m, mb"
  expect name_warnings("word w\nsounds mb a\ntones H\n{rule}") == [
    "the rule 'A' names tones that no word has: a, h",
    "the rule 'A' names sounds that no word has: H, m",
  ]
}

test "an accented name gets no warning, however it's encoded" {
  in_word = each("\u{e3}", "a\u{303}")
  in_rule = each("\u{e3}", "a\u{303}")
  rule = "rule A: link {in_rule} to syllables with {in_rule}"
  expect name_warnings("word w\nsounds {in_word}\ntones {in_word}\n{rule}").is_empty()
}

test "a rule's warnings come in the order that its lists are written" with scenarios {
  with_tool(() => {
    rule = "Bridge: spread H before L before H, Hi right onto syllables with l, nn"
    expect warnings_of(rule, "k u . l a", "H:1 L:2")
      == "tiers: warning: the rule 'Bridge' names tones that no word has: Hi\n"
        + "tiers: warning: the rule 'Bridge' names sounds that no word has: nn\n"
  })
}

test "each missing domain gets one warning, in written order, after its rule's others" {
  first = "rule A: link H of e after X of d before H of stem to syllables of H with z within e"
  word = "word w\nsounds a . b . c . d\ntones H:1\ndomains stem:1\n"
  expect name_warnings("{word}{first}\nrule B: delete stem within d") == [
    "the rule 'A' needs the tone X, which no word has",
    "the rule 'A' names sounds that no word has: z",
    "the rule 'A' needs the domain e, which no word has",
    "the rule 'A' needs the domain d, which no word has",
    "the rule 'A' needs the domain H, which no word has",
    "the rule 'B' needs the tone stem, which no word has",
    "the rule 'B' needs the domain d, which no word has",
  ]
}

// The rules stand after the first word, and before any others.
fn check_warnings(first: WordSample, others: [WordSample], rules: [RuleSample]) {
  words = [Model.of(first)] + others.map(Model.of)
  source = words[0].source(rules) + words[1..].map(word => word.source([])).join("")
  expect name_warnings(source) == rules.flat_map(rule => rule.warnings(words))
}

test "the warnings about tones and sounds match the plain model's" (
  first: WordSample,
  others: List<WordSample>,
  rules: List<RuleSample>,
) {
  check_warnings(first, others, rules)
}

test "the warnings about domains match the plain model's" (
  first: WordSample,
  phrase: PhraseSample,
  samples: List<(RuleSample, Scopes)>,
) {
  words = [Model.of(first), Model.of_phrase(phrase)]
  rules = samples.map(((rule, scopes)) => rule.scoped(scopes))
  expect name_warnings(words[0].source(rules) + words[1].source([]))
    == rules.flat_map(rule => rule.warnings(words))
}

fn small_word(sound: Sound, labels: [Label]) -> WordSample {
  tones = labels.map(label => ToneSample { label, advance: 0, shape: :floating })
  WordSample { syllables: [[sound]], tones }
}

// Generated words seldom lack a sound, so these are small.
test "any three names, in any of a rule's lists, get the plain model's warnings" {
  var qualifiers = List<Qualifier>()
  for label in Label.all {
    qualifiers.push(:label(label))
    qualifiers.push(:neighbor(:before, [], [label, :h]))
    qualifiers.push(:neighbor(:after, [], [label, :l]))
  }

  for sound in Sound.all { qualifiers.extend([:having(sound), :lacking(sound)]) }

  others: List<WordSample> = each([], [small_word(:a, [])], [small_word(:b, [:l])])
  first = each(qualifiers)
  for second in qualifiers {
    for third in qualifiers {
      rule = RuleSample { verb: :detach, qualifiers: [first, second, third] }
      check_warnings(small_word(:ngmb, [:h]), others, [rule])
    }
  }
}

// The second kind: spellings that look alike.

test "a sound with IPA's g doesn't match the keyboard's, and gets a warning" with scenarios {
  rule = "rule Blocking: spread H right onto syllables without g\n"
  typed = "word typed\nsounds b a . g a . l a\ntones H:1\n"
  pasted = "word pasted\nsounds b a . \u{261} a . l a\ntones H:1\n"
  with_tool(() => {
    expect run_command("--text", input: "{rule}{typed}{pasted}") == CommandResult {
      stdout: "typed\tH:1\npasted\tH:1-3\n",
      stderr: "tiers: warning: the sound \u{261} in 'pasted' is not the same as g in 'typed'\n",
    }
  })
}

test "a domain's name in another case doesn't match, and gets a warning" with scenarios {
  rule = "rule Spreading: spread H right within noun\n"
  first = "word first\nsounds b a . k u . l a\ntones H:1\ndomains noun:1-3\n"
  second = "word second\nsounds b a . k u . l a\ntones H:1\ndomains Noun:1-3\n"
  with_tool(() => {
    expect run_command("--text", input: "{rule}{first}{second}") == CommandResult {
      stdout: "first\tH:1-3\nsecond\tH:1\n",
      stderr: "tiers: warning: the domain Noun in 'second' is not the same as noun in 'first'\n",
    }
  })
}

// Spellings with the same `as_sound` differ only by their kind of g, and those with the same
// `as_domain` only by case. Unicode has one character for g with an accent, but none for IPA's.
table Spelling     | text: Str         | as_sound: Int | as_domain: Int {
  g                | "g"               | 1             | 1
  ipa              | "\u{261}"         | 1             | 2
  capital          | "G"               | 2             | 1
  both_typed       | "gŋg"             | 3             | 3
  one_pasted       | "gŋ\u{261}"       | 3             | 4
  both_pasted      | "\u{261}ŋ\u{261}" | 3             | 5
  capital_eng      | "gŊg"             | 4             | 3
  capitals         | "GŊG"             | 5             | 3
  accented         | "\u{1f5}"         | 6             | 6
  accented_ipa     | "\u{261}\u{301}"  | 6             | 7
  accented_capital | "\u{1f4}"         | 7             | 6
}

type FewSpellings = List<Spelling> where it.size <= 4

test "each later spelling of a sound or a domain is compared once with the earliest, in order" (
  words: List<(FewSpellings, FewSpellings)>,
) {
  var source = "word plain\nsounds a\ntones g \u{261} G\n"
  var uses = List<(Text, Int, Text, Int)>()
  for number, (sounds, domains) in words {
    source += "word w{number}\nsounds a {sounds.map(sound => sound.text).join(" ")} . a . a . a\ntones\n"
    if not domains.is_empty() { source += "domains" }
    for at, domain in domains { source += " {domain.text}:{at + 1}" }
    source += "\n"
    for sound in sounds { uses.push(("sound", sound.as_sound, sound.text, number)) }
    for domain in domains { uses.push(("domain", domain.as_domain, domain.text, number)) }
  }

  var expected: List<Text> = ["the rule 'A' needs the tone X, which no word has"]
  for at, (kind, family, text, number) in uses {
    earlier = uses[..at].filter(other => other.0 == kind and other.1 == family)
    (_, _, first_text, first_number) = earlier.first() else continue
    if earlier.any(other => other.2 == text) { continue }
    expected.push(
      "the {kind} {text} in 'w{number}' is not the same as {first_text} in 'w{first_number}'"
    )
  }

  expect name_warnings("{source}rule A: delete X") == expected
}

// The third kind: syllables that the default leaves toneless.

test "each word that the default leaves with toneless syllables gets a warning" with scenarios {
  input = """
    rule Attraction: link last linked H to final syllable
    default L
    word kula
    sounds k u . l a
    tones H:1
    word kulamato
    sounds k u . l a . m a . t o
    tones H:1
    word two gaps
    sounds t u . k a . b o . n e . r a . n a . m i
    tones M:1,3-4,6
    """

  with_tool(() => {
    expect run_command("--text", input: input) == CommandResult {
      stdout: "kula\tH:1-2\nkulamato\tH:1,4\ntwo gaps\tM:1,3-4,6 L:7\n",
      stderr: "tiers: warning: the default leaves syllables toneless in 'kulamato': 2-3\n"
        + "tiers: warning: the default leaves syllables toneless in 'two gaps': 2,5\n",
    }
  })
}

test "with a default, every syllable ends with a tone or is named in a warning" (
  first: WordSample,
  others: List<WordSample>,
  samples: List<RuleSample>,
  default_label: Label?,
  is_text: Bool,
) with scenarios {
  rules = samples.first_items(3)
  words = [Model.of(first)] + others.first_items(5).map(Model.of)
  input = words[0].source(rules, default_label) + words[1..].map(word => word.source([])).join("")

  var warnings = rules.flat_map(rule => rule.warnings(words))
  for word in words {
    label = default_label else break
    var surface = copy word
    for rule in rules { _ = surface.apply(rule) }
    _ = surface.fill(label)
    if surface.toneless_warning() is some(warning) { warnings.push(warning) }
  }

  with_tool(() => {
    expect run_command(if is_text { "--text" } else { "" }, input: input) == CommandResult {
      stdout: if is_text { listing_of(input) } else { sheet_of(input) },
      stderr: warnings.map(warning => "tiers: warning: {warning}\n").join(""),
    }
  })
}

// The order of the three kinds.

test "the rules' warnings come first, then the spellings', and then the default's" with scenarios {
  input = """
    default L
    word a
    sounds g . g . g
    tones H:1,3
    domains stem:1 Stem:1
    word b
    sounds \u{261}
    tones
    rule Erasure: delete X
    """

  with_tool(() => {
    expect run_command("-o out.svg", input: input) == CommandResult {
      stderr: "tiers: warning: the rule 'Erasure' needs the tone X, which no word has\n"
        + "tiers: warning: the domain Stem in 'a' is not the same as stem in 'a'\n"
        + "tiers: warning: the sound \u{261} in 'b' is not the same as g in 'a'\n"
        + "tiers: warning: the default leaves syllables toneless in 'a': 2\n",
    }

    expect read_file("out.svg") == sheet_of(input)
  })
}

test "an earlier word's toneless syllables are warned of after a later word's spellings"
    with scenarios {
  input = """
    default L
    word gala
    sounds g a . l a . m a
    tones H:1,3
    domains stem:1-3
    word ga
    sounds \u{261} a
    tones
    domains Stem:1
    rule Erasure: delete X
    """

  with_tool(() => {
    expect run_command("--text", input: input) == CommandResult {
      stdout: "gala\tH:1,3\nga\tL:1\n",
      stderr: "tiers: warning: the rule 'Erasure' needs the tone X, which no word has\n"
        + "tiers: warning: the sound \u{261} in 'ga' is not the same as g in 'gala'\n"
        + "tiers: warning: the domain Stem in 'ga' is not the same as stem in 'gala'\n"
        + "tiers: warning: the default leaves syllables toneless in 'gala': 2\n",
    }
  })
}
