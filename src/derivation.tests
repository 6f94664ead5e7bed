import ./helpers { check_against_model, kulamato, panels_of, source_of, surface_of, word_lines }
import ./model {
  Condition, Context, Direction, Label, Model, Qualifier, RuleSample, Shape, Sound, Target,
  ToneSample, Verb, WordSample,
}
import ./notation { word_of, written }
import ./patterns { SyllablePattern, ToneKind, TonePattern }
import ./rule { Action }

fn rule_for(label: Str, action: Action) -> Rule {
  tones = TonePattern { kind: ToneKind { labels: [label] } }
  Rule { name: "Test", wording: "as written", action, tones, syllables: SyllablePattern {} }
}

test "each rule starts from what the one before it left" {
  word = word_of("a . b . c", "H:1 L:2 M")
  spread = rule_for("H", :spread(:right, none))
  steps = derive(word, [
    spread,
    spread,
    rule_for("L", :detach(:all)),
    spread,
    rule_for("M", :link(:left)),
    rule_for("L", :delete),
  ])
  expect steps.map(step => written(step.panel, word.tone_labels)) == [
    "H:1 L:2 (M)",
    "H:1,+2 L:2 (M)",
    "H:1,2 L:2 (M)",
    "H:1,2 (L):-2 (M)",
    "H:1,2,+3 (L) (M)",
    "H:1,2,3 (L) M:+3",
    "H:1,2,3 [L] M:3",
    "H:1,2,3 M:3",
  ]
}

test "a caption names the rule, and says if it changed nothing" {
  spread = rule_for("H", :spread(:right, none))
  steps = derive(word_of("a . b", "H:1"), [Rule { ..spread, name: "Spreading" }, spread])
  expect steps.map(step => "{step.heading}/{step.note}")
    == ["Underlying/", "1. Spreading/as written", "2. Test/does not apply", "Surface/"]
}

// Returns the steps after one rule's, with L as the default.
fn last_steps(tones: Str) -> List<Text> {
  word = word_of("a . b . c", tones)
  derive(word, [rule_for("M", :delete)], "L")[2..]
    .map(step => "{step.heading}/{step.note}/{written(step.panel, word.tone_labels)}")
}

test "the default has a panel just before the surface, and says if it added nothing" {
  expect last_steps("M:1 H:2") == ["Default/default L/L:+1 H:2 L:+3", "Surface//L:1 H:2 L:3"]
  expect last_steps("L H:1-3") == ["Default/does not apply/(L) H:1,2,3", "Surface//(L) H:1,2,3"]
  expect last_steps("H:1,3") == ["Default/does not apply/H:1,3", "Surface//H:1,3"]
}

test "every panel matches the plain model's" (sample: WordSample, rules: List<RuleSample>) {
  check_against_model(Model.of(sample), rules)
}

// Generated rules seldom move several tones at once, which is where their order matters.
test "a rule for all tones matches the plain model's, on small words" {
  side = each(Direction.all)
  verbs: List<Verb> = [:link(side), :spread(side, 0), :spread(side, 1), :detach_end(side, true)]
  target: Target? = each(none, :toneless, :contour, :nonfinal)
  qualifiers: List<Qualifier> = if target is some(kind) { [:target(kind)] } else { [] }
  rule = RuleSample { verb: verbs[each(0..4)], qualifiers }
  shapes =
    List.filled_by(8, at => ToneSample { label: :h, advance: at % 2, shape: Shape.all[at / 2] })
  for first in shapes {
    for second in shapes {
      for third in shapes {
        check_against_model(
          Model.of(WordSample {
            syllables: [[:a], [:a], [:b, :a], [:a]],
            tones: [first, second, third],
          }),
          [rule],
        )
      }
    }
  }
}

// Its tones are "l h:1,3 h:3 extra_low:4-5 l h:7".
const varied_word = WordSample {
  syllables: [[:b, :a], [:a], [:ngmb, :a, :b], [:ngmb], [:a, :ngmb], [:b], [:a, :b]],
  tones: [
    ToneSample { label: :l, advance: 0, shape: :floating },
    ToneSample { label: :h, advance: 0, shape: :skipping },
    ToneSample { label: :h, advance: 0, shape: :single },
    ToneSample { label: :extra_low, advance: 1, shape: :double },
    ToneSample { label: :l, advance: 0, shape: :floating },
    ToneSample { label: :h, advance: 2, shape: :single },
  ],
}

// Generated rules with several conditions seldom apply, so these try them in turn.
test "every pair of conditions on a tone matches the plain model's" {
  var qualifiers: List<Qualifier> = [:end(:left), :end(:right)]
  for label in Label.all { qualifiers.push(:label(label)) }
  for condition in Condition.all { qualifiers.push(:condition(condition)) }
  for context in Context.all {
    qualifiers.push(:neighbor(context, [], []))
    qualifiers.push(:neighbor(context, [], [:l, :extra_low]))
    qualifiers.push(:neighbor(context, [:linked, :shared], [:h]))
  }

  first = each(qualifiers)
  for second in qualifiers {
    check_against_model(Model.of(varied_word), [
      RuleSample { verb: :delete, qualifiers: [first, second] },
    ])
    check_against_model(Model.of(varied_word), [
      RuleSample { verb: :link(:right), qualifiers: [first, second] },
    ])
  }
}

// Its tones are "h:1 l:2 h:2-3 h:5 l:6 h:7", so all but one pair are adjacent.
const linked_word = WordSample {
  syllables: [[:a], [:a], [:a], [:a], [:a], [:a], [:a]],
  tones: [
    ToneSample { label: :h, advance: 0, shape: :single },
    ToneSample { label: :l, advance: 1, shape: :single },
    ToneSample { label: :h, advance: 0, shape: :double },
    ToneSample { label: :h, advance: 2, shape: :single },
    ToneSample { label: :l, advance: 1, shape: :single },
    ToneSample { label: :h, advance: 1, shape: :single },
  ],
}

test "every chain of three or four neighbors matches the plain model's" {
  var neighbors = List<Qualifier>()
  for context in Context.all {
    neighbors.extend([:neighbor(context, [], []), :neighbor(context, [], [:h])])
  }

  word = each(varied_word, linked_word)
  (first, second) = (each(neighbors), each(neighbors))
  for third in neighbors {
    check_against_model(Model.of(word), [
      RuleSample { verb: :delete, qualifiers: [first, second, third] },
    ])
    for fourth in neighbors {
      check_against_model(Model.of(word), [
        RuleSample { verb: :delete, qualifiers: [first, second, third, fourth] },
      ])
    }
  }
}

test "every pair of conditions on a syllable matches the plain model's" {
  var qualifiers: List<Qualifier> = [:position(0), :position(2)]
  for target in Target.all { qualifiers.push(:target(target)) }
  for sound in Sound.all { qualifiers.extend([:having(sound), :lacking(sound)]) }

  first = each(qualifiers)
  for second in qualifiers {
    for verb in [Verb.detach, :link(:left), :link(:right), :spread(:left, 0), :spread(:right, 0)] {
      check_against_model(Model.of(varied_word), [RuleSample { verb, qualifiers: [first, second] }])
    }
  }
}

// Returns the panel of a word's only rule.
fn panel_of(sounds: Str, tones: Str, wording: Str) -> Text {
  panels_of(source_of([wording], [word_lines("w", sounds, tones)]))[1]
}

test "labels and sounds are case-sensitive" {
  expect panel_of("a", "H h", "delete h") == "(H) [h]"
  expect panel_of("N a . n a", "H:1-2", "detach H from syllables with N") == "H:-1,2"
}

test "an accented letter in a rule matches the word's, however each is encoded" {
  in_word = each("\u{e3}", "a\u{303}")
  in_rule = each("\u{e3}", "a\u{303}")
  expect panel_of("a . {in_word}", "H", "link H to syllables with {in_rule}") == "H:+2"
  expect panel_of("a", "a {in_word}", "delete {in_rule}") == "(a) [\u{e3}]"
}

test "the grammar's own words aren't taken as labels" {
  expect panel_of("a", "final tones H", "delete final tones") == "(final) (tones) [H]"
}

const kulama = "k u . l a . m a"

test "a second before describes the tone past the next one" {
  expect surface_of("H:1 L:2 H:3 L:4", ["spread H before L before H right by 1"], sounds: kulamato)
    == "H:1-2 L:2 H:3 L:4"
}

test "a chain is judged before any tone changes" {
  expect surface_of("H:1 H:2 H:3 H:4", ["delete H after H after H"], sounds: kulamato) == "H:1 H:2"
}

test "in a chain, an adjacent neighbor is next to the one before it" {
  wording = "delete H after adjacent H after adjacent H"
  expect surface_of("H:1 H:3 H:4", [wording], sounds: kulamato) == "H:1 H:3 H:4"
  expect surface_of("H:2 H:3 H:4", [wording], sounds: kulamato) == "H:2 H:3"
}

test "a chain counts each side alone, counts floating tones, and needs enough tones" {
  wording = "delete H after floating L before M after H"
  expect surface_of("H:1 L H:2 M:3", [wording], sounds: kulama) == "H:1 L M:3"
  expect surface_of("L H:2 M:3", [wording], sounds: kulama) == "L H:2 M:3"
}

test "a chain doesn't count a tone that an earlier rule deleted" {
  word = word_lines("w", kulamato, "H:1 M:2 H:3 L:4 H L")
  panels = panels_of(source_of(["delete M", "delete L after H after H"], [word]))
  expect panels[2] == "H:1 H:3 [L]:-4 (H) (L)"
}

test "a name that no word has matches nothing, and the rest of its list still counts" {
  blocking = "spread H right onto syllables without b, d, g"
  bridge = "spread H before L before H, Hi right onto syllables with l, nn"
  expect surface_of("H:1", [blocking], sounds: "b a . ɡ a . l a") == "H:1-3"
  expect surface_of("H:1 L:2", ["delete H, Lo"], sounds: "k u . l a") == "L:2"
  expect surface_of("H:1 L:2", [bridge], sounds: "k u . l a") == "H:1 L:2"
}
