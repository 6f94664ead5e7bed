import ./helpers { check_listing_against_model, listing_of }
import ./model { Model, RuleSample, WordSample }

test entry {
  "H", []                 => "H"
  "H", [0]                => "H:1"
  "H", [0, 1]             => "H:1-2"
  "H", [0, 2]             => "H:1,3"
  "H", [0, 1, 2, 4, 6, 7] => "H:1-3,5,7-8"
}

test "each word gets a line, with the tones that the last rule leaves" {
  rules = "rule A: spread H left\nrule B: delete M\n"
  words = "word a b\nsounds a . a . a\ntones L H:3 M:3\nword c\nsounds a\ntones M:1\n"
  expect listing_of("title T\n{rules}{words}") == "a b\tL H:1-3\nc\t\n"
}

test "a word's name can't add a column or a line" {
  expect listing_of("word a\tb\rc\nsounds a\ntones H") == "a b c\tH\n"
}

test "the listed tones, typed in again, are the plain model's surface form" (
  sample: WordSample,
  rules: List<RuleSample>,
) {
  check_listing_against_model(Model.of(sample), rules)
}

test "each toneless syllable is listed with a default tone of its own" {
  source = """
    rule Doubling: spread H right by 1 onto toneless syllables
    default L
    word first
    sounds k u . l a . m a . t o
    tones H:1
    word middle
    sounds t u . k a . b o . n e . r a
    tones H:3
    word toneless
    sounds k u . l a . m a . t o
    tones
    word full
    sounds k u . l a . m a . t o
    tones H:1 M:3 H:3
    """

  expect listing_of(source).lines() == [
    "first\tH:1-2 L:3 L:4",
    "middle\tL:1 L:2 H:3-4 L:5",
    "toneless\tL:1 L:2 L:3 L:4",
    "full\tH:1-2 M:3 H:3-4",
  ]
}

test "the default comes after the last rule, wherever it's written" {
  source = """
    default Mid
    rule Meeussen: delete H after adjacent H
    rule Spread: spread H right by 1 onto toneless syllables
    rule Shift: detach shared H from all but its last syllable
    word two highs
    sounds k u . l a . m a . t o
    tones H:1 H:2
    word apart
    sounds t u . k a . b o . n e . r a
    tones H:1 H:4
    """

  expect listing_of(source).lines()
    == ["two highs\tMid:1 H:2 Mid:3 Mid:4", "apart\tMid:1 H:2 Mid:3 Mid:4 H:5"]
}

test "floating tones are listed ahead of the default's" {
  source = """
    rule Delinking: detach M
    word between
    sounds k u . l a . m a . t o
    tones H:1 L H:4
    word at both ends
    sounds k u . l a . m a . t o
    tones L H:2 H
    word set afloat
    sounds t u . k a . b o . n e . r a
    tones H:1 M:3 H:5
    word homes but no domains
    sounds k u . l a . m a . t o
    tones H:(4)
    default L
    """

  expect listing_of(source).lines() == [
    "between\tH:1 L L:2 L:3 H:4",
    "at both ends\tL L:1 H:2 H L:3 L:4",
    "set afloat\tH:1 M L:2 L:3 L:4 H:5",
    "homes but no domains\tH L:1 L:2 L:3 L:4",
  ]
}

test "with domains, floating tones are listed among the default's by their homes" {
  source = """
    rule Delinking: detach M
    rule Melody: link floating H to syllable 2 of stem within verb
    default L
    word afloat
    sounds t u . k a . b o . n e . r a
    tones M:2 H:(4)
    domains noun:1-2 noun:3-5
    word melody
    sounds t u . k a . b o . n e . r a
    tones H:(5)
    domains verb:1-5 stem:2-5
    word a clitic outside
    sounds k u . l a . m a . t o
    tones H:1 M:4
    domains verb:1-3
    """

  expect listing_of(source).lines() == [
    "afloat\tL:1 M L:2 L:3 H L:4 L:5",
    "melody\tL:1 L:2 H:3 L:4 L:5",
    "a clitic outside\tH:1 L:2 L:3 M L:4",
  ]
}
