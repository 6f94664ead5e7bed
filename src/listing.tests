import ./model { Model, RuleSample, WordSample }
import ./notation { word_of, written }

fn listed(source: Str) -> Text { write(analysis.parse(source)) }

test entry {
  "H", []                 => "H"
  "H", [0]                => "H:1"
  "H", [0, 1]             => "H:1-2"
  "H", [0, 2]             => "H:1,3"
  "H", [0, 1, 2, 4, 6, 7] => "H:1-3,5,7-8"
}

test "each word gets a line, with the tones that the last rule leaves" {
  rules = "rule A: spread H left\nrule B: delete M\n"
  words = "word a b\nsounds a . a . a\ntones L H:3 M:3\nword c\nsounds a\ntones M:1\n"
  expect listed("title T\n{rules}{words}") == "a b\tL H:1-3\nc\t\n"
}

test "a word's name can't add a column or a line" {
  expect listed("word a\tb\rc\nsounds a\ntones H") == "a b c\tH\n"
}

test "the listed tones, typed in again, are the plain model's surface form" (
  sample: WordSample,
  rules: List<RuleSample>,
) {
  model = Model.of(sample)
  line = listed(model.source(rules))
  tones = line.strip_prefix("w\t") else panic("the line doesn't begin with the word's name")
  word = word_of(model.sounds(), tones)
  expect written(Panel.still(word.start), word.tone_labels) == model.panels(rules).last()
}
