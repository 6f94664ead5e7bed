import ./analysis { parse, refusal }
import ./grammar { parse_rule }
import ./model { Label, Model, PhraseSample, RuleSample }
import ./notation { word_of }

// Returns each name of up to three of these characters, most of which mean something in a word.
fn short_names() -> List<Text> {
  characters: List<Text> = ["a", "1", ".", ":", "-", "#"]
  pairs = characters.flat_map(first => characters.map(second => first + second))
  characters + pairs + pairs.flat_map(pair => characters.map(third => pair + third))
}

fn is_accepted(wording: Str) -> Bool {
  _ = parse_rule("Test: {wording}") catch _ { return false }
  true
}

test "a rule can name just the sounds that a word can have" {
  name = each(short_names())
  is_possible = (word_of(name, "").syllables[0].sounds == [name]) catch _ { false }
  for list in [name, "b, {name}", "{name}, b"] {
    expect is_accepted("link H to syllables with {list}") == is_possible
    expect is_accepted("link H to syllables without {list}") == is_possible
  }
}

test "a rule can name just the tones that a word can have" {
  name = each(short_names())
  is_possible = (word_of("a", name).tone_labels == [name]) catch _ { false }
  for list in [name, "L, {name}", "{name}, L"] {
    expect is_accepted("delete {list}") == is_possible
    expect is_accepted("delete H after {list}") == is_possible
  }
}

test "wherever a sound or a tone is written, it may have a hash but can't be just that" {
  (what, line, lines) = each(
    ("sound", 2, "sounds _\ntones"),
    ("sound", 2, "sounds a._.b\ntones"),
    ("sound", 2, "sounds a\u{a0}_\tb . c\ntones"),
    ("tone", 3, "sounds a\ntones _"),
    ("tone", 3, "sounds a\ntones H _:1 L"),
    ("tone", 3, "sounds a\ntones _:(1)"),
    ("tone", 4, "sounds a\ntones\ndefault _"),
    ("tone", 4, "sounds a\ntones\nrule A: delete H, _"),
    ("tone", 4, "sounds a\ntones\nrule A: delete H before _"),
    ("sound", 4, "sounds a\ntones\nrule A: link H to syllables with _"),
    ("sound", 4, "sounds a\ntones\nrule A: link H to syllables without b, _"),
  )
  source = "word w\n{lines}"
  expect refusal(source.replace("_", "#"))
    == "{line}: '#' can't be a {what}, and a comment needs its own line"
  for name in ["#H", "H#", "##"] { expect refusal(source.replace("_", name)) == "accepted" }
}

test "a title, or the name of a word, a rule or a domain, may have a hash on its own" {
  read =
    parse("title Set # 1\nrule # 2: delete H within #\nword ku # la\nsounds a\ntones\ndomains #:1")
  expect read.title == "Set # 1" and read.rules[0].name == "# 2"
  expect read.words[0].name == "ku # la" and read.words[0].domains.all[0].name == "#"
}

// Each of these could be taken for a sound, a tone, a domain or a part of a rule.
table Remark | text: Str {
  plain      | "verb"
  full_stop  | "cf."
  tone       | "H:1"
  list       | "a,"
  keyword    | "left"
  hash       | "#"
}

test "a comment after any line but a title or a word's name is refused, with that line" (
  phrase: PhraseSample,
  rules: List<RuleSample>,
  label: Label?,
  remarks: List<Remark>,
) {
  source = Model.of_phrase(phrase).source(rules.first_items(2), label)
  lines = source.lines().map(line => copy line)
  for at, line in lines {
    if line.starts_with("word") { continue }
    var commented = copy lines
    commented[at] += " # {remarks.map(remark => remark.text).join(" ")}"
    expect refusal(commented.join("\n")).starts_with("{at + 1}: ")
  }
}
