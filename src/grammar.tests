import ./notation { panel_between, word_of, written }

// Applies a rule to a word of four syllables, and writes its panel.
fn applied(wording: Str, tones: Str) -> Text {
  word = word_of("t a . k a . b a . n a", tones)
  after = parse_rule("Test: {wording}").apply(word, word.start)
  written(panel_between(word.start, after), word.tone_labels)
}

test "`link` joins each tone that it picks to the first such syllable in reach" {
  expect applied("link tones to toneless syllables", "L H") == "L:+1 H:+2"
  expect applied("link tones to toneless syllables from right", "L H") == "L:+3 H:+4"
  expect applied("link tones to toneless syllables", "L H:3 L H") == "L:+1 H:3 L:+4 (H)"
  expect applied("link tones to any syllable", "L:1-4 H L") == "L:1,2,3,4 H:+4 L:+4"
  expect applied("link first tone to syllable 2", "L H") == "L:+2 (H)"
  expect applied("link last H to penultimate syllable", "H H L") == "(H) H:+3 (L)"
  expect applied("link H to final syllable", "H L:2") == "(H) L:2"
  expect applied("link H to final syllable", "H:1") == "H:1"
  expect applied("link linked H to final syllable", "H:1") == "H:1,+4"
  expect applied("link linked H to any syllable", "H:1") == "H:1"
  expect applied("link initial linked H to final syllable", "H:1") == "H:1,+4"
  expect applied("link initial shared H to final syllable", "H:1-2") == "H:1,2,+4"
}

test "`spread` goes on until its limit, a crossing or a syllable that it refuses" {
  expect applied("spread H right", "H:1 L:3") == "H:1,+2,+3 L:3"
  expect applied("spread H right", "H:1 L") == "H:1,+2,+3,+4 (L)"
  expect applied("spread H right onto toneless syllables", "H:1 L:3") == "H:1,+2 L:3"
  expect applied("spread H, L right by 1", "H:1 L:2 M:3") == "H:1,+2 L:2,+3 M:3"
  expect applied("spread tones left onto noninitial syllables", "H:4") == "H:+2,+3,4"
  expect applied("spread H right onto syllables without b, d", "H:1") == "H:1,+2"
}

test "`detach` cuts just the links that it names" {
  expect applied("detach L after H before H", "H:1 L:2 H:3 L:4") == "H:1 (L):-2 H:3 L:4"
  expect applied("detach H", "H:1-3 L:4") == "(H):-1,-2,-3 L:4"
  expect applied("detach H from all nonfinal syllables", "H:2-4") == "H:-2,-3,4"
  expect applied("detach L from contour syllables", "H:1-2 L:2-3") == "H:1,2 L:-2,3"
  expect applied("detach shared H from its first syllable", "H:1-3 H:4") == "H:-1,2,3 H:4"
  expect applied("detach H from all but its last syllable", "H:1-3 H:4") == "H:-1,-2,3 H:4"
  expect applied("detach H from syllables with b", "H:1-4") == "H:1,2,-3,4"
}

test "`delete` takes just the tones that it names, with their links" {
  expect applied("delete floating tones", "L H:1 L") == "[L] H:1 [L]"
  expect applied("delete H after adjacent H", "H:1 H:2 H:4") == "H:1 [H]:-2 H:4"
  expect applied("delete H after adjacent H", "H:1 H:2 H:3") == "H:1 [H]:-2 [H]:-3"
  expect applied("delete final L after linked H", "L:1 H:2 L:3") == "L:1 H:2 [L]:-3"
}

table Faulty | wording: Str                         | message: Str {
  empty      | ""                                   | "expected link, spread, detach or delete, but the rule ends"
  verb       | "move H"                             | "expected link, spread, detach or delete, but found 'move'"
  no_tone    | "delete floating"                    | "expected a tone such as H, or the word tones after 'floating', but the rule ends"
  comma      | "delete H,"                          | "expected a tone such as H, or the word tones after 'delete', but found 'H,'"
  hash_comma | "delete #,"                          | "expected a tone such as H, or the word tones after 'delete', but found '#,'"
  misspelt   | "delete flaoting H"                  | "expected the end of the rule after 'flaoting', but found 'H'"
  no_side    | "spread H"                           | "expected left or right after 'H', but the rule ends"
  zero       | "spread H left by 0"                 | "expected a number from 1 up after 'by', but found '0'"
  no_goal    | "link H"                             | "expected to after 'H', but the rule ends"
  no_end     | "detach H from its syllable"         | "expected first or last after 'its', but found 'syllable'"
  no_its     | "detach H from all but syllables"    | "expected its after 'but', but found 'syllables'"
  no_name    | "delete H within"                    | "expected a domain such as stem after 'within', but the rule ends"
  names      | "delete H within a, b"               | "expected a domain such as stem after 'within', but found 'a,b'"
  run        | "delete H within a:1"                | "expected a domain such as stem after 'within', but found 'a:1'"
  not_last   | "detach H within a from syllables"   | "expected the end of the rule after 'a', but found 'from'"
  no_of      | "delete H after tones of"            | "expected a domain such as stem after 'of', but the rule ends"
  late_of    | "link H to syllables with a of stem" | "expected the end of the rule after 'a', but found 'of'"
  no_kind    | "link H to heavy syllables"          | "expected the word syllables, or a kind of them (toneless, toned, contour, initial, noninitial, final, nonfinal, penultimate) after 'to', but found 'heavy'"
}

test "a rule that can't be read says what was expected" {
  faulty = each(Faulty.all)
  _ = parse_rule("Test: {faulty.wording}") catch mistake {
    expect mistake.message == faulty.message
    return
  }

  expect false
}

test "a rule needs a name, and only its first colon ends that" {
  expect parse_rule(each("delete H", ": delete H")) fails Mistake { .. }
  rule = parse_rule("Long Fall : link L to syllables with a:")
  expect rule.name == "Long Fall" and rule.syllables.tests == [:has_any(["a:"])]
}

test "a full stop isn't taken as part of a rule's last sound" {
  expect parse_rule("Test: spread H right onto syllables without b, d, g.") fails Mistake {
    message: "expected sounds such as b,d,g after 'without', but found 'b,d,g.'",
  }
}
