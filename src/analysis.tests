import ./tiers { Link }

// Returns the line number and the message with which the source is refused.
pub fn refusal(source: Str) -> Text {
  _ = parse(source) catch bad { return "{bad.number}: {bad.message}" }
  "accepted"
}

fn tones_refusal(tones: Str) -> Text { refusal("word w\nsounds a . b . c\ntones {tones}") }

// The lines of a file.

test "a word's sounds, tones and starting links are read" {
  analysis = parse("""
    # A comment
    title Mende nouns

    word nyaha ‘woman’
      sounds ny a . h a.m a
      tones  L:1 H L:1-2,3
    """)

  expect analysis.title == "Mende nouns" and analysis.words.size == 1
  nyaha = analysis.words[0]
  expect nyaha.name == "nyaha ‘woman’"
  expect nyaha.syllables.map(syllable => syllable.sounds.join("+")) == ["ny+a", "h+a", "m+a"]
  expect nyaha.tone_labels == ["L", "H", "L"]
  expect nyaha.start.links == Set.of([
    Link { tone: 0, syllable: 0 },
    Link { tone: 2, syllable: 0 },
    Link { tone: 2, syllable: 1 },
    Link { tone: 2, syllable: 2 },
  ])
}

test "a toneless word is read, with a byte-order mark, CR LF, a tab and a combining accent" {
  analysis = parse("\u{feff}word a\r\nsounds\ta\u{303}\r\ntones\r\n")
  expect analysis.words[0].syllables[0].sounds == ["\u{e3}"]
  expect analysis.words[0].tone_labels.is_empty()
}

test "the first line that isn't UTF-8 is the one reported" {
  good_lines = each(0..3)
  rest = concat([[u8(each(0x80, 0xc3, 0xff))], each("", "\n", "a\r\n")])
  _ = decode(concat(["# é\n".repeat(good_lines), rest, rest])) catch bad {
    expect bad.number == good_lines + 1
    return
  }

  expect false
}

test "rules keep their order, wherever they stand among the words" {
  analysis = parse("rule A: delete H\nword w\nsounds a\ntones H\nrule B: delete L")
  expect analysis.rules.map(rule => rule.name) == ["A", "B"]
  expect refusal("\nrule A: link H") == "2: expected to after 'H', but the rule ends"
}

test "a line that's missing, empty, repeated or unknown is reported with its number" {
  expect refusal("") == "1: there is no word to draw"
  expect refusal("word") == "1: this word needs a name"
  expect refusal("word w\n") == "1: the word 'w' needs a sounds line next"
  expect refusal("word w\ntones H") == "2: the word 'w' needs a sounds line next"
  expect refusal("word w\nsounds a\nword v") == "3: the word 'w' needs a tones line next"
  expect refusal("word v\nsounds a\ntones\nword w\nsounds a")
    == "5: the word 'w' needs a tones line next"
  expect refusal("word w\nsounds a . . b") == "2: syllable 2 has no sounds"
  expect refusal("title a\ntitle b") == "2: there is a title already"
  expect refusal("wrd w") == "1: expected title, word, rule or default, but found 'wrd'"
}

// Tones and their starting links.

test "a tone that's misshapen, or whose links run backward, is refused" {
  expect tones_refusal("H:3-2") == "3: the syllables 3-2 run backward"
  expect tones_refusal(":1") == "3: expected a tone such as H or H:1,2, but found ':1'"
  expect tones_refusal("H,L") == "3: expected a tone such as H or H:1,2, but found 'H,L'"
}

test "a range with spaces in it reads as three tones" {
  expect parse("word w\nsounds a . b . c\ntones H:1 - 3").words[0].tone_labels == ["H", "-", "3"]
}

test "a link has to name a syllable of the word" {
  place = each("0", "4", "", "x", "+1", "99999999999999999999")
  expect tones_refusal("H:{place}") == "3: expected a syllable from 1 to 3, but found '{place}'"
  expect tones_refusal("H:1-{place}") == "3: expected a syllable from 1 to 3, but found '{place}'"
}

test "starting links that cross are refused" {
  expect tones_refusal("H:2 L:1") == "3: the link from tone 2 (L) to syllable 1 would cross another"
  expect tones_refusal("H:1,3 M L:2")
    == "3: the link from tone 3 (L) to syllable 2 would cross another"
}

test "starting links are refused just when they cross, and otherwise are kept as written" {
  subsets: List<List<Size>> = [[], [0], [1], [2], [0, 1], [0, 2], [1, 2], [0, 1, 2]]
  choice = [each(subsets), each(subsets), each(subsets)]
  var entries = List<Text>(), links = Set<Link>()
  for tone, syllables in choice {
    // They're written backward, since nothing says that a tone's links have to be in order.
    places = syllables.reversed().map(syllable => "{syllable + 1}").join(",")
    entries.push(if places.is_empty() { "T" } else { "T:{places}" })
    for syllable in syllables { links.add(Link { tone, syllable }) }
  }

  if (choice[0] + choice[1] + choice[2]).is_sorted() {
    expect parse("word w\nsounds a . b . c\ntones {entries.join(" ")}").words[0].start.links
      == links
  } else {
    expect tones_refusal(entries.join(" ")).ends_with("would cross another")
  }
}

// Homes and domains.

fn with_domains(tones: Str, domains: Str) -> Text {
  "word w\nsounds a . b . c . d\ntones {tones}\n# A comment\ndomains {domains}\n"
}

test "a word's domains, and each tone's home, are read" {
  read = parse(with_domains("L:(1) H:3,1 L:(2) M:3-4", "stem:4 verb:1-4 stem:2-3")).words[0]
  expect read.domains.homes == [0, 0, 1, 2] and read.start.links.size == 4
  expect read.domains.all.map(domain => (domain.name[..], domain.span.first, domain.span.last))
    == [("stem", 3, 3), ("verb", 0, 3), ("stem", 1, 2)]
}

test "a floating tone needs a home only in a word with domains" {
  expect tones_refusal("H:1 L L:(2) L") == "accepted"
  expect refusal(with_domains("H:1 L H:4", "word:1-2 word:3-4"))
    == "3: tone 2 (L) floats in a word with domains, so it needs a home, as in L:(1)"
}

test "a home is one syllable of the word" {
  home = each("0", "4", "", "1-2", "1,2", "(1)")
  expect tones_refusal("H:({home})") == "3: expected a syllable from 1 to 3, but found '{home}'"
  expect tones_refusal(each("H:(1", "H:1)", "H:(1),2", "H:1,(2)", "H:(1),(2)"))
    .starts_with("3: expected a syllable from 1 to 3")
}

test "homes are refused just when they run backward" {
  entries: List<(Text, Int?)> = [
    ("T", none),
    ("T:(1)", 1),
    ("T:(2)", 2),
    ("T:(3)", 3),
    ("T:3,2", 2),
    ("T:1", 1),
  ]
  choice = [each(entries), each(entries), each(entries)]
  answer = tones_refusal(choice.map(((entry, _)) => entry).join(" "))
  if answer.ends_with("would cross another") { return }
  expect (answer == "accepted") == choice.filter_map(((_, home)) => home).is_sorted()
  expect answer == "accepted" or answer.ends_with("(T) is before an earlier tone's")
}

test "domains are refused just when two of one name share a syllable" {
  spans = [(1, 1), (1, 2), (1, 4), (2, 3), (3, 4), (4, 4)]
  (a, b, name) = (each(spans), each(spans), each("word", "Word"))
  entry = "{name}:{b.0}-{b.1}"
  is_clash = name == "word" and [1, 2, 3, 4].any(at => a.0 <= at <= a.1 and b.0 <= at <= b.1)
  expect refusal(with_domains("H:1", "word:{a.0}-{a.1} stem:2 {entry}"))
    == if is_clash { "5: the domain {entry} overlaps another of that name" } else { "accepted" }
}

test "each mistake in a domains line is reported with its line" {
  expected = "5: expected a domain such as stem:2 or stem:2-4, but"
  expect refusal(with_domains("", "")) == "{expected} the line ends"
  for entry in ["stem", ":1", "a,b:1"] {
    expect refusal(with_domains("", entry)) == "{expected} found '{entry}'"
  }

  for place in ["", "0", "5", "1,3", "(1)", "1:2"] {
    expect refusal(with_domains("", "stem:{place}"))
      == "5: expected a syllable from 1 to 4, but found '{place}'"
  }

  expect refusal(with_domains("", "stem:3-2")) == "5: the syllables 3-2 run backward"
}

test "a domains line comes once, just after the tones" {
  misplaced = "a word has one domains line, just after its tones"
  expect refusal("domains a:1") == "1: {misplaced}"
  expect refusal(with_domains("", "a:1\ndomains b:1")) == "6: {misplaced}"
  expect tones_refusal("H:1\nrule A: delete H\ndomains a:1") == "5: {misplaced}"
  expect refusal("word w\nsounds a\ndomains a:1") == "3: the word 'w' needs a tones line next"
}

// The default.

test "a default stands wherever a rule may, and its label is read as a tone's is" {
  word = "word w\nsounds a\ntones\n"
  expect parse(word).default_label is none
  expect parse("  default\tL%\r\n{word}").default_label == "L%"
  expect parse("{word}default tones\n{word}").default_label == "tones"
  expect parse("{word}domains w:1\ndefault a\u{303}").default_label == "\u{e3}"
  expect refusal("word w\ndefault L") == "2: the word 'w' needs a sounds line next"
  expect refusal("word w\nsounds a\ndefault L") == "3: the word 'w' needs a tones line next"
  expect refusal("{word}default L\ndomains w:1")
    == "5: a word has one domains line, just after its tones"
}

test "a default takes exactly one label, and comes once" {
  expected = "4: expected one label such as L after 'default', but"
  expect tones_refusal("H:1\ndefault ") == "{expected} the line ends"
  for text in ["L H", "L\u{a0}H", "L,H", "L,", "L:1", ":", "L # low"] {
    expect tones_refusal("H:1\ndefault {text}") == "{expected} found '{text}'"
  }

  expect tones_refusal("H:1\ndefault L\ndefault {each("L", "H")}")
    == "5: there is a default already"
}
