// These tests run the real main on a simulated machine.
import file_details
import server/scenarios { CommandResult, check_all_or_nothing, read_file, run_command, write_file }
import ./helpers { kulamato, listing_of, sheet_of }
import ./model { Label, Model, RuleSample, WordSample }

pub const small_analysis = "word ba\nsounds b a\ntones H:1 L\n"

// The machine starts with the small analysis in the file "in".
pub fn with_tool(scene: fn()) {
  scenarios.run(main, autostart: false, files: [("in", small_analysis)], scene)
}

test "prints or saves the same sheet, from a file or standard input" with scenarios {
  with_tool(() => {
    printed = run_command("in")
    expect printed.exit_code == 0 and printed.stderr == ""
    expect printed.stdout.starts_with("<svg ") and printed.stdout.ends_with("</svg>\n")
    expect run_command("", input: small_analysis) == printed
    expect run_command("-", input: small_analysis) == printed
    expect run_command("in -o out.svg") == CommandResult {}
    expect read_file("out.svg") == printed.stdout
  })
}

test "a mistake in the analysis exits with 1, and leaves the old sheet alone" with scenarios {
  with_tool(() => {
    write_file("out.svg", "old")
    expect run_command("-o out.svg", input: "word a\nsounds a . a\ntones H:2 L:1")
      == CommandResult {
        exit_code: 1,
        stderr: "tiers: line 3: the link from tone 2 (L) to syllable 1 would cross another\n",
      }

    expect read_file("out.svg") == "old"

    write_file("latin1", concat(["word a\nsounds ", [u8(0xe9)], "\ntones H\n"]))
    expect run_command("latin1")
      == CommandResult { exit_code: 1, stderr: "tiers: line 2: the input isn't UTF-8\n" }
  })
}

test "a bad command line exits with 2, and a failed save with 3" with scenarios {
  with_tool(() => {
    expect run_command("x")
      == CommandResult { exit_code: 2, stderr: "tiers: \"x\": no such file or folder\n" }
    expect run_command("in --columns 0").exit_code == 2
    expect run_command("in -o ./in")
      == CommandResult { exit_code: 2, stderr: "tiers: the sheet would overwrite the analysis\n" }
    expect read_file("in") == small_analysis
    expect run_command("in -o nowhere/out.svg").exit_code == 3
  })
}

// These are the ways that the analysis in the file "in" can reach the program.
pub table Route | arguments: Str | input: Str {
  named         | "in"           | ""
  piped         | ""             | small_analysis
  dash          | "-"            | small_analysis
}

pub fn Route.save_to(self, output: Str) -> CommandResult {
  run_command("{@arguments} -o {output}", input: @input)
}

test "any output that can't be written exits with 3, however the analysis is given" with scenarios {
  route = each(Route.all)
  output = each("nowhere/out.svg", "in/out.svg", ".", "denied.svg", "loop", "x".repeat(300))
  with_tool(() => {
    write_file("denied.svg", "old")
    file_details.make_symlink("loop", "loop")
    scenarios.main_host().edit_disk(disk => { disk.denied = ["denied.svg"] })
    expect route.save_to(output).exit_code == 3
  })
}

test "a rule about a tone that no word has is drawn, with a warning" with scenarios {
  with_tool(() => {
    rules = "rule A: delete h\nrule B: delete H,M\nrule C: delete tones after M,X\n"
    expect run_command("-o out.svg", input: "{small_analysis}{rules}") == CommandResult {
      stderr: "tiers: warning: the rule 'A' needs the tone h, which no word has\n"
        + "tiers: warning: the rule 'B' names tones that no word has: M\n"
        + "tiers: warning: the rule 'C' needs the tone M or X, which no word has\n",
    }

    expect (read_file("out.svg") else "").contains("3. C")
  })
}

// Returns the warnings for one rule and one word, and checks that the sheet is drawn all the same.
fn warnings_of(rule: Str, sounds: Str, tones: Str) -> Text {
  input = "rule {rule}\nword w\nsounds {sounds}\ntones {tones}\n"
  result = run_command("", input: input)
  expect result.exit_code == 0 and result.stdout == sheet_of(input)
  result.stderr
}

test "a chain of tones that the word has gets no warning" with scenarios {
  rule = each(
    "Plateau: spread H before L before H right by 1",
    "Third High: delete H after H after H",
    "Three in a Row: delete H after adjacent H after adjacent H",
    "Mixed: delete H after floating L before M after H",
  )
  with_tool(() => {
    expect warnings_of(rule, "k u . l a . m a", "H:1 L H:2 M:3") == ""
  })
}

test "a sound that no word has gets a warning" with scenarios {
  with_tool(() => {
    rule = "Blocking: spread H right onto syllables without b, d, g"
    expect warnings_of(rule, "b a . ɡ a . l a", "H:1")
      == "tiers: warning: the rule 'Blocking' names sounds that no word has: d, g\n"
  })
}

test "a tone that no word has gets a warning, even beside one that a word has" with scenarios {
  with_tool(() => {
    expect warnings_of("Erasure: delete H, Lo", "k u . l a", "H:1 L:2")
      == "tiers: warning: the rule 'Erasure' names tones that no word has: Lo\n"
  })
}

test "warnings come in the order that their lists are written" with scenarios {
  with_tool(() => {
    rule = "Bridge: spread H before L before H, Hi right onto syllables with l, nn"
    expect warnings_of(rule, "k u . l a", "H:1 L:2")
      == "tiers: warning: the rule 'Bridge' names tones that no word has: Hi\n"
        + "tiers: warning: the rule 'Bridge' names sounds that no word has: nn\n"
  })
}

test "a save that's cut short leaves the old sheet, or all of the new one" with scenarios {
  with_tool(() => {
    write_file("out.svg", "old")
    check_all_or_nothing("in -o out.svg")
  })
}

test "--columns sets how many panels go in a row" with scenarios {
  with_tool(() => {
    expect run_command("in").stdout.count(">sounds</text>") == 1
    expect run_command("in --columns 1").stdout.count(">sounds</text>") == 2
  })
}

test "--text is printed, saved, warned about and refused as a sheet is" with scenarios {
  with_tool(() => {
    expect run_command("in --text") == CommandResult { stdout: "ba\tH:1 L\n" }
    expect run_command("--text -o out.txt", input: "{small_analysis}rule A: delete L, M")
      == CommandResult { stderr: "tiers: warning: the rule 'A' names tones that no word has: M\n" }

    expect run_command("--text -o out.txt", input: "word").exit_code == 1
    expect read_file("out.txt") == "ba\tH:1\n"
    expect run_command("in --text -o in").exit_code == 2 and read_file("in") == small_analysis
    expect run_command("in --text -o nowhere/out.txt").exit_code == 3
  })
}

test "a rule within a domain that no word has does nothing, and gets a warning" with scenarios {
  with_tool(() => {
    word = "word kulamatoni\nsounds k u . l a . m a . t o . n i\ntones H:1,2,4 L H:5\n"
    expect run_command("--text", input: "rule Erasure: delete H within stem\n{word}")
      == CommandResult {
        stdout: "kulamatoni\tH:1-2,4 L H:5\n",
        stderr: "tiers: warning: the rule 'Erasure' needs the domain stem, which no word has\n",
      }
  })
}

test "a missing home, or an overlap, exits with 1 and is reported with its line" with scenarios {
  (lines, message) = each(
    (
      "tones H:1 L H:4\ndomains word:1-2 word:3-4",
      "line 3: tone 2 (L) floats in a word with domains, so it needs a home, as in L:(1)",
    ),
    (
      "tones H:1\ndomains word:1-3 word:3-4",
      "line 4: the domain word:3-4 overlaps another of that name",
    ),
  )
  with_tool(() => {
    expect run_command("--text", input: "word w\nsounds {kulamato}\n{lines}\n")
      == CommandResult { exit_code: 1, stderr: "tiers: {message}\n" }
  })
}

test "no rule sees the default's tones, and one that needs them gets a warning" with scenarios {
  with_tool(() => {
    input = "default L\nrule Low Spread: spread L right\nword w\nsounds {kulamato}\ntones H:3\n"
    expect run_command("--text", input: input) == CommandResult {
      stdout: "w\tL:1 L:2 H:3 L:4\n",
      stderr: "tiers: warning: the rule 'Low Spread' needs the tone L, which no word has\n",
    }
  })
}

test "a second default, or one with two labels, exits with 1 and gives its line" with scenarios {
  (input, message) = each(
    (
      "default L\nword w\nsounds {kulamato}\ntones H:1\ndefault L\n",
      "line 5: there is a default already",
    ),
    (
      "word w\nsounds {kulamato}\ntones H:1\ndefault L H\n",
      "line 4: expected one label such as L after 'default', but found 'L H'",
    ),
  )
  with_tool(() => {
    expect run_command("--text", input: input)
      == CommandResult { exit_code: 1, stderr: "tiers: {message}\n" }
  })
}

test "a comment after a word's tones or sounds exits with 1, and gives its line" with scenarios {
  association = "rule Association: link tones to toneless syllables\n"
  hashes = "title Set # 1\nword ku # la\nsounds k u . l a\ntones #H H#:2\n"
  (input, message) = each(
    (
      "{association}word w\nsounds {kulamato}\ntones H # verb root\n",
      "line 4: '#' can't be a tone",
    ),
    (
      "{hashes}word kula\nsounds k u . l a # cf. Shona\ntones H:1\n",
      "line 6: '#' can't be a sound",
    ),
  )
  with_tool(() => {
    expect run_command("--text", input: input) == CommandResult {
      exit_code: 1,
      stderr: "tiers: {message}, and a comment needs its own line\n",
    }
  })
}

test "each word that the default leaves with toneless syllables gets a warning" with scenarios {
  input = """
    rule Attraction: link last linked H to final syllable
    default L
    word kula
    sounds k u . l a
    tones H:1
    word kulamato
    sounds k u . l a . m a . t o
    tones H:1
    word two gaps
    sounds t u . k a . b o . n e . r a . n a . m i
    tones M:1,3-4,6
    """

  with_tool(() => {
    expect run_command("--text", input: input) == CommandResult {
      stdout: "kula\tH:1-2\nkulamato\tH:1,4\ntwo gaps\tM:1,3-4,6 L:7\n",
      stderr: "tiers: warning: the default leaves syllables toneless in 'kulamato': 2-3\n"
        + "tiers: warning: the default leaves syllables toneless in 'two gaps': 2,5\n",
    }
  })
}

test "with a default, every syllable ends with a tone or is named in a warning" (
  first: WordSample,
  others: List<WordSample>,
  samples: List<RuleSample>,
  default_label: Label?,
  is_text: Bool,
) with scenarios {
  rules = samples.first_items(3)
  words = [Model.of(first)] + others.first_items(5).map(Model.of)
  input = words[0].source(rules, default_label) + words[1..].map(word => word.source([])).join("")

  var warnings = rules.flat_map(rule => rule.warnings(words))
  for word in words {
    label = default_label else break
    var surface = copy word
    for rule in rules { _ = surface.apply(rule) }
    _ = surface.fill(label)
    if surface.toneless_warning() is some(warning) { warnings.push(warning) }
  }

  with_tool(() => {
    expect run_command(if is_text { "--text" } else { "" }, input: input) == CommandResult {
      stdout: if is_text { listing_of(input) } else { sheet_of(input) },
      stderr: warnings.map(warning => "tiers: warning: {warning}\n").join(""),
    }
  })
}

test "a sound with IPA's g doesn't match the keyboard's, and gets a warning" with scenarios {
  rule = "rule Blocking: spread H right onto syllables without g\n"
  typed = "word typed\nsounds b a . g a . l a\ntones H:1\n"
  pasted = "word pasted\nsounds b a . \u{261} a . l a\ntones H:1\n"
  with_tool(() => {
    expect run_command("--text", input: "{rule}{typed}{pasted}") == CommandResult {
      stdout: "typed\tH:1\npasted\tH:1-3\n",
      stderr: "tiers: warning: the sound \u{261} in 'pasted' is not the same as g in 'typed'\n",
    }
  })
}

test "a domain's name in another case doesn't match, and gets a warning" with scenarios {
  rule = "rule Spreading: spread H right within noun\n"
  first = "word first\nsounds b a . k u . l a\ntones H:1\ndomains noun:1-3\n"
  second = "word second\nsounds b a . k u . l a\ntones H:1\ndomains Noun:1-3\n"
  with_tool(() => {
    expect run_command("--text", input: "{rule}{first}{second}") == CommandResult {
      stdout: "first\tH:1-3\nsecond\tH:1\n",
      stderr: "tiers: warning: the domain Noun in 'second' is not the same as noun in 'first'\n",
    }
  })
}

test "the rules' warnings come first, then the spellings', and then the default's" with scenarios {
  input = """
    default L
    word a
    sounds g . g . g
    tones H:1,3
    domains stem:1 Stem:1
    word b
    sounds \u{261}
    tones
    rule Erasure: delete X
    """

  with_tool(() => {
    expect run_command("-o out.svg", input: input) == CommandResult {
      stderr: "tiers: warning: the rule 'Erasure' needs the tone X, which no word has\n"
        + "tiers: warning: the domain Stem in 'a' is not the same as stem in 'a'\n"
        + "tiers: warning: the sound \u{261} in 'b' is not the same as g in 'a'\n"
        + "tiers: warning: the default leaves syllables toneless in 'a': 2\n",
    }

    expect read_file("out.svg") == sheet_of(input)
  })
}

test "tones can link from the right, and the one that's left over floats" with scenarios {
  input = """
    rule Association: link tones to toneless syllables from right
    rule Spreading: spread tones left onto toneless syllables
    word leftward
    sounds k u . l a . m a . t o
    tones L H
    word one too many
    sounds k u . l a
    tones L H L
    """

  with_tool(() => {
    expect run_command("- --text", input: input)
      == CommandResult { stdout: "leftward\tL:1-3 H:4\none too many\tL H:1 L:2\n" }
  })
}

test "a low tone that spreading displaces floats, is erased or keeps its other link"
    with scenarios {
  input = """
    rule High Spread: spread H right by 1
    rule Low Delinking: detach L from contour syllables
    rule Stray Erasure: delete final floating L
    word downstep
    sounds k u . l a . t o
    tones H:1 L:2 H:3
    word erased
    sounds k u . l a
    tones H:1 L:2
    word still linked
    sounds k u . l a . t o
    tones H:1 L:2-3
    """

  with_tool(() => {
    expect run_command("--text", input: input)
      == CommandResult { stdout: "downstep\tH:1-2 L H:3\nerased\tH:1-2\nstill linked\tH:1-2 L:3\n" }
  })
}

test "`link last H` picks the last floating H, and docking ignores a tone's home" with scenarios {
  input = """
    rule Attraction: link last H to penultimate syllable
    rule Docking: link floating tones to any syllable
    word linked
    sounds k u . l a . m a . t o
    tones H:1
    word last floating
    sounds k u . l a . m a . t o
    tones H H:4
    word far from home
    sounds k u . l a . m a . t o
    tones L:(4)
    domains word:1-2 word:3-4
    """

  with_tool(() => {
    expect run_command("--text", input: input)
      == CommandResult { stdout: "linked\tH:1\nlast floating\tH:3 H:4\nfar from home\tL:1\n" }
  })
}

test "an earlier word's toneless syllables are warned of after a later word's spellings"
    with scenarios {
  input = """
    default L
    word gala
    sounds g a . l a . m a
    tones H:1,3
    domains stem:1-3
    word ga
    sounds \u{261} a
    tones
    domains Stem:1
    rule Erasure: delete X
    """

  with_tool(() => {
    expect run_command("--text", input: input) == CommandResult {
      stdout: "gala\tH:1,3\nga\tL:1\n",
      stderr: "tiers: warning: the rule 'Erasure' needs the tone X, which no word has\n"
        + "tiers: warning: the sound \u{261} in 'ga' is not the same as g in 'gala'\n"
        + "tiers: warning: the domain Stem in 'ga' is not the same as stem in 'gala'\n"
        + "tiers: warning: the default leaves syllables toneless in 'gala': 2\n",
    }
  })
}

test "a tone may be called `of`, a sound `within` and a domain `#`" with scenarios {
  input = """
    rule Odd Names: spread of right onto syllables with within within #
    word odd names
    sounds a . within . within . within
    tones of:1 #H:(4)
    domains #:1-3
    """

  with_tool(() => {
    expect run_command("--text", input: input) == CommandResult { stdout: "odd names\tof:1-3 #H\n" }
  })
}

test "a hash among a rule's tones exits with 1, and gives its line" with scenarios {
  with_tool(() => {
    expect run_command("--text", input: "{small_analysis}rule Erasure: delete H, #\n")
      == CommandResult {
        exit_code: 1,
        stderr: "tiers: line 4: '#' can't be a tone, and a comment needs its own line\n",
      }
  })
}
