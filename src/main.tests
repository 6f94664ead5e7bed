// These tests run the real main on a simulated machine. So do some in warnings.tests and
// overwrite.tests, which have the warnings and the guard on -o.
import file_details
import server/scenarios { CommandResult, check_all_or_nothing, read_file, run_command, write_file }
import ./helpers { kulamato }

pub const small_analysis = "word ba\nsounds b a\ntones H:1 L\n"

// The machine starts with the small analysis in the file "in".
pub fn with_tool(scene: fn()) {
  scenarios.run(main, autostart: false, files: [("in", small_analysis)], scene)
}

// These are the ways that the analysis in the file "in" can reach the program.
pub table Route | arguments: Str | input: Str {
  named         | "in"           | ""
  piped         | ""             | small_analysis
  dash          | "-"            | small_analysis
}

pub fn Route.save_to(self, output: Str) -> CommandResult {
  run_command("{@arguments} -o {output}", input: @input)
}

// Runs that succeed.

const kulato: Str = embed "../examples/kulato.tiers"

test "the first analysis in README.md gives the line that it shows" with scenarios {
  with_tool(() => {
    expect run_command("--text", input: kulato) == CommandResult { stdout: "kulato\tH:1-2 L H:3\n" }
  })
}

test "the same sheet is printed or saved, from a file or standard input" with scenarios {
  with_tool(() => {
    printed = run_command("in")
    expect printed.exit_code == 0 and printed.stderr == ""
    expect printed.stdout.starts_with("<svg ") and printed.stdout.ends_with("</svg>\n")
    expect run_command("", input: small_analysis) == printed
    expect run_command("-", input: small_analysis) == printed
    expect run_command("in -o out.svg") == CommandResult {}
    expect read_file("out.svg") == printed.stdout
  })
}

test "--columns sets how many panels go in a row" with scenarios {
  with_tool(() => {
    expect run_command("in").stdout.count(">sounds</text>") == 1
    expect run_command("in --columns 1").stdout.count(">sounds</text>") == 2
  })
}

test "--text is printed, saved, warned about and refused as a sheet is" with scenarios {
  with_tool(() => {
    expect run_command("in --text") == CommandResult { stdout: "ba\tH:1 L\n" }
    expect run_command("--text -o out.txt", input: "{small_analysis}rule A: delete L, M")
      == CommandResult { stderr: "tiers: warning: the rule 'A' names tones that no word has: M\n" }

    expect run_command("--text -o out.txt", input: "word").exit_code == 1
    expect read_file("out.txt") == "ba\tH:1\n"
    expect run_command("in --text -o in").exit_code == 2 and read_file("in") == small_analysis
    expect run_command("in --text -o nowhere/out.txt").exit_code == 3
  })
}

test "tones can link from the right, and the one that's left over floats" with scenarios {
  input = """
    rule Association: link tones to toneless syllables from right
    rule Spreading: spread tones left onto toneless syllables
    word leftward
    sounds k u . l a . m a . t o
    tones L H
    word one too many
    sounds k u . l a
    tones L H L
    """

  with_tool(() => {
    expect run_command("- --text", input: input)
      == CommandResult { stdout: "leftward\tL:1-3 H:4\none too many\tL H:1 L:2\n" }
  })
}

test "a low tone that spreading displaces floats, is erased or keeps its other link"
    with scenarios {
  input = """
    rule High Spread: spread H right by 1
    rule Low Delinking: detach L from contour syllables
    rule Stray Erasure: delete final floating L
    word downstep
    sounds k u . l a . t o
    tones H:1 L:2 H:3
    word erased
    sounds k u . l a
    tones H:1 L:2
    word still linked
    sounds k u . l a . t o
    tones H:1 L:2-3
    """

  with_tool(() => {
    expect run_command("--text", input: input)
      == CommandResult { stdout: "downstep\tH:1-2 L H:3\nerased\tH:1-2\nstill linked\tH:1-2 L:3\n" }
  })
}

test "`link last H` picks the last floating H, and docking ignores a tone's home" with scenarios {
  input = """
    rule Attraction: link last H to penultimate syllable
    rule Docking: link floating tones to any syllable
    word linked
    sounds k u . l a . m a . t o
    tones H:1
    word last floating
    sounds k u . l a . m a . t o
    tones H H:4
    word far from home
    sounds k u . l a . m a . t o
    tones L:(4)
    domains word:1-2 word:3-4
    """

  with_tool(() => {
    expect run_command("--text", input: input)
      == CommandResult { stdout: "linked\tH:1\nlast floating\tH:3 H:4\nfar from home\tL:1\n" }
  })
}

test "a tone may be called `of`, a sound `within` and a domain `#`" with scenarios {
  input = """
    rule Odd Names: spread of right onto syllables with within within #
    word odd names
    sounds a . within . within . within
    tones of:1 #H:(4)
    domains #:1-3
    """

  with_tool(() => {
    expect run_command("--text", input: input) == CommandResult { stdout: "odd names\tof:1-3 #H\n" }
  })
}

// Mistakes in the analysis.

test "a mistake in the analysis exits with 1, and leaves the old sheet alone" with scenarios {
  with_tool(() => {
    write_file("out.svg", "old")
    expect run_command("-o out.svg", input: "word a\nsounds a . a\ntones H:2 L:1")
      == CommandResult {
        exit_code: 1,
        stderr: "tiers: line 3: the link from tone 2 (L) to syllable 1 would cross another\n",
      }

    expect read_file("out.svg") == "old"

    write_file("latin1", concat(["word a\nsounds ", [u8(0xe9)], "\ntones H\n"]))
    expect run_command("latin1")
      == CommandResult { exit_code: 1, stderr: "tiers: line 2: the input isn't UTF-8\n" }
  })
}

test "a missing home, or an overlap, exits with 1 and is reported with its line" with scenarios {
  (lines, message) = each(
    (
      "tones H:1 L H:4\ndomains word:1-2 word:3-4",
      "line 3: tone 2 (L) floats in a word with domains, so it needs a home, as in L:(1)",
    ),
    (
      "tones H:1\ndomains word:1-3 word:3-4",
      "line 4: the domain word:3-4 overlaps another of that name",
    ),
  )
  with_tool(() => {
    expect run_command("--text", input: "word w\nsounds {kulamato}\n{lines}\n")
      == CommandResult { exit_code: 1, stderr: "tiers: {message}\n" }
  })
}

test "a second default, or one with two labels, exits with 1 and gives its line" with scenarios {
  (input, message) = each(
    (
      "default L\nword w\nsounds {kulamato}\ntones H:1\ndefault L\n",
      "line 5: there is a default already",
    ),
    (
      "word w\nsounds {kulamato}\ntones H:1\ndefault L H\n",
      "line 4: expected one label such as L after 'default', but found 'L H'",
    ),
  )
  with_tool(() => {
    expect run_command("--text", input: input)
      == CommandResult { exit_code: 1, stderr: "tiers: {message}\n" }
  })
}

test "a comment after a word's tones or sounds exits with 1, and gives its line" with scenarios {
  association = "rule Association: link tones to toneless syllables\n"
  hashes = "title Set # 1\nword ku # la\nsounds k u . l a\ntones #H H#:2\n"
  (input, message) = each(
    (
      "{association}word w\nsounds {kulamato}\ntones H # verb root\n",
      "line 4: '#' can't be a tone",
    ),
    (
      "{hashes}word kula\nsounds k u . l a # cf. Shona\ntones H:1\n",
      "line 6: '#' can't be a sound",
    ),
  )
  with_tool(() => {
    expect run_command("--text", input: input) == CommandResult {
      exit_code: 1,
      stderr: "tiers: {message}, and a comment needs its own line\n",
    }
  })
}

test "a hash among a rule's tones exits with 1, and gives its line" with scenarios {
  with_tool(() => {
    expect run_command("--text", input: "{small_analysis}rule Erasure: delete H, #\n")
      == CommandResult {
        exit_code: 1,
        stderr: "tiers: line 4: '#' can't be a tone, and a comment needs its own line\n",
      }
  })
}

// Bad command lines, and saves that fail.

test "a bad command line exits with 2, and a failed save with 3" with scenarios {
  with_tool(() => {
    expect run_command("x")
      == CommandResult { exit_code: 2, stderr: "tiers: \"x\": no such file or folder\n" }
    expect run_command("in --columns 0").exit_code == 2
    expect run_command("in -o ./in")
      == CommandResult { exit_code: 2, stderr: "tiers: the sheet would overwrite the analysis\n" }
    expect read_file("in") == small_analysis
    expect run_command("in -o nowhere/out.svg").exit_code == 3
  })
}

test "any output that can't be written exits with 3, however the analysis is given" with scenarios {
  route = each(Route.all)
  output = each("nowhere/out.svg", "in/out.svg", ".", "denied.svg", "loop", "x".repeat(300))
  with_tool(() => {
    write_file("denied.svg", "old")
    file_details.make_symlink("loop", "loop")
    scenarios.main_host().edit_disk(disk => { disk.denied = ["denied.svg"] })
    expect route.save_to(output).exit_code == 3
  })
}

test "a save that's cut short leaves the old sheet, or all of the new one" with scenarios {
  with_tool(() => {
    write_file("out.svg", "old")
    check_all_or_nothing("in -o out.svg")
  })
}
