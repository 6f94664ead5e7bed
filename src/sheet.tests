import codec
import sha256
import ./helpers { sheet_of }

const mende: Str = embed "../examples/mende.tiers"
const downstep: Str = embed "../examples/downstep.tiers"
const phrases: Str = embed "../examples/phrases.tiers"

// Counts the panels, dashed links, crosses, circles and struck tones, apart from those in the key.
fn tally(source: Str) -> List<Int> {
  svg = sheet_of(source)
  (panels, _) = svg.cut_text(`<g class="key"`)
  ["panel", "added", "cross", "floating", "deleted"].map(class => panels.count("class=\"{class}\""))
}

test "the examples have the marks that working them by hand gives" {
  expect tally(mende) == [20, 12, 0, 13, 0]
  expect tally(downstep) == [18, 5, 3, 7, 2]
}

test "rows are evened out, and a panel that's too wide gets its own" {
  expect even_row_size(5, 176) == 5 and even_row_size(6, 176) == 3 and even_row_size(7, 176) == 4
  expect even_row_size(3, 5000) == 1
}

test "the number of columns can be chosen" {
  expect sheet_of(mende, 1).count(">sounds</text>") == 20
  expect sheet_of(mende, 5).count(">sounds</text>") == 4
    and sheet_of(mende, 2).count(">sounds</text>") == 12
}

test "nothing that the researcher writes can become markup, or break the file as XML" {
  odd = "<b>&\u{1}"
  source = "title {odd}\nword {odd}\nsounds {odd}\ntones {odd}\nrule {odd}: delete {odd}"
  svg = sheet_of(source)
  expect not svg.contains("<b>") and not svg.contains("\u{1}")

  // It's the title, the word, the rule's name and wording, three sounds and two tones.
  expect svg.count("&lt;b&gt;&amp;\u{fffd}") == 9
}

test "a domain's name can't become markup" {
  svg = sheet_of("word w\nsounds a\ntones\ndomains <b>&\u{1}:1")
  expect not svg.contains("<b>") and svg.count("&lt;b&gt;&amp;\u{fffd}") == 2
}

test "the default's label can't become markup" {
  svg = sheet_of("word w\nsounds a\ntones\ndefault <b>&\u{1}")
  expect not svg.contains("<b>") and svg.count("&lt;b&gt;&amp;\u{fffd}") == 3
}

// It has no domains, but its tones and sounds are spelled like the grammar for them.
const lookalikes = """
  rule A: link of, within to syllables with of without within
  rule B: spread of after within right onto syllables with of
  rule C: delete floating within
  word domains
  sounds of . within . of a . of
  tones within of (1) within:4 domains
  """

// A fingerprint pins a whole sheet, byte for byte, since a researcher may have published it. One
// that no longer matches means that their figure would be drawn differently.
fn fingerprint(source: Str) -> Text {
  copy codec.hex(sha256.sha256(sheet_of(source))).first_bytes(16)
}

test "three sheets with no domains match their fingerprints" {
  expect fingerprint(mende) == "7ba04be04e73d7b0"
  expect fingerprint(downstep) == "40a7cda3ac18234e"
  expect fingerprint(lookalikes) == "05b251836fbdbb61"
}

// It has toneless syllables, and "default" everywhere but at the start of a line.
const named_default = """
  rule A: detach default
  rule B: delete L within default
  word default
  sounds default . a . a . a
  tones default:1 L:(2) H:2,4 L:(4)
  domains default:1-2
  """

test "two sheets with domains and no default match their fingerprints" {
  expect fingerprint(phrases) == "039b51cc0c51a0b5"
  expect fingerprint(named_default) == "8b72dca03ce436fa"
}
