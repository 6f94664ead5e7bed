// Writes analyses and runs them through the program, for the tests of any module.
import ./analysis
import ./derivation
import ./model { Label, Model, RuleSample }
import ./notation { word_of, written }
import ./output
import ./panel { Panel }
import ./sheet { Columns }
import ./svg { Page }

// These are for `sounds` lines.
pub const kulamato = "k u . l a . m a . t o"
const six_syllables = "a . a . a . a . a . a"

pub fn word_lines(name: Str, sounds: Str, tones: Str, domains: Str = "") -> Text {
  domains_line = if domains.is_empty() { "" } else { "domains {domains}\n" }
  "word {name}\nsounds {sounds}\ntones {tones}\n{domains_line}"
}

// Takes each rule's wording, and each word's lines.
pub fn source_of(rules: [Str], words: [Text]) -> Text {
  rules.map(rule => "rule R: {rule}\n").join("") + words.join("")
}

pub fn sheet_of(source: Str, columns: Columns? = none) -> Text {
  output.render(analysis.parse(source), :sheet(columns), _ => {})
}

pub fn page_of(source: Str, columns: Columns? = none) -> Page {
  svg.read(sheet_of(source, columns))
}

pub fn listing_of(source: Str) -> Text {
  output.render(analysis.parse(source), :listing, _ => {})
}

// Returns the panels of the first word, in the notation of notation.tests.
pub fn panels_of(source: Str) -> List<Text> {
  parsed = analysis.parse(source)
  word = parsed.words[0]
  derivation.derive(word, parsed.rules, parsed.default_label)
    .map(step => written(step.panel, word.tone_labels))
}

// Returns what's listed for an analysis whose only word is called w.
fn listed_tones(source: Str) -> Text {
  tones = listing_of(source).strip_prefix("w\t")?.strip_suffix("\n")
  copy tones else panic("the listing isn't a line for the word w")
}

// Types listed tones in again, and returns the panel that shows them.
fn retyped(sounds: Str, tones: Str) -> Text {
  word = word_of(sounds, tones)
  written(Panel.still(word.start), word.tone_labels)
}

// Returns a word's surface tones as --text lists them, and checks that its last panel shows the
// same.
pub fn surface_of(
  tones: Str,
  rules: [Str],
  domains: Str = "",
  sounds: Str = six_syllables,
) -> Text {
  source = source_of(rules, [word_lines("w", sounds, tones, domains)])
  surface = listed_tones(source)
  expect retyped(sounds, surface) == panels_of(source).last()
  surface
}

pub fn check_against_model(model: Model, rules: [RuleSample], default_label: Label? = none) {
  expect panels_of(model.source(rules, default_label)) == model.panels(rules, default_label)
}

pub fn check_listing_against_model(
  model: Model,
  rules: [RuleSample],
  default_label: Label? = none,
) {
  surface = listed_tones(model.source(rules, default_label))
  expect retyped(model.sounds(), surface) == model.panels(rules, default_label).last()
}
