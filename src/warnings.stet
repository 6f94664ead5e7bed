// Makes every warning. There are three kinds, which are given in this order:
// 1. A rule names a tone, a sound or a domain that no word has. These go rule by rule.
// 2. Two sounds, or two domains' names, look alike but don't match. These go word by word.
// 3. The default leaves some of a word's syllables toneless. These go word by word too.
import unicode
import ./analysis { Analysis }
import ./listing
import ./panel { Panel }
import ./word { Word }

// Returns the first two kinds, which are known before any word is derived.
pub fn about_names(analysis: Analysis) -> List<Text> {
  about_missing_names(analysis) + about_lookalikes(analysis.words)
}

// Returns the third kind, for a word that has been derived. The default can't reach a syllable
// that's between two links of one tone.
pub fn about_default(analysis: Analysis, word: Word, surface: Panel) -> Text? {
  if analysis.default_label is none { return none }
  toneless = surface.toneless(word.syllables.size)
  if toneless.is_empty() { return none }
  "the default leaves syllables toneless in '{word.name}': {listing.places(toneless)}"
}

// A misspelled tone, sound or domain reads as a name of its own, and then never matches. That's
// only worth a warning, since one set of rules may be tried on different words.
fn about_missing_names(analysis: Analysis) -> List<Text> {
  var tones = Set<Text>(), sounds = Set<Text>(), domains = Set<Text>()
  for word in analysis.words {
    tones.extend(word.tone_labels)
    for syllable in word.syllables { sounds.extend(syllable.sounds) }
    for domain in word.domains.all { domains.add(domain.name) }
  }

  var warnings = List<Text>()
  for rule in analysis.rules {
    kinds = [rule.tones.kind] + rule.tones.neighbors.map(neighbor => neighbor.kind)
    named = kinds.map(kind => copy kind.domain) + [rule.syllables.domain, rule.within]
    faults = kinds.filter_map(kind => unknown_tones(kind.labels, tones))
      + rule.syllables.tests.filter_map(test => match test {
        :has_any(names) | :has_none(names) => unknown_names("sounds", names, sounds)
        :state(_) | :at(_) => none
      })
      + missing(named.filter_map(name => name), domains)
        .map(name => { "needs the domain {name}, which no word has" })

    for fault in faults { warnings.push("the rule '{rule.name}' {fault}") }
  }

  warnings
}

fn unknown_tones(labels: [Text], known: Set<Text>) -> Text? {
  if labels.is_empty() or labels.any(label => known.has(label)) {
    return unknown_names("tones", labels, known)
  }

  "needs the tone {labels.join(" or ")}, which no word has"
}

fn unknown_names(what: Str, names: [Text], known: Set<Text>) -> Text? {
  unknown = missing(names, known)
  if unknown.is_empty() { none } else { "names {what} that no word has: {unknown.join(", ")}" }
}

// Returns each name that isn't known, once, in the order that they're written.
fn missing(names: [Text], known: Set<Text>) -> List<Text> {
  Set.of(names.filter(name => not known.has(name))).keys()
}

// A spelling, and the name of the first word that has it.
data Sighting { spelling: Text, word_name: Text }

// The spellings so far of one kind of name. Those that look alike have the same key.
type Spellings {
  kind: Text,
  key_of: fn(Str) -> Text,
  seen: Set<Text> = Set(),
  earliest: Map<Text, Sighting> = Map(),
}

// Compares each later spelling with the earliest, once, in the order that they're written.
fn about_lookalikes(words: [Word]) -> List<Text> {
  var sounds = Spellings { kind: "sound", key_of: with_plain_g }
  var domains = Spellings { kind: "domain", key_of: unicode.name_key }
  var found = List<Text>()
  for word in words {
    for syllable in word.syllables {
      for sound in syllable.sounds {
        if sounds.note(sound, word.name) is some(warning) { found.push(warning) }
      }
    }

    for domain in word.domains.all {
      if domains.note(domain.name, word.name) is some(warning) { found.push(warning) }
    }
  }

  found
}

// Accents are taken off their letters first, or the g in ǵ would be hidden.
fn with_plain_g(sound: Str) -> Text { unicode.nfd(sound).replace("\u{261}", "g") }

// Returns a warning if the spelling is new, and looks like an earlier one.
fn Spellings.note(edit self, spelling: Str, word_name: Str) -> Text? {
  if @seen.has(spelling) { return none }
  @seen.add(spelling)
  first = @earliest.get_or_insert(@key_of(spelling), Sighting { spelling, word_name })
  if first.spelling == spelling { return none }
  "the {@kind} {spelling} in '{word_name}' is not the same as {first.spelling} in '{first.word_name}'"
}
