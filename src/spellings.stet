// Finds sounds, and domains' names, that are easily taken for each other but don't match.
import unicode
import ./word { Word }

// A spelling, and the title of the first word that has it.
data Sighting { spelling: Text, title: Text }

// The spellings so far of one kind of name. Those that look alike have the same key.
type Spellings {
  kind: Text,
  key_of: fn(Str) -> Text,
  seen: Set<Text> = Set(),
  earliest: Map<Text, Sighting> = Map(),
}

// Compares each later spelling with the earliest, once, in the order that they're written.
pub fn warnings(words: [Word]) -> List<Text> {
  var sounds = Spellings { kind: "sound", key_of: with_plain_g }
  var domains = Spellings { kind: "domain", key_of: unicode.name_key }
  var found = List<Text>()
  for word in words {
    for syllable in word.syllables {
      for sound in syllable.sounds {
        if sounds.note(sound, word.title) is some(warning) { found.push(warning) }
      }
    }

    for domain in word.domains.all {
      if domains.note(domain.name, word.title) is some(warning) { found.push(warning) }
    }
  }

  found
}

// Accents are taken off their letters first, or the g in ǵ would be hidden.
fn with_plain_g(sound: Str) -> Text { unicode.nfd(sound).replace("\u{261}", "g") }

// Returns a warning if the spelling is new, and looks like an earlier one.
fn Spellings.note(edit self, spelling: Str, title: Str) -> Text? {
  if @seen.has(spelling) { return none }
  @seen.add(spelling)
  first = @earliest.get_or_insert(@key_of(spelling), Sighting { spelling, title })
  if first.spelling == spelling { return none }
  "the {@kind} {spelling} in '{title}' is not the same as {first.spelling} in '{first.title}'"
}
