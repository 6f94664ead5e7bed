// A word as the researcher gives it: its sounds, its tones, their starting links and its domains.
import unicode
import ./domains { Domain, Domains, Span }
import ./mistake { Mistake }
import ./names { NameKind }
import ./tiers { Link, Tiers }

const expected_domain = "expected a domain such as stem:2 or stem:2-4"

pub data Syllable { sounds: List<Text> }

pub data Word {
  name: Text,
  syllables: List<Syllable>,
  tone_labels: List<Text>,
  start: Tiers,
  domains: Domains,
} where start.syllable_count == syllables.size

// Reads sounds such as "ny a . h a", where a dot ends a syllable.
pub fn parse_syllables(text: Str) -> List<Syllable> {
  var syllables = List<Syllable>()
  for part in text.split('.') {
    sounds = NameKind.sound.read_list(unicode.words(part))
      else fail Mistake { message: "syllable {syllables.size + 1} has no sounds" }
    syllables.push(Syllable { sounds })
  }

  syllables
}

// Reads tones such as "H:1-2 L:(3) H:3". The numbers are the syllables that each is linked to, and
// one in parentheses is a floating tone's home.
pub fn parse_word(name: Str, take syllables: List<Syllable>, tones: Str) -> Word {
  entries = unicode.words(tones)
  var tone_labels = List<Text>(), start = Tiers.unlinked(entries.size, syllables.size)
  var domains = Domains.new()
  for tone, entry in entries {
    (written, places) = entry.cut(':')
    label = NameKind.tone.read(written)
      else fail Mistake { message: "expected a tone such as H or H:1,2, but found '{entry}'" }
    home = if places is some(list) { place_tone(edit start, tone, label, list) } else { none }
    if not domains.add_home(home) {
      fail Mistake { message: "the home of tone {tone + 1} ({label}) is before an earlier tone's" }
    }

    tone_labels.push(label)
  }

  Word { name, syllables, tone_labels, start, domains }
}

// Makes a tone's starting links, if it has any, and returns its home.
fn place_tone(edit start: Tiers, tone: Size, label: Str, places: Str) -> Size {
  if places.strip_prefix("(")?.strip_suffix(")") is some(home) {
    return parse_position(home, start.syllable_count)
  }

  var leftmost = start.syllable_count
  for place in places.split(',') {
    span = parse_span(place, start.syllable_count)
    leftmost = min(leftmost, span.first)
    for syllable in span.first..=span.last {
      if not start.attach(Link { tone, syllable }) {
        fail Mistake {
          message: "the link from tone {tone + 1} ({label}) to syllable {syllable + 1} would cross another",
        }
      }
    }
  }

  leftmost
}

// Reads domains such as "verb:1-4 stem:3-4". Every tone has to have a home.
pub fn Word.read_domains(edit self, text: Str) {
  require @domains.first_homeless_tone() is none

  entries = unicode.words(text)
  if entries.is_empty() {
    fail Mistake { message: "{expected_domain}, but the line ends" }
  }

  for entry in entries {
    domain = parse_domain(entry, @syllables.size)
    if not @domains.add(domain) {
      fail Mistake { message: "the domain {entry} overlaps another of that name" }
    }
  }
}

fn parse_domain(entry: Str, syllable_count: Size) -> Domain {
  if entry.cut(':') is (written, some(places)) and NameKind.domain.read(written) is some(name) {
    return Domain { name, span: parse_span(places, syllable_count) }
  }

  fail Mistake { message: "{expected_domain}, but found '{entry}'" }
}

// Reads "2" or "2-4".
fn parse_span(text: Str, syllable_count: Size) -> Span {
  (from, to) = text.cut('-')
  first = parse_position(from, syllable_count)
  last = parse_position(to else from, syllable_count)
  if first > last {
    fail Mistake { message: "the syllables {text} run backward" }
  }

  Span { first, last }
}

fn parse_position(text: Str, syllable_count: Size) -> Size {
  if text.parse_digits(10) is some(number) and 1 <= number <= syllable_count { return number - 1 }
  fail Mistake { message: "expected a syllable from 1 to {syllable_count}, but found '{text}'" }
}
