// A word as the researcher gives it: its sounds, its tones and their starting links.
import unicode
import ./tiers { Link, Tiers }

// What's wrong with one line of the input.
pub data Mistake { message: Text }

pub data Syllable { sounds: List<Text> }

pub data Word { title: Text, syllables: List<Syllable>, tone_labels: List<Text>, start: Tiers }
  where start.syllable_count == syllables.size

// Reads sounds such as "ny a . h a", where a dot ends a syllable.
pub fn parse_syllables(text: Str) -> List<Syllable> {
  var syllables = List<Syllable>()
  for part in text.split('.') {
    sounds = unicode.words(part)
    if sounds.is_empty() {
      fail Mistake { message: "syllable {syllables.size + 1} has no sounds" }
    }

    syllables.push(Syllable { sounds: sounds.map(sound => copy sound) })
  }

  syllables
}

// Reads tones such as "H:1-2 L H:3", where the numbers are the syllables that each is linked to.
pub fn parse_word(title: Str, take syllables: List<Syllable>, tones: Str) -> Word {
  entries = unicode.words(tones)
  var tone_labels = List<Text>(), start = Tiers.unlinked(entries.size, syllables.size)
  for tone, entry in entries {
    (label, places) = entry.cut(':')
    if label.is_empty() or label.has(',') {
      fail Mistake { message: "expected a tone such as H or H:1,2, but found '{entry}'" }
    }

    tone_labels.push(label)
    list = places else continue
    for place in list.split(',') {
      (first, last) = parse_range(place, syllables.size)
      for syllable in first..=last {
        if not start.attach(Link { tone, syllable }) {
          fail Mistake {
            message: "the link from tone {tone + 1} ({label}) to syllable {syllable + 1} would cross another",
          }
        }
      }
    }
  }

  Word { title, syllables, tone_labels, start }
}

// Reads "2" or "2-4", and returns the first and last syllables, counted from 0.
fn parse_range(text: Str, syllable_count: Size) -> (Size, Size) {
  (from, to) = text.cut('-')
  first = parse_position(from, syllable_count)
  last = parse_position(to else from, syllable_count)
  if first > last {
    fail Mistake { message: "the syllables {text} run backward" }
  }

  (first, last)
}

fn parse_position(text: Str, syllable_count: Size) -> Size {
  if text.parse_digits(10) is some(number) and 1 <= number <= syllable_count { return number - 1 }
  fail Mistake { message: "expected a syllable from 1 to {syllable_count}, but found '{text}'" }
}
