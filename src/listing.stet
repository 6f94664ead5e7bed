// Lists each word's surface tones as text, for analyses whose sheets would be too wide to read.
import ./panel { Panel }
import ./word { Word }

// Each word gets a line with its name, a tab and its tones.
pub fn add_word(edit text: Text, word: Word, surface: Panel) {
  name = word.name.replace("\t", " ").replace("\r", " ")
  text.add("{name}\t{tones_of(surface, word.tone_labels)}\n")
}

// Writes the tones as in "H:1-2,4 L H:5".
fn tones_of(surface: Panel, labels: [Text]) -> Text {
  last = surface.tones.last() else return ""
  var linked = List.filled(last.number + 1, List<Size>())
  for link, _ in surface.lines { linked[link.tone].push(link.syllable) }

  entries = surface.tones.map(tone => entry(tone.label(labels), linked[tone.number].sorted()))
  entries.join(" ")
}

fn entry(label: Str, syllables: [Size]) -> Text {
  if syllables.is_empty() { copy label } else { "{label}:{places(syllables)}" }
}

// Writes syllables, which have to be in order, as in "1-2,4".
pub fn places(syllables: [Size]) -> Text {
  var text = ""
  for at, syllable in syllables {
    is_joined = at > 0 and syllables[at - 1] == syllable - 1
    if not is_joined {
      text.add("{if at == 0 { "" } else { "," }}{syllable + 1}")
    } else if syllables.get(at + 1) != syllable + 1 {
      text.add("-{syllable + 1}")
    }
  }

  text
}
