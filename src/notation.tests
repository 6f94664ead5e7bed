// Lets tests write words and panels in one line.
import ./panel { Panel }
import ./tiers { Tiers }
import ./word { Word }

pub fn word_of(sounds: Str, tones: Str) -> Word {
  word.parse_word("test", word.parse_syllables(sounds), tones)
}

pub fn panel_between(before: Tiers, after: Tiers) -> Panel {
  require after.tones.all(tone => before.tones.has(tone))
  require after.links.has_all(before.links) or before.links.has_all(after.links)

  Panel.between(before, after)
}

// Writes a panel as in "H:1,+2 (L):-2 [H]". A link with + is new and one with - is crossed out. A
// tone in parentheses is circled, and one in brackets is deleted.
pub fn written(panel: Panel, labels: [Text]) -> Text {
  var entries = List<Text>()
  for tone in panel.tones {
    label = tone.label(labels)
    name = match tone.mark {
      :linked => copy label
      :floating => "({label})"
      :deleted => "[{label}]"
    }

    links = panel.lines.keys().filter(link => link.tone == tone.number)
    places = links.sorted_by(link => link.syllable).map(link => {
      sign = match panel.lines[link] {
        :kept => ""
        :added => "+"
        :removed => "-"
      }

      "{sign}{link.syllable + 1}"
    })

    entries.push(if places.is_empty() { name } else { "{name}:{places.join(",")}" })
  }

  entries.join(" ")
}
