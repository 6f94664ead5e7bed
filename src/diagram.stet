// Draws the three tiers of a panel, and its domains. The origin is at the top, above the first
// syllable.
import markup
import ./ink { Point }
import ./layout { Layout, circle_radius }
import ./panel { Panel }
import ./word { Word }

const bracket_row_height = 28

// The heights of the tiers' centers. `brackets` has the top of the row for each domain's name.
pub data Levels { tones: Int, syllables: Int, sounds: Int, brackets: Map<Text, Int>, bottom: Int }

// A tone that's shared widely has long, flat lines. The tiers move apart to keep those distinct.
pub fn Levels.of(word: Word, layout: Layout, panels: [Panel]) -> Levels {
  var widest = 0
  for at, panel in panels {
    centers = centers_by_tone(panel, layout.tone_centers[at])
    for link, _ in panel.lines {
      widest = max(widest, (centers[link.tone] - layout.syllable_center(link.syllable)).abs())
    }
  }

  tones = circle_radius + 1
  syllables = tones + (30 + widest / 3).clamp(68, 160)
  var brackets = Map<Text, Int>(), bottom = syllables + 62
  for domain in word.domains.all {
    if brackets.has(domain.name) { continue }
    brackets[domain.name] = bottom
    bottom += bracket_row_height
  }

  Levels { tones, syllables, sounds: syllables + 48, brackets, bottom }
}

pub fn draw(word: Word, panel: Panel, tone_centers: [Int], layout: Layout, levels: Levels) -> Html {
  var marks = List<Html>()
  for at, tone in panel.tones {
    center = Point { x: tone_centers[at], y: levels.tones }
    marks.push(ink.tone(center, tone.label(word.tone_labels), tone.mark))
  }

  // Every line starts at one height and ends at another. So lines whose ends are in the same order
  // on both tiers can't cross on the page either.
  centers = centers_by_tone(panel, tone_centers)
  for link, mark in panel.lines {
    from = Point { x: centers[link.tone], y: levels.tones + circle_radius }
    to = Point { x: layout.syllable_center(link.syllable), y: levels.syllables - 9 }
    marks.push(ink.line(from, to, mark))
  }

  for at, syllable in word.syllables {
    x = layout.syllable_center(at)
    marks.push(ink.item("syllable", Point { x, y: levels.syllables }, "σ"))
    for sound, sound_x in layout.sound_centers(at, syllable.sounds.size) {
      from = Point { x, y: levels.syllables + 11 }
      marks.push(ink.line(from, Point { x: sound_x, y: levels.sounds - 13 }, :kept))
      marks.push(ink.item("sound", Point { x: sound_x, y: levels.sounds }, syllable.sounds[sound]))
    }
  }

  for domain in word.domains.all {
    (left, right) = layout.bracket(domain.span)
    marks.push(ink.bracket(left, right, levels.brackets[domain.name], domain.name))
  }

  Html.join(marks)
}

fn centers_by_tone(panel: Panel, tone_centers: [Int]) -> Map<Size, Int> {
  var centers = Map<Size, Int>()
  for at, tone in panel.tones { centers[tone.number] = tone_centers[at] }
  centers
}
