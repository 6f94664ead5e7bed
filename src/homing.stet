// Moves a panel's floating tones toward their homes, in a word with domains.
//
// `homes` has an entry for each of the panel's tones, which is none for a tone that stays put.
import ./domains { Domains }
import ./panel { Panel }
import ./spacing { Spacing, are_apart }

// Whether a tone is at its goal, or else is pressed against the next tone on the way there.
pub spec fn is_as_near_as_can_be(centers: [Int], at: Int, goal: Int, slot: Int) -> Bool {
  center = centers.get(at) else return false
  (center <= goal or centers.get(at - 1) == center - slot)
    and (center >= goal or centers.get(at + 1) == center + slot)
}

// A tone with any line, even a crossed-out one, is placed by its lines.
pub fn homes_to_seek(panel: Panel, domains: Domains) -> List<Size?> {
  panel.tones.map(tone => {
    is_free = not domains.all.is_empty() and panel.span(tone.number) is none
    if is_free { domains.homes[tone.number] } else { none }
  })
}

// Returns how close the syllables can be while the tones that seek each home fit over it.
pub fn least_half_pitch(homes: [Size?], half_slot: Int) -> Int {
  var most = 1
  for group in homes.chunks_by(home => home) {
    if group[0] is not none { most = max(most, group.size) }
  }

  most * half_slot
}

// Returns where each tone that seeks its home would stand if nothing were in the way. Neighbors
// with one home are centered on it together.
fn goals_of(homes: [Size?], spacing: Spacing) -> List<Int?> {
  var goals = List<Int?>()
  for group in homes.chunks_by(home => home) {
    for at, home in group {
      goals.push(home.map(syllable => {
        2 * syllable * spacing.half_pitch + (2 * at + 1 - group.size) * spacing.half_slot
      }))
    }
  }

  goals
}

// Slides each tone toward its goal until it meets another. The one that's ahead always goes first.
pub fn settle(placed: [Int], homes: [Size?], spacing: Spacing) -> List<Int> {
  require placed.size == homes.size
  proved require are_apart(placed, 2 * spacing.half_slot)
  claim result.size == placed.size and are_apart(result, 2 * spacing.half_slot)
  claim every at, home in homes {
    if home is some(syllable) {
      is_as_near_as_can_be(result, at, 2 * syllable * spacing.half_pitch, 2 * spacing.half_slot)
    } else {
      result[at] == placed[at]
    }
  }

  slot = 2 * spacing.half_slot
  goals = goals_of(homes, spacing)
  var centers = copy placed
  for at in 0..centers.size {
    if goals[at] is some(goal) and goal < centers[at] {
      centers[at] = if at == 0 { goal } else { max(goal, centers[at - 1] + slot) }
    }
  }

  for at in reverse 0..centers.size {
    if goals[at] is some(goal) and goal > centers[at] {
      centers[at] = if at + 1 == centers.size { goal } else { min(goal, centers[at + 1] - slot) }
    }
  }

  centers
}
