// Moves a panel's floating tones toward their homes, in a word with domains. The syllables stay
// where they are: widening.stet has already said how far apart they need to be.
//
// `homes` has an entry for each of the panel's tones, which is none for a tone that stays put.
import ./domains { Domains }
import ./panel { Panel }
import ./spacing { Spacing, add_run, are_apart }

// Whether a tone is at its goal, or else is pressed against the next tone on the way there.
pub spec fn is_as_near_as_can_be(centers: [Int], at: Int, goal: Int, slot: Int) -> Bool {
  center = centers.get(at) else return false
  (center <= goal or centers.get(at - 1) == center - slot)
    and (center >= goal or centers.get(at + 1) == center + slot)
}

// A tone with any line, even a crossed-out one, is placed by its lines.
pub fn homes_to_seek(panel: Panel, domains: Domains) -> List<Size?> {
  panel.tones.map(tone => {
    is_free = not domains.all.is_empty() and panel.span(tone.number) is none
    if is_free and tone.origin is :given(number) { domains.homes[number] } else { none }
  })
}

spec fn is_settled(
  centers: [Int],
  at: Int,
  placed: [Int],
  homes: [Size?],
  spacing: Spacing,
) -> Bool {
  if homes.get(at) is some(some(home)) {
    is_as_near_as_can_be(centers, at, 2 * home * spacing.half_pitch, 2 * spacing.half_slot)
  } else {
    centers.get(at) == placed.get(at)
  }
}

// Returns where the tones stand once those that seek their homes have moved.
pub fn settle(placed: [Int], homes: [Size?], spacing: Spacing) -> List<Int> {
  require placed.size == homes.size
  proved require are_apart(placed, 2 * spacing.half_slot)
  claim result.size == placed.size and are_apart(result, 2 * spacing.half_slot)
  claim every at in 0..placed.size { is_settled(result, at, placed, homes, spacing) }

  slide(placed, goals_of(placed, homes, spacing), 2 * spacing.half_slot)
}

// Returns where each tone would stand if nothing were in the way. Neighbors that seek one home are
// centered on it together.
fn goals_of(placed: [Int], homes: [Size?], spacing: Spacing) -> List<Int> {
  require placed.size == homes.size
  claim result.size == placed.size
  claim every at in 0..placed.size { is_settled(result, at, placed, homes, spacing) }

  var goals = List<Int>()
  while goals.size < homes.size {
    invariant every at in 0..goals.size { is_settled(goals, at, placed, homes, spacing) }

    start = goals.size
    if homes[start] is some(home) {
      count = homes[start..].find_where(other => other != home) else homes.size - start
      first = 2 * home * spacing.half_pitch - (count - 1) * spacing.half_slot
      add_run(edit goals, first, 2 * spacing.half_slot, count)
    } else {
      goals.push(placed[start])
    }
  }

  goals
}

// Slides each tone toward its goal until it meets another. The one that's ahead always goes first.
fn slide(placed: [Int], goals: [Int], slot: Int) -> List<Int> {
  require placed.size == goals.size
  proved require are_apart(placed, slot)
  claim result.size == placed.size and are_apart(result, slot)
  claim every at, goal in goals { is_as_near_as_can_be(result, at, goal, slot) }
  claim every at, goal in goals {
    if goal == placed[at] { result[at] == goal }
  }

  var centers = copy placed
  for at in 0..goals.size {
    invariant centers.size == goals.size and are_apart(centers, slot)

    if goals[at] < centers[at] {
      centers[at] = if at == 0 { goals[at] } else { max(goals[at], centers[at - 1] + slot) }
    }
  }

  for at in reverse 0..goals.size {
    // The first pass left no tone with room to move left, and this one doesn't give it any.
    invariant every other, goal in goals {
      centers[other] <= goal or (other > 0 and centers[other - 1] == centers[other] - slot)
    }

    if goals[at] > centers[at] {
      is_last = at + 1 == goals.size
      centers[at] = if is_last { goals[at] } else { min(goals[at], centers[at + 1] - slot) }
    }
  }

  centers
}
