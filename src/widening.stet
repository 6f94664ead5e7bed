// Says how far apart the syllables have to be for a panel's floating tones to stand by their homes.
//
// `homes` comes from `homing.homes_to_seek`. The examples have a half slot of 10 pixels.
import ./spacing { ToneRow }

// Returns how close the syllables can be while the tones that seek each home fit over it.
pub fn half_pitch_for_groups(homes: [Size?], half_slot: Int) -> Int {
  var most = 1
  for group in homes.chunks_by(home => home) {
    if group[0] is not none { most = max(most, group.size) }
  }

  most * half_slot
}

// Returns how close the syllables can be while each tone that seeks its home is nearer to that than
// to any other syllable. A tone that no spacing would bring there is left out. Only clusters are
// taken to be in the way, since `half_pitch_for_groups` keeps the other floating tones out of it.
pub fn half_pitch_for_homes(
  row: ToneRow,
  homes: [Size?],
  syllable_count: Size,
  half_slot: Int,
) -> Int {
  claim result >= half_slot

  var half_pitch = half_slot
  for at, sought in homes {
    home = sought else continue
    needs = needs_of(row, at, home, syllable_count, half_slot)
    half_pitch = least_to_meet(needs, half_pitch) else continue
  }

  half_pitch
}

// A tone can stay on its home's side of the point halfway to the next syllable just if this many
// half pitches come to more than `pixels`.
//
// In `H:1 L:(1) H:3`, the first H keeps L at least 20 pixels right of syllable 1. Halfway to
// syllable 2 is one half pitch away. So the need is for 1 half pitch to be more than 20 pixels, and
// any half pitch from 21 up meets it.
//
// Both numbers can be negative, and then a need is a ceiling. Take a floating tone whose home is
// syllable 1, and which stands inside a contour on syllable 2, 30 pixels left of its center. It
// needs -1 half pitch to be more than -30 pixels, since from 30 up the contour carries it off.
data Need { half_pitches: Int, pixels: Int }

// Returns a need for each side of the home that has another syllable, if a cluster could push the
// tone that way.
fn needs_of(row: ToneRow, at: Int, home: Size, syllable_count: Size, half_slot: Int) -> List<Need> {
  (left, right) = row.stops(at)
  var needs = List<Need>()
  if home < syllable_count - 1 and left is some(stop) {
    needs.push(Need { half_pitches: 2 * home + 1 - stop.anchor, pixels: stop.offset * half_slot })
  }

  if home > 0 and right is some(stop) {
    needs.push(Need {
      half_pitches: stop.anchor - (2 * home - 1),
      pixels: -stop.offset * half_slot,
    })
  }

  needs
}

spec fn Need.is_met(self, half_pitch: Int) -> Bool { @half_pitches * half_pitch > @pixels }

spec fn are_met(needs: [Need], half_pitch: Int) -> Bool {
  every need in needs { need.is_met(half_pitch) }
}

// Returns the least half pitch from `narrowest` up that meets all the needs, if any does.
fn least_to_meet(needs: [Need], narrowest: Int) -> Int? {
  claim if result is some(least) { least >= narrowest and are_met(needs, least) }
  claim every half_pitch: Int {
    if half_pitch >= narrowest and are_met(needs, half_pitch) {
      result is some(least) and least <= half_pitch
    }
  }

  var least = narrowest
  for at, need in needs {
    invariant least >= narrowest and every done in needs[..at] {
      if done.half_pitches > 0 { done.is_met(least) }
    }

    if need.half_pitches > 0 {
      least = max(least, need.pixels.floor_div(need.half_pitches) + 1)
    }
  }

  if needs.all(need => need.half_pitches * least > need.pixels) { least } else { none }
}
