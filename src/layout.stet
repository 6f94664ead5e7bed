// Places every tier of a word. The syllables and sounds have the same places in all of its panels,
// so that nothing moves from one to the next but the tones.
//
// Positions are in pixels from the center of the first syllable.
import ./domains { Domain, Span }
import ./homing { is_as_near_as_can_be }
import ./measure { text_width }
import ./panel { Panel }
import ./spacing { Spacing, ToneRow, are_apart }
import ./widening { half_pitch_for_groups, half_pitch_for_homes }
import ./word { Syllable, Word }

pub const font_size = 18
pub const domain_font_size = 13
pub const circle_radius = 13
const gap_between_syllables = 14
const bracket_inset = 3  // This is half the gap between two brackets that follow each other.

pub type Layout {
  spacing: Spacing,
  half_sound: Int,
  tone_radius: Int,                            // This is that of the word's longest label.
  pub readonly tone_centers: List<List<Int>>,  // There's a list for each panel.
}
  claim 0 < @half_sound and 0 < @tone_radius < @spacing.half_slot

// Returns half the width of the ring around a floating tone. A long label stretches it to an oval.
pub fn label_radius(label: Str) -> Int { max(circle_radius, text_width(label, font_size) / 2 + 4) }

// Whether each shared tone is midway between its first and last syllables.
spec fn are_centered(centers: [Int], panel: Panel, half_pitch: Int) -> Bool {
  centers.size == panel.tones.size and every at, tone in panel.tones {
    every first: Size, last: Size {
      if panel.shares(tone.number, first, last) { centers[at] == (first + last) * half_pitch }
    }
  }
}

// Whether each tone that has no lines stands as near its home as its neighbors let it.
spec fn are_near_homes(centers: [Int], panel: Panel, word: Word, spacing: Spacing) -> Bool {
  every at, tone in panel.tones {
    if (every link, _ in panel.lines { link.tone != tone.number })
        and tone.origin is :given(number)
        and word.domains.homes.get(number) is some(some(home)) {
      is_as_near_as_can_be(centers, at, 2 * home * spacing.half_pitch, 2 * spacing.half_slot)
    }
  }
}

spec fn are_narrower(labels: [Text], width: Int) -> Bool {
  every label in labels { text_width(label, font_size) < width }
}

spec fn has_room_for_supplied(panel: Panel, radius: Int) -> Bool {
  every tone in panel.tones {
    if tone.origin is :supplied(_, label) {
      text_width(label, font_size) < 2 * radius and label_radius(label) <= radius
    }
  }
}

// Returns the radius of the longest label that's given in the word, or supplied in a panel.
fn widest_radius(word: Word, panels: [Panel]) -> Int {
  claim circle_radius <= result and are_narrower(word.tone_labels, 2 * result)
  claim every label in word.tone_labels { label_radius(label) <= result }
  claim every panel in panels { has_room_for_supplied(panel, result) }

  var radius = circle_radius
  for label in word.tone_labels { radius = max(radius, label_radius(label)) }
  for panel in panels {
    for tone in panel.tones {
      if tone.origin is :supplied(_, label) { radius = max(radius, label_radius(label)) }
    }
  }

  radius
}

// Returns half the width of a place that any of these sounds fits in.
fn widest_half_sound(syllables: [Syllable]) -> Int {
  claim result > 0 and every syllable in syllables { are_narrower(syllable.sounds, 2 * result) }

  var half_sound = 9
  for syllable in syllables {
    for sound in syllable.sounds {
      half_sound = max(half_sound, text_width(sound, font_size) / 2 + 2)
    }
  }

  half_sound
}

// Returns how close the syllables can be while each has a place for all of its sounds.
fn half_pitch_for_sounds(syllables: [Syllable], half_sound: Int) -> Int {
  require half_sound > 0
  claim every syllable in syllables { syllable.sounds.size * half_sound < result }

  var most_sounds = 1
  for syllable in syllables { most_sounds = max(most_sounds, syllable.sounds.size) }
  most_sounds * half_sound + gap_between_syllables / 2
}

spec fn Layout.has_room_for(self, sound_count: Int) -> Bool {
  sound_count * @half_sound < @spacing.half_pitch
}

spec fn bracket_width(span: Span, half_pitch: Int) -> Int {
  2 * (span.last - span.first + 1) * half_pitch - 2 * bracket_inset
}

spec fn fits_bracket(domain: Domain, half_pitch: Int) -> Bool {
  text_width(domain.name, domain_font_size) < bracket_width(domain.span, half_pitch)
}

// Returns how close the syllables can be while each domain's name is narrower than its bracket.
fn half_pitch_for_names(domains: [Domain]) -> Int {
  claim every half_pitch: Int {
    if half_pitch >= result {
      every domain in domains { fits_bracket(domain, half_pitch) }
    }
  }

  var least = 0
  for at, domain in domains {
    invariant every half_pitch: Int {
      if half_pitch >= least {
        every done in domains[..at] { fits_bracket(done, half_pitch) }
      }
    }

    needed = text_width(domain.name, domain_font_size) / 2 + 1 + bracket_inset
    least = max(least, needed.ceil_div(domain.span.last - domain.span.first + 1))
  }

  least
}

// Returns the narrowest spacing that has room for everything. `rows` and `homes` have an entry for
// each panel.
//
// Each demand works out its own least half pitch, and the widest wins, so their order doesn't
// matter. A wider one satisfies every demand but one: a floating tone inside a contour moves with
// that, so a wider demand can carry it away from its home again. It gives way, or things would
// overlap.
fn choose_spacing(
  word: Word,
  rows: [ToneRow],
  homes: [List<Size?>],
  half_sound: Int,
  half_slot: Int,
) -> Spacing {
  require half_sound > 0 and half_slot > 0 and homes.size == rows.size
  claim result.half_slot == half_slot
  claim every syllable in word.syllables { syllable.sounds.size * half_sound < result.half_pitch }
  claim every domain in word.domains.all { fits_bracket(domain, result.half_pitch) }
  claim every row in rows { row.fits(result.half_pitch, half_slot) }

  var half_pitch = max(half_slot, half_pitch_for_sounds(word.syllables, half_sound))
  half_pitch = max(half_pitch, half_pitch_for_names(word.domains.all))
  for at, row in rows {
    invariant every wider: Int {
      every done in 0..at {
        if wider >= half_pitch { rows[done].fits(wider, half_slot) }
      }
    }

    for_clusters = row.half_pitch_for_clusters(half_slot)
    for_groups = half_pitch_for_groups(homes[at], half_slot)
    for_homes = half_pitch_for_homes(row, homes[at], word.syllables.size, half_slot)
    half_pitch = max(half_pitch, max(for_clusters, max(for_groups, for_homes)))
  }

  Spacing { half_pitch, half_slot }
}

pub fn Layout.of(word: Word, panels: [Panel]) -> Layout {
  claim result.tone_centers.size == panels.size
  claim every at, centers in result.tone_centers {
    are_centered(centers, panels[at], result.spacing.half_pitch)
  }

  claim every at, centers in result.tone_centers {
    word.domains.all.is_empty() or are_near_homes(centers, panels[at], word, result.spacing)
  }

  // Tones stand in order, and not even their circles touch.
  claim every centers in result.tone_centers { are_apart(centers, 2 * result.tone_radius + 1) }
  claim circle_radius <= result.tone_radius
    and are_narrower(word.tone_labels, 2 * result.tone_radius)
  claim every label in word.tone_labels { label_radius(label) <= result.tone_radius }
  claim every panel in panels { has_room_for_supplied(panel, result.tone_radius) }

  // Each sound fits in its place, and each syllable has a place for all of its sounds.
  claim every syllable in word.syllables {
    result.has_room_for(syllable.sounds.size)
      and are_narrower(syllable.sounds, 2 * result.half_sound)
  }

  claim every domain in word.domains.all { fits_bracket(domain, result.spacing.half_pitch) }

  tone_radius = widest_radius(word, panels)
  half_sound = widest_half_sound(word.syllables)
  rows = panels.map(ToneRow.of)
  homes = panels.map(panel => homing.homes_to_seek(panel, word.domains))
  spacing = choose_spacing(word, rows, homes, half_sound, half_slot: tone_radius + 2)
  tone_centers = List.filled_by(rows.size, at => {
    homing.settle(rows[at].place(word.syllables.size, spacing), homes[at], spacing)
  })

  Layout { spacing, half_sound, tone_radius, tone_centers }
}

pub fn Layout.syllable_center(self, syllable: Size) -> Int {
  // The claim that tones are centered counts on syllables being here.
  claim result == (syllable + syllable) * @spacing.half_pitch

  2 * syllable * @spacing.half_pitch
}

pub fn Layout.sound_centers(self, syllable: Size, sound_count: Size) -> List<Int> {
  // A syllable's sounds are mirrored about its center.
  claim result.size == sound_count
  claim every at in 0..sound_count {
    result[at] + result[sound_count - 1 - at] == 2 * @syllable_center(syllable)
  }

  // They stand in order and apart, and nearer to their own syllable than to any other.
  claim are_apart(result, 2 * @half_sound)
  claim if @has_room_for(sound_count) {
    every center in result {
      (center - @syllable_center(syllable)).abs() + @half_sound < @spacing.half_pitch
    }
  }

  first = @syllable_center(syllable) - (sound_count - 1) * @half_sound
  List.filled_by(sound_count, at => first + 2 * at * @half_sound)
}

// Returns the left and right ends of the bracket under some syllables.
pub fn Layout.bracket(self, span: Span) -> (Int, Int) {
  claim result.1 - result.0 == bracket_width(span, @spacing.half_pitch)

  // It stops short of halfway to the next syllable on each side, so it can't meet another's.
  claim (2 * span.first - 1) * @spacing.half_pitch < result.0
    and result.1 < (2 * span.last + 1) * @spacing.half_pitch

  reach = @spacing.half_pitch - bracket_inset
  (@syllable_center(span.first) - reach, @syllable_center(span.last) + reach)
}

// Returns the left and right edges of all that's drawn, in any panel.
pub fn Layout.extent(self, syllable_count: Size) -> (Int, Int) {
  claim result.0 <= -@spacing.half_pitch
    and (2 * syllable_count - 1) * @spacing.half_pitch <= result.1
  claim every centers in @tone_centers {
    every center in centers {
      result.0 < center - @tone_radius and center + @tone_radius < result.1
    }
  }

  var left = -@spacing.half_pitch, right = (2 * syllable_count - 1) * @spacing.half_pitch
  for centers in @tone_centers {
    for center in centers {
      left = min(left, center - @spacing.half_slot)
      right = max(right, center + @spacing.half_slot)
    }
  }

  (left, right)
}
