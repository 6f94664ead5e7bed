// Spaces one panel's tones over a row of evenly spaced syllables.
//
// Positions are in pixels from the center of the first syllable. Distances are given by their
// halves, so that the middle between two syllables or two tones is always a whole pixel.
import ./panel { Panel }

pub data Spacing {
  half_pitch: Int,  // Half the distance from one syllable to the next.
  half_slot: Int,   // Half the room that one tone needs.
} where 0 < half_slot <= half_pitch

// A run of tones that's centered on one point, as the tones of a contour are. Usually it's a single
// tone. `first` and `last` are positions among the panel's tones. `anchor` is the sum of the first
// and last syllables that its lines reach, so it counts half pitches.
data Cluster { first: Int, last: Int, anchor: Int }

pub type ToneRow { size: Size, clusters: List<Cluster> }

// Crossed-out lines count too, so a tone stays where it was in the panel that detaches it.
pub fn ToneRow.of(panel: Panel) -> ToneRow {
  var clusters = List<Cluster>()
  for at, tone in panel.tones {
    anchor = anchor_of(panel, tone.number) else continue
    if clusters.last() is some(previous) and previous.anchor == anchor {
      clusters[clusters.size - 1].last = at
    } else {
      clusters.push(Cluster { first: at, last: at, anchor })
    }
  }

  ToneRow { size: panel.tones.size, clusters }
}

fn anchor_of(panel: Panel, tone: Size) -> Int? {
  var span: (Size, Size)? = none
  for link, _ in panel.lines {
    if link.tone != tone { continue }
    (first, last) = span else (link.syllable, link.syllable)
    span = (min(first, link.syllable), max(last, link.syllable))
  }

  span.map(((first, last)) => first + last)
}

// Returns how close the syllables can be while every cluster is centered, with room for the
// floating tones between them.
pub fn ToneRow.least_half_pitch(self, half_slot: Int) -> Int {
  var least = half_slot
  for at in 1..@clusters.size {
    left = @clusters[at - 1]
    right = @clusters[at]
    needed = (right.first + right.last - left.first - left.last) * half_slot
    least = max(least, needed.ceil_div(right.anchor - left.anchor))
  }

  least
}

// Returns the position of each tone's center.
pub fn ToneRow.place(self, syllable_count: Size, spacing: Spacing) -> List<Int> {
  word_end = 2 * (syllable_count - 1) * spacing.half_pitch
  slot = 2 * spacing.half_slot
  var centers = List<Int>()
  if @clusters.is_empty() {
    step = floating_step(word_end, @size - 1, spacing)
    add_run(edit centers, (word_end - (@size - 1) * step) / 2, step, @size)
    return centers
  }

  for cluster in @clusters {
    start = cluster.anchor * spacing.half_pitch - (cluster.last - cluster.first) * spacing.half_slot
    floating = cluster.first - centers.size
    if centers.last() is some(previous) {
      step = (start - previous) / (floating + 1)
      add_run(edit centers, previous + step, step, floating)
    } else {
      step = floating_step(start, floating, spacing)
      add_run(edit centers, start - floating * step, step, floating)
    }

    add_run(edit centers, start, slot, cluster.last - cluster.first + 1)
  }

  end = centers[centers.size - 1]
  floating = @size - centers.size
  step = floating_step(word_end - end, floating, spacing)
  add_run(edit centers, end + step, step, floating)
  centers
}

// Floating tones at a word's edge use the room that's over the word, up to a syllable each. If it's
// too little, they hang over the edge.
fn floating_step(room: Int, steps: Int, spacing: Spacing) -> Int {
  if steps <= 0 { return 2 * spacing.half_slot }
  (room / steps).clamp(2 * spacing.half_slot, 2 * spacing.half_pitch)
}

fn add_run(edit centers: List<Int>, start: Int, step: Int, count: Int) {
  for at in 0..count { centers.push(start + at * step) }
}
