// Spaces one panel's tones over a row of evenly spaced syllables.
//
// Positions are in pixels from the center of the first syllable. Distances are given by their
// halves, so that the middle between two syllables or two tones is always a whole pixel.
import ./panel { Panel }

pub data Spacing {
  half_pitch: Int,  // Half the distance from one syllable to the next.
  half_slot: Int,   // Half the room that one tone needs.
} where 0 < half_slot <= half_pitch

// A run of tones that's centered on one point, as the tones of a contour are. Usually it's a single
// tone. `first` and `last` are positions among the panel's tones. `anchor` is the sum of the first
// and last syllables that its lines reach, so it counts half pitches.
data Cluster { first: Int, last: Int, anchor: Int }

pub type ToneRow { pub readonly size: Size, clusters: List<Cluster> }
  claim every cluster in @clusters { 0 <= cluster.first <= cluster.last < @size }
  claim every at in 1..@clusters.size {
    @clusters[at - 1].last < @clusters[at].first and @clusters[at - 1].anchor < @clusters[at].anchor
  }

spec fn has_room(left: Cluster, right: Cluster, half_pitch: Int, half_slot: Int) -> Bool {
  (right.first + right.last - left.first - left.last) * half_slot
    <= (right.anchor - left.anchor) * half_pitch
}

pub spec fn ToneRow.fits(self, half_pitch: Int, half_slot: Int) -> Bool {
  every at in 1..@clusters.size {
    has_room(@clusters[at - 1], @clusters[at], half_pitch, half_slot)
  }
}

pub spec fn are_apart(centers: [Int], distance: Int) -> Bool {
  every at in 1..centers.size { centers[at] - centers[at - 1] >= distance }
}

// Whether the tone at this position has a cluster to itself, with this anchor.
pub spec fn ToneRow.is_alone(self, at: Int, anchor: Int) -> Bool {
  any cluster in @clusters {
    cluster.first == at and cluster.last == at and cluster.anchor == anchor
  }
}

// Crossed-out lines count too, so a tone stays where it was in the panel that detaches it.
pub fn ToneRow.of(panel: Panel) -> ToneRow {
  claim result.size == panel.tones.size
  claim every at, tone in panel.tones {
    every first: Size, last: Size {
      if panel.shares(tone.number, first, last) { result.is_alone(at, first + last) }
    }
  }

  var clusters = List<Cluster>()
  for at, tone in panel.tones {
    invariant every cluster in clusters { 0 <= cluster.first <= cluster.last < at }

    invariant if clusters.last() is some(previous) {
      every link, _ in panel.lines {
        if link.tone > panel.tones[previous.last].number { previous.anchor <= 2 * link.syllable }
      }
    }

    // Each shared tone so far has a cluster to itself.
    invariant every done in 0..at {
      every first: Size, last: Size {
        if panel.shares(panel.tones[done].number, first, last) {
          any cluster in clusters {
            cluster.first == done and cluster.last == done and cluster.anchor == first + last
          }
        }
      }
    }

    anchor = anchor_of(panel, tone.number) else continue
    if clusters.last() is some(previous) and previous.anchor == anchor {
      clusters[clusters.size - 1].last = at
    } else {
      clusters.push(Cluster { first: at, last: at, anchor })
    }
  }

  ToneRow { size: panel.tones.size, clusters }
}

fn anchor_of(panel: Panel, tone: Size) -> Int? {
  (first, last) = try panel.span(tone)
  first + last
}

// Returns how close the syllables can be while every cluster is centered, with room for the
// floating tones between them.
pub fn ToneRow.half_pitch_for_clusters(self, half_slot: Int) -> Int {
  claim result >= half_slot
  claim every half_pitch: Int {
    if half_pitch >= result { @fits(half_pitch, half_slot) }
  }

  var least = half_slot
  for at in 1..@clusters.size {
    invariant every half_pitch: Int {
      every done in 1..at {
        if half_pitch >= least {
          has_room(@clusters[done - 1], @clusters[done], half_pitch, half_slot)
        }
      }
    }

    left = @clusters[at - 1]
    right = @clusters[at]
    needed = (right.first + right.last - left.first - left.last) * half_slot
    least = max(least, needed.ceil_div(right.anchor - left.anchor))
  }

  least
}

// Where a tone stands if it's packed against a cluster, or is inside one. That's `anchor` half
// pitches and `offset` half slots from the first syllable, whatever the spacing turns out to be.
//
// In `H:1 L M H:2`, the L can go left until it's one slot past the first H, at anchor 0 and offset
// 2. It can go right until it's two slots short of the second, at anchor 2 and offset -4.
pub data Stop { anchor: Int, offset: Int }

fn Cluster.stop(self, at: Int) -> Stop { Stop { anchor: @anchor, offset: 2 * at - @first - @last } }

// Returns how far left and how far right the clusters let a tone with no lines go.
pub fn ToneRow.stops(self, at: Int) -> (Stop?, Stop?) {
  left = @clusters.get(@clusters.partition_point(cluster => cluster.first < at) - 1)
  right = @clusters.get(@clusters.partition_point(cluster => cluster.last < at))
  (left?.stop(at), right?.stop(at))
}

// Returns the position of each tone's center.
pub fn ToneRow.place(self, syllable_count: Size, spacing: Spacing) -> List<Int> {
  proved require @fits(spacing.half_pitch, spacing.half_slot)

  // Tones stand in order, and never overlap.
  claim result.size == @size and are_apart(result, 2 * spacing.half_slot)
  claim every at in 0..@size {
    every anchor: Int {
      if @is_alone(at, anchor) { result[at] == anchor * spacing.half_pitch }
    }
  }

  claim every cluster in @clusters {
    result[cluster.first] + result[cluster.last] == 2 * cluster.anchor * spacing.half_pitch
  }

  word_end = 2 * (syllable_count - 1) * spacing.half_pitch
  slot = 2 * spacing.half_slot
  var centers = List<Int>()
  if @clusters.is_empty() {
    step = floating_step(word_end, @size - 1, spacing)
    add_run(edit centers, (word_end - (@size - 1) * step) / 2, step, @size)
    return centers
  }

  for at, cluster in @clusters {
    invariant are_apart(centers, slot)
    invariant centers.size == if at == 0 { 0 } else { @clusters[at - 1].last + 1 }
    invariant if at > 0 {
      done = @clusters[at - 1]
      centers[done.last]
        == done.anchor * spacing.half_pitch + (done.last - done.first) * spacing.half_slot
    }

    invariant every done in @clusters[..at] {
      done.last < centers.size
        and centers[done.first] + centers[done.last] == 2 * done.anchor * spacing.half_pitch
    }

    start = cluster.anchor * spacing.half_pitch - (cluster.last - cluster.first) * spacing.half_slot
    floating = cluster.first - centers.size
    if centers.last() is some(previous) {
      step = (start - previous) / (floating + 1)
      add_run(edit centers, previous + step, step, floating)
    } else {
      step = floating_step(start, floating, spacing)
      add_run(edit centers, start - floating * step, step, floating)
    }

    add_run(edit centers, start, slot, cluster.last - cluster.first + 1)
  }

  end = centers[centers.size - 1]
  floating = @size - centers.size
  step = floating_step(word_end - end, floating, spacing)
  add_run(edit centers, end + step, step, floating)
  centers
}

// Floating tones at a word's edge use the room that's over the word, up to a syllable each. If it's
// too little, they hang over the edge.
fn floating_step(room: Int, steps: Int, spacing: Spacing) -> Int {
  claim result >= 2 * spacing.half_slot

  if steps <= 0 { return 2 * spacing.half_slot }
  (room / steps).clamp(2 * spacing.half_slot, 2 * spacing.half_pitch)
}

pub fn add_run(edit centers: List<Int>, start: Int, step: Int, count: Int) {
  require count >= 0
  claim centers.size == old centers.size + count and centers[..old centers.size] == old centers
  claim every at in old centers.size..centers.size {
    centers[at] == start + (at - old centers.size) * step
  }

  for at in 0..count { centers.push(start + at * step) }
}
