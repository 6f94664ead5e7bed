// The tone tier, the syllable tier and the links between them. Only this module can change them, so
// its claims hold at every step of every analysis.

// Tones and syllables are numbered from 0, as they stand in the word before any rule. A tone keeps
// its number when another is deleted.
pub data Link { tone: Size, syllable: Size }

pub type Side = left | right

pub fn Side.outermost(self, positions: [Size]) -> Size? {
  match self {
    :left => positions.min()
    :right => positions.max()
  }
}

pub spec fn cross(a: Link, b: Link) -> Bool {
  (a.tone < b.tone and a.syllable > b.syllable) or (a.tone > b.tone and a.syllable < b.syllable)
}

pub type Tiers {
  pub readonly tones: List<Size>,
  pub readonly syllable_count: Size,
  pub readonly links: Set<Link>,
}
  // Links never cross.
  claim every a in @links {
    every b in @links { not cross(a, b) }
  }
  // No link dangles.
  claim every link in @links { @tones.has(link.tone) and link.syllable < @syllable_count }
  // Tones keep their order.
  claim every j in 0..@tones.size {
    every i in 0..j { @tones[i] < @tones[j] }
  }

pub fn Tiers.unlinked(tone_count: Size, syllable_count: Size) -> Tiers {
  claim result.tones.size == tone_count and every at, tone in result.tones { tone == at }
  claim result.syllable_count == syllable_count and result.links.is_empty()

  Tiers { tones: List.filled_by(tone_count, tone => Size(tone)), syllable_count, links: Set() }
}

// Whether a link from this tone to this syllable would cross one that's there.
pub spec fn Tiers.blocks(self, tone: Int, syllable: Int) -> Bool {
  any other in @links {
    (other.tone < tone and other.syllable > syllable)
      or (other.tone > tone and other.syllable < syllable)
  }
}

// Adds a link, unless it would cross another. Returns whether the link is now there.
pub fn Tiers.attach(edit self, link: Link) -> Bool {
  require @tones.has(link.tone) and link.syllable < @syllable_count
  claim result == not (old self).blocks(link.tone, link.syllable)
  claim every other: Link {
    @links.has(other) == ((old @links).has(other) or (result and other == link))
  }

  claim @tones == old @tones and @syllable_count == old @syllable_count

  // A word's ranges may name a link many times, and only the first needs the search.
  if @links.has(link) { return true }
  for other in @links {
    if other.tone < link.tone and other.syllable > link.syllable { return false }
    if other.tone > link.tone and other.syllable < link.syllable { return false }
  }

  @links.add(link)
  true
}

// Removes the links from a tone to these syllables.
pub fn Tiers.detach(edit self, tone: Size, syllables: [Size]) {
  claim every link: Link {
    @links.has(link)
      == ((old @links).has(link) and not (link.tone == tone and syllables.has(link.syllable)))
  }

  claim @tones == old @tones and @syllable_count == old @syllable_count

  @links.retain(link => not (link.tone == tone and syllables.has(link.syllable)))
}

// Takes a tone off its tier, along with its links.
pub fn Tiers.delete(edit self, tone: Size) {
  claim every link: Link {
    @links.has(link) == ((old @links).has(link) and link.tone != tone)
  }

  claim every other: Size {
    @tones.has(other) == ((old @tones).has(other) and other != tone)
  }

  claim @syllable_count == old @syllable_count

  @links.retain(link => link.tone != tone)
  @tones.retain(other => other != tone)
}

// Returns the start and the end of the range of syllables that a tone can link to with no crossing.
pub fn Tiers.reach(self, tone: Size) -> (Size, Size) {
  claim result.1 <= @syllable_count
  claim every syllable in 0..@syllable_count {
    (result.0 <= syllable < result.1) == not @blocks(tone, syllable)
  }

  var start: Size = 0, end = @syllable_count
  for link in @links {
    if link.tone < tone { start = max(start, link.syllable) }
    if link.tone > tone { end = min(end, link.syllable + 1) }
  }

  (start, end)
}

// Returns the leftmost or rightmost syllable that a tone is linked to, or none if it floats.
pub fn Tiers.edge(self, tone: Size, side: Side) -> Size? {
  claim (result is none) == every link in @links { link.tone != tone }
  claim if result is some(syllable) {
    @links.has(Link { tone, syllable }) and every link in @links {
      if link.tone == tone {
        if side == :left { syllable <= link.syllable } else { syllable >= link.syllable }
      }
    }
  }

  side.outermost(@links.filter_map(link => if link.tone == tone { link.syllable } else { none }))
}
