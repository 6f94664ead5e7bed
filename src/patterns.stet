// Finds the tones and the syllables that a rule speaks of. `within` is the name of the domains that
// the rule applies in, or none if it applies to the whole word.
import ./domains { Domains, Span }
import ./tiers { Side, Tiers }
import ./word { Syllable, Word }

pub type ToneState = floating | linked | shared | initial | final

// A tone has to be in all of the states, and have one of the labels, if there are any. With a
// `domain`, it has to belong to one of that name, which is then where its edges count.
pub data ToneKind { states: List<ToneState> = [], labels: List<Text> = [], domain: Text? = none }

// The next tone on one side. An adjacent one is also linked to the same syllable or the next.
pub data Neighbor { side: Side, kind: ToneKind, is_adjacent: Bool }

// The neighbors are in their written order, and those on each side form a chain that leads away
// from the tone. With `only`, just the leftmost or rightmost match counts, in each domain that
// the rule is within.
pub data TonePattern { kind: ToneKind, neighbors: List<Neighbor> = [], only: Side? = none }

// These say what README.md means by a pattern. They go by the links themselves, and share no helper
// with the code that finds the tones.

// Edges are those of the tone's own domain that has the name in `frame`.
spec fn ToneState.describes(
  self,
  tiers: Tiers,
  domains: Domains,
  frame: Text?,
  tone: Size,
) -> Bool {
  match self {
    :floating => every link in tiers.links { link.tone != tone }
    :linked => any link in tiers.links { link.tone == tone }
    :shared => any a in tiers.links {
      any b in tiers.links {
        a.tone == tone and b.tone == tone and a.syllable < b.syllable
      }
    }
    :initial => every other in tiers.tones {
      tone <= other or not domains.joins(frame, tone, other)
    }
    :final => every other in tiers.tones { other <= tone or not domains.joins(frame, tone, other) }
  }
}

spec fn ToneKind.describes(self, tiers: Tiers, word: Word, within: Text?, tone: Size) -> Bool {
  (@labels.is_empty() or (word.tone_labels.get(tone) is some(label) and @labels.has(label)))
    and word.domains.joins(within, tone, tone)
    and word.domains.joins(@domain, tone, tone)
    and every state in @states {
      state.describes(tiers, word.domains, @domain else within, tone)
    }
}

spec fn comes_next(tiers: Tiers, left: Size, right: Size) -> Bool {
  left < right and every tone in tiers.tones { not (left < tone < right) }
}

spec fn have_near_links(tiers: Tiers, left: Size, right: Size) -> Bool {
  any a in tiers.links {
    any b in tiers.links {
      a.tone == left and b.tone == right and -1 <= b.syllable - a.syllable <= 1
    }
  }
}

spec fn Neighbor.stands_by(self, tiers: Tiers, word: Word, within: Text?, tone: Size) -> Bool {
  any other in tiers.tones {
    word.domains.joins(within, tone, other)
      and @kind.describes(tiers, word, within, other)
      and match @side {
        :left => comes_next(tiers, other, tone)
          and (not @is_adjacent or have_near_links(tiers, other, tone))
        :right => comes_next(tiers, tone, other)
          and (not @is_adjacent or have_near_links(tiers, tone, other))
      }
  }
}

// Whether one of the neighbors stands where it should for the tone at this place on the tier. Each
// earlier neighbor on the same side puts it one tone further out.
spec fn is_in_place(
  neighbors: [Neighbor],
  index: Int,
  tiers: Tiers,
  word: Word,
  within: Text?,
  at: Int,
) -> Bool {
  neighbor = neighbors.get(index) else return false
  passed = neighbors[..index].count(earlier => earlier.side == neighbor.side)
  tiers.tones.get(if neighbor.side == :left { at - passed } else { at + passed }) is some(nearer)
    and neighbor.stands_by(tiers, word, within, nearer)
}

spec fn TonePattern.describes(self, tiers: Tiers, word: Word, within: Text?, tone: Size) -> Bool {
  @kind.describes(tiers, word, within, tone) and any at, other in tiers.tones {
    other == tone and every index in 0..@neighbors.size {
      is_in_place(@neighbors, index, tiers, word, within, at)
    }
  }
}

pub spec fn TonePattern.picks(self, tiers: Tiers, word: Word, within: Text?, tone: Size) -> Bool {
  tiers.tones.has(tone) and @describes(tiers, word, within, tone) and every other in tiers.tones {
    if @only is some(side)
        and @describes(tiers, word, within, other)
        and word.domains.joins(within, tone, other) {
      if side == :left { tone <= other } else { other <= tone }
    }
  }
}

// Returns the numbers of the tones that match, from left to right.
pub fn TonePattern.find(self, tiers: Tiers, word: Word, within: Text?) -> List<Size> {
  claim every tone in result { tiers.tones.has(tone) }
  claim every tone: Size { result.has(tone) == @picks(tiers, word, within, tone) }
  claim every j in 0..result.size {
    every i in 0..j { result[i] < result[j] }
  }

  var found = List<Size>()
  for at, tone in tiers.tones {
    invariant every done: Size {
      found.has(done) == (tiers.tones[..at].has(done) and @describes(tiers, word, within, done))
    }

    if @kind.matches(tiers, word, within, at) and @has_neighbors(tiers, word, within, at) {
      found.push(tone)
    }
  }

  side = @only else return found
  word.domains.outermost(within, found, side)
}

fn ToneKind.matches(self, tiers: Tiers, word: Word, within: Text?, at: Size) -> Bool {
  claim result == @describes(tiers, word, within, tiers.tones[at])

  tone = tiers.tones[at]
  if not @labels.is_empty() and not @labels.has(word.tone_labels[tone]) { return false }
  if not (word.domains.has_tone(within, tone) and word.domains.has_tone(@domain, tone)) {
    return false
  }

  @states.all(state => match state {
    :floating => tiers.edge(tone, :left) is none
    :linked => tiers.edge(tone, :left) is not none
    :shared => tiers.edge(tone, :left) != tiers.edge(tone, :right)
    :initial => word.domains.is_at_edge(@domain else within, tiers.tones, at, :left)
    :final => word.domains.is_at_edge(@domain else within, tiers.tones, at, :right)
  })
}

fn TonePattern.has_neighbors(self, tiers: Tiers, word: Word, within: Text?, at: Size) -> Bool {
  require at < tiers.tones.size
  claim result
    == every index in 0..@neighbors.size { is_in_place(@neighbors, index, tiers, word, within, at) }

  // These are the ends of the run of tones that has matched so far.
  var left = at, right = at
  for index, neighbor in @neighbors {
    invariant left == at - @neighbors[..index].count(done => done.side == :left)
    invariant right == at + @neighbors[..index].count(done => done.side == :right)

    end = if neighbor.side == :left { left } else { right }
    if not neighbor.is_beside(tiers, word, within, end) { return false }
    if neighbor.side == :left { left -= 1 } else { right += 1 }
  }

  true
}

fn Neighbor.is_beside(self, tiers: Tiers, word: Word, within: Text?, at: Size) -> Bool {
  require at < tiers.tones.size
  claim result == @stands_by(tiers, word, within, tiers.tones[at])

  if word.domains.is_at_edge(within, tiers.tones, at, @side) { return false }
  other = if @side == :left { at - 1 } else { at + 1 }
  if not @kind.matches(tiers, word, within, other) { return false }
  not @is_adjacent or are_adjacent(tiers, tiers.tones[min(at, other)], tiers.tones[max(at, other)])
}

fn are_adjacent(tiers: Tiers, left: Size, right: Size) -> Bool {
  claim if left < right { result == have_near_links(tiers, left, right) }

  tiers.edge(left, :right) is some(end)
    and tiers.edge(right, :left) is some(start)
    and start - end <= 1
}

pub type SyllableState =
  | toneless
  | toned
  | contour
  | initial
  | noninitial
  | final
  | nonfinal
  | penultimate

pub type SyllableTest =
  | state(SyllableState)
  | at(Size)  // This counts from 0.
  | has_any(List<Text>)
  | has_none(List<Text>)

// A syllable has to pass every test. With a `domain`, it has to be in one of that name, which is
// then where its edges and its position count.
pub data SyllablePattern { tests: List<SyllableTest> = [], domain: Text? = none }

spec fn is_toned(tiers: Tiers, syllable: Int) -> Bool {
  any link in tiers.links { link.syllable == syllable }
}

spec fn is_contour(tiers: Tiers, syllable: Int) -> Bool {
  any a in tiers.links {
    any b in tiers.links {
      a.syllable == syllable and b.syllable == syllable and a.tone != b.tone
    }
  }
}

// Edges and positions are those of the syllables from `first` to `last`.
spec fn SyllableTest.describes(
  self,
  tiers: Tiers,
  syllable: Syllable,
  at: Int,
  first: Int,
  last: Int,
) -> Bool {
  match self {
    :state(:toneless) => not is_toned(tiers, at)
    :state(:toned) => is_toned(tiers, at)
    :state(:contour) => is_contour(tiers, at)
    :state(:initial) => at == first
    :state(:noninitial) => at != first
    :state(:final) => at == last
    :state(:nonfinal) => at != last
    :state(:penultimate) => at + 1 == last
    :at(position) => at == first + position
    :has_any(sounds) => any sound in sounds { syllable.sounds.has(sound) }
    :has_none(sounds) => every sound in sounds { not syllable.sounds.has(sound) }
  }
}

spec fn SyllablePattern.fits(self, tiers: Tiers, syllable: Syllable, at: Int, span: Span) -> Bool {
  span.covers(at)
    and every test in @tests { test.describes(tiers, syllable, at, span.first, span.last) }
}

pub spec fn SyllablePattern.accepts(
  self,
  tiers: Tiers,
  word: Word,
  within: Text?,
  at: Int,
) -> Bool {
  syllable = word.syllables.get(at) else return false
  frame = @domain else within
  if frame is none {
    every test in @tests {
      test.describes(tiers, syllable, at, 0, tiers.syllable_count - 1)
    }
  } else {
    any domain in word.domains.all {
      domain.name == frame and @fits(tiers, syllable, at, domain.span)
    }
  }
}

// Returns whether each syllable matches. It's for the rule to keep each tone to its own domain.
pub fn SyllablePattern.find(self, tiers: Tiers, word: Word, within: Text?) -> List<Bool> {
  require word.syllables.size == tiers.syllable_count
  claim result.size == word.syllables.size
  claim every at, is_found in result { is_found == @accepts(tiers, word, within, at) }

  var tone_counts = List.filled(word.syllables.size, 0)
  for link in tiers.links {
    invariant every at, count in tone_counts {
      count >= 0
        and (count >= 1) == (any a in tiers.links { not _rest.has(a) and a.syllable == at })
        and (count >= 2) == (any a in tiers.links {
          any b in tiers.links {
            not _rest.has(a)
              and not _rest.has(b)
              and a.syllable == at
              and b.syllable == at
              and a.tone != b.tone
          }
        })
    }

    tone_counts[link.syllable] += 1
  }

  var found = List.filled(word.syllables.size, false)
  spans = word.domains.spans(@domain else within, word.syllables.size)
  for index, span in spans {
    invariant found.size == word.syllables.size
    invariant every other, is_found in found {
      is_found == any done in spans[..index] { @fits(tiers, word.syllables[other], other, done) }
    }

    spec earlier = found
    for at in span.first..span.last + 1 {
      invariant found.size == word.syllables.size
      invariant every other, is_found in found {
        is_found
          == (earlier[other] or (other < at and @fits(tiers, word.syllables[other], other, span)))
      }

      if @passes(word.syllables[at], at - span.first, span.last - at, tone_counts[at]) {
        found[at] = true
      }
    }
  }

  found
}

fn SyllablePattern.passes(
  self,
  syllable: Syllable,
  from_start: Int,
  from_end: Int,
  tone_count: Int,
) -> Bool {
  @tests.all(test => match test {
    :state(state) => state.holds(from_start, from_end, tone_count)
    :at(position) => from_start == position
    :has_any(sounds) => syllable.sounds.any(sound => sounds.has(sound))
    :has_none(sounds) => not syllable.sounds.any(sound => sounds.has(sound))
  })
}

fn SyllableState.holds(self, from_start: Int, from_end: Int, tone_count: Int) -> Bool {
  match self {
    :toneless => tone_count == 0
    :toned => tone_count >= 1
    :contour => tone_count >= 2
    :initial => from_start == 0
    :noninitial => from_start > 0
    :final => from_end == 0
    :nonfinal => from_end > 0
    :penultimate => from_end == 1
  }
}
