// Finds the tones and the syllables that a rule speaks of.
import ./tiers { Side, Tiers }
import ./word { Syllable }

pub type ToneState = floating | linked | shared | initial | final

// A tone has to be in all of the states, and have one of the labels, if there are any.
pub data ToneKind { states: List<ToneState> = [], labels: List<Text> = [] }

// The next tone on one side. An adjacent one is also linked to the same syllable or the next.
pub data Neighbor { side: Side, kind: ToneKind, is_adjacent: Bool }

// With `only`, just the leftmost or rightmost match counts.
pub data TonePattern { kind: ToneKind, neighbors: List<Neighbor> = [], only: Side? = none }

// Returns the numbers of the tones that match, from left to right.
pub fn TonePattern.find(self, tiers: Tiers, labels: [Text]) -> List<Size> {
  claim every tone in result { tiers.tones.has(tone) }

  var found = List<Size>()
  for at, tone in tiers.tones {
    if @kind.matches(tiers, labels, at)
        and @neighbors.all(next => next.is_beside(tiers, labels, at)) {
      found.push(tone)
    }
  }

  side = @only else return found
  if side.outermost(found) is some(tone) { [tone] } else { [] }
}

fn ToneKind.matches(self, tiers: Tiers, labels: [Text], at: Size) -> Bool {
  tone = tiers.tones[at]
  if not @labels.is_empty() and not @labels.has(labels[tone]) { return false }
  @states.all(state => match state {
    :floating => tiers.edge(tone, :left) is none
    :linked => tiers.edge(tone, :left) is not none
    :shared => tiers.edge(tone, :left) != tiers.edge(tone, :right)
    :initial => at == 0
    :final => at == tiers.tones.size - 1
  })
}

fn Neighbor.is_beside(self, tiers: Tiers, labels: [Text], at: Size) -> Bool {
  other = if @side == :left { at - 1 } else { at + 1 }
  if not (0 <= other < tiers.tones.size) or not @kind.matches(tiers, labels, other) { return false }
  not @is_adjacent or are_adjacent(tiers, tiers.tones[min(at, other)], tiers.tones[max(at, other)])
}

fn are_adjacent(tiers: Tiers, left: Size, right: Size) -> Bool {
  tiers.edge(left, :right) is some(end)
    and tiers.edge(right, :left) is some(start)
    and start - end <= 1
}

pub type SyllableState =
  | toneless
  | toned
  | contour
  | initial
  | noninitial
  | final
  | nonfinal
  | penultimate

pub type SyllableTest =
  | state(SyllableState)
  | at(Size)  // This counts from 0.
  | has_any(List<Text>)
  | has_none(List<Text>)

// A syllable has to pass every test.
pub data SyllablePattern { tests: List<SyllableTest> = [] }

// Returns whether each syllable matches.
pub fn SyllablePattern.find(self, tiers: Tiers, syllables: [Syllable]) -> List<Bool> {
  require syllables.size == tiers.syllable_count
  claim result.size == syllables.size

  var tone_counts = List.filled(syllables.size, 0)
  for link in tiers.links { tone_counts[link.syllable] += 1 }

  List.filled_by(syllables.size, at => @tests.all(test => match test {
    :state(state) => state.holds(at, syllables.size - 1 - at, tone_counts[at])
    :at(position) => at == position
    :has_any(sounds) => syllables[at].sounds.any(sound => sounds.has(sound))
    :has_none(sounds) => not syllables[at].sounds.any(sound => sounds.has(sound))
  }))
}

fn SyllableState.holds(self, from_start: Int, from_end: Int, tone_count: Int) -> Bool {
  match self {
    :toneless => tone_count == 0
    :toned => tone_count >= 1
    :contour => tone_count >= 2
    :initial => from_start == 0
    :noninitial => from_start > 0
    :final => from_end == 0
    :nonfinal => from_end > 0
    :penultimate => from_end == 1
  }
}
