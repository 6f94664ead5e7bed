// A word's domains, such as its stems, and the home syllables that say which tones belong to them.
// No rule changes either.
import ./tiers { Side }

// A run of syllables, counted from 0.
pub data Span { first: Size, last: Size } where first <= last

pub data Domain { name: Text, span: Span }

// There's a home for each of the word's starting tones, unless it floats and gives none.
pub type Domains { pub readonly homes: List<Size?> = [], pub readonly all: List<Domain> = [] }
  // Homes never run backward.
  claim every j in 0..@homes.size {
    every i in 0..j {
      if @homes[i] is some(earlier) and @homes[j] is some(later) { earlier <= later }
    }
  }
  // In a word with domains, every tone has a home.
  claim @all.is_empty() or every home in @homes { home is not none }
  // Domains of one name never overlap.
  claim every j in 0..@all.size {
    every i in 0..j { not clash(@all[i], @all[j]) }
  }

spec fn clash(a: Domain, b: Domain) -> Bool {
  a.name == b.name and a.span.first <= b.span.last and b.span.first <= a.span.last
}

pub fn Domains.new() -> Domains { Domains {} }

// Gives the next tone its home, unless that's left of an earlier tone's. Returns whether it did.
pub fn Domains.add_home(edit self, home: Size?) -> Bool {
  require @all.is_empty()
  claim result == every earlier in old @homes {
    if earlier is some(left) and home is some(right) { left <= right }
  }

  claim @homes == if result { old @homes + [home] } else { old @homes }

  if home is some(syllable)
      and @homes.find_last_where(earlier => earlier is not none) is some(at)
      and @homes[at] is some(previous)
      and previous > syllable {
    return false
  }

  @homes.push(home)
  true
}

pub fn Domains.first_homeless_tone(self) -> Int? { @homes.find_where(home => home is none) }

// Adds a domain, unless it overlaps another of its name. Returns whether it did.
pub fn Domains.add(edit self, take domain: Domain) -> Bool {
  require @first_homeless_tone() is none
  claim result == every other in old @all { not clash(other, domain) }
  claim @all == if result { old @all + [domain] } else { old @all }
  claim @homes == old @homes

  for other in @all {
    is_apart = other.span.last < domain.span.first or domain.span.last < other.span.first
    if not is_apart and other.name == domain.name { return false }
  }

  @all.push(domain)
  true
}

// From here on, a name of none stands for the whole word, as in a rule with no `within`.

pub spec fn Span.covers(self, syllable: Int) -> Bool { @first <= syllable <= @last }

pub spec fn Domains.belongs(self, tone: Size, domain: Domain) -> Bool {
  @homes.get(tone) is some(some(home)) and domain.span.covers(home)
}

// Whether one domain of this name has both tones.
pub spec fn Domains.joins(self, name: Text?, a: Size, b: Size) -> Bool {
  name is none or any domain in @all {
    domain.name == name and @belongs(a, domain) and @belongs(b, domain)
  }
}

// Whether one domain of this name has both the tone and the syllable.
pub spec fn Domains.encloses(self, name: Text?, tone: Size, syllable: Int) -> Bool {
  name is none or any domain in @all {
    domain.name == name and @belongs(tone, domain) and domain.span.covers(syllable)
  }
}

fn Span.has(self, syllable: Int) -> Bool { @first <= syllable <= @last }

// Returns the syllables of the tone's own domain of this name, if it's in one.
fn Domains.span_of(self, name: Str, tone: Size) -> Span? {
  home = try @homes[tone]
  @all.first_where(domain => domain.span.has(home) and domain.name == name)?.span
}

pub inline fn Domains.has_tone(self, name: Text?, tone: Size) -> Bool {
  claim result == @joins(name, tone, tone)

  wanted = name else return true
  @span_of(wanted, tone) is not none
}

pub inline fn Domains.are_together(self, name: Text?, a: Size, b: Size) -> Bool {
  claim result == @joins(name, a, b)

  wanted = name else return true
  @span_of(wanted, a) is some(span) and @homes[b] is some(home) and span.has(home)
}

pub spec fn is_rising(tones: [Size]) -> Bool {
  every j in 0..tones.size {
    every i in 0..j { tones[i] < tones[j] }
  }
}

// Whether none of these tones is farther to this side, in the tone's own domain of this name.
pub spec fn Domains.is_outermost(self, name: Text?, tones: [Size], tone: Size, side: Side) -> Bool {
  every other in tones {
    if @joins(name, tone, other) {
      if side == :left { tone <= other } else { other <= tone }
    }
  }
}

// Whether the tone at this place in a row is the last one of its domain on this side. Homes never
// run backward, so only the next tone has to be looked at.
pub inline fn Domains.is_at_edge(self, name: Text?, tones: [Size], at: Size, side: Side) -> Bool {
  require at < tones.size
  claim if is_rising(tones) { result == @is_outermost(name, tones, tones[at], side) }

  next = tones.get(if side == :left { at - 1 } else { at + 1 }) else return true
  not @are_together(name, tones[at], next)
}

// Keeps just the leftmost or rightmost of these tones in each domain of this name.
pub fn Domains.outermost(self, name: Text?, tones: [Size], side: Side) -> List<Size> {
  proved require is_rising(tones)
  claim is_rising(result)
  claim every tone: Size {
    result.has(tone) == (tones.has(tone) and @is_outermost(name, tones, tone, side))
  }

  var kept = List<Size>()
  for at, tone in tones {
    invariant every done: Size {
      kept.has(done) == (tones[..at].has(done) and @is_outermost(name, tones, done, side))
    }

    if @is_at_edge(name, tones, at, side) { kept.push(tone) }
  }

  kept
}

pub fn Domains.spans(self, name: Text?, syllable_count: Size) -> List<Span> {
  claim if name is none {
    result.size == 1 and result[0].first == 0 and result[0].last == syllable_count - 1
  } else {
    (every span in result {
      any domain in @all { domain.name == name and domain.span == span }
    })
      and every domain in @all {
        if domain.name == name { result.has(domain.span) }
      }
  }

  wanted = name else return [Span { first: 0, last: syllable_count - 1 }]
  @all.filter_map(domain => if domain.name == wanted { domain.span } else { none })
}

// Narrows the allowed syllables to those of the tone's own domain of this name.
pub fn Domains.confine(self, name: Text?, tone: Size, allowed: [Bool]) -> List<Bool> {
  claim result.size == allowed.size
  claim every at, is_allowed in result { is_allowed == (allowed[at] and @encloses(name, tone, at)) }

  wanted = name else return copy allowed
  span = @span_of(wanted, tone) else return List.filled(allowed.size, false)
  List.filled_by(allowed.size, at => allowed[at] and span.has(at))
}
