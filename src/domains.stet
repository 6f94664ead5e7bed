// A word's domains, such as its stems, and the home syllables that say which tones belong to them.
// No rule changes either.

// A run of syllables, counted from 0.
pub data Span { first: Size, last: Size }

pub data Domain { name: Text, span: Span }

// There's a home for each of the word's starting tones, unless it floats and gives none.
pub type Domains { pub readonly homes: List<Size?> = [], pub readonly all: List<Domain> = [] }
  // Homes never run backward.
  claim every j in 0..@homes.size {
    every i in 0..j {
      if @homes[i] is some(earlier) and @homes[j] is some(later) { earlier <= later }
    }
  }
  // In a word with domains, every tone has a home.
  claim @all.is_empty() or every home in @homes { home is not none }
  // Domains of one name never overlap.
  claim every j in 0..@all.size {
    every i in 0..j { not clash(@all[i], @all[j]) }
  }

spec fn clash(a: Domain, b: Domain) -> Bool {
  a.name == b.name and a.span.first <= b.span.last and b.span.first <= a.span.last
}

pub fn Domains.new() -> Domains { Domains {} }

// Gives the next tone its home, unless that's left of an earlier tone's. Returns whether it did.
pub fn Domains.add_home(edit self, home: Size?) -> Bool {
  require @all.is_empty()
  claim result == every earlier in old @homes {
    if earlier is some(left) and home is some(right) { left <= right }
  }

  claim @homes == if result { old @homes + [home] } else { old @homes }

  if home is some(syllable)
      and @homes.find_last_where(earlier => earlier is not none) is some(at)
      and @homes[at] is some(previous)
      and previous > syllable {
    return false
  }

  @homes.push(home)
  true
}

pub fn Domains.first_homeless_tone(self) -> Int? { @homes.find_where(home => home is none) }

// Adds a domain, unless it overlaps another of its name. Returns whether it did.
pub fn Domains.add(edit self, take domain: Domain) -> Bool {
  require @first_homeless_tone() is none
  claim result == every other in old @all { not clash(other, domain) }
  claim @all == if result { old @all + [domain] } else { old @all }
  claim @homes == old @homes

  for other in @all {
    is_apart = other.span.last < domain.span.first or domain.span.last < other.span.first
    if not is_apart and other.name == domain.name { return false }
  }

  @all.push(domain)
  true
}
