// What a rule can do to one tone. `allowed` says, for each syllable, whether the rule accepts it.
import ./tiers { Link, Side, Tiers }

spec fn is_open(tiers: Tiers, tone: Size, syllable: Int, allowed: [Bool]) -> Bool {
  0 <= syllable < allowed.size and allowed[syllable] and not tiers.blocks(tone, syllable)
}

// Whether every syllable after `from`, up to `to`, is allowed and can be linked without a crossing.
spec fn is_clear_path(
  tiers: Tiers,
  tone: Size,
  from: Int,
  to: Int,
  side: Side,
  allowed: [Bool],
) -> Bool {
  match side {
    :left => to < from and every at in to..from { is_open(tiers, tone, at, allowed) }
    :right => from < to and every at in from + 1..to + 1 { is_open(tiers, tone, at, allowed) }
  }
}

spec fn is_within(syllable: Int, from: Int, side: Side, distance: Int) -> Bool {
  match side {
    :left => from - distance <= syllable < from
    :right => from < syllable <= from + distance
  }
}

// Whether spreading its tone makes this link, which takes a clear path from the tone's outermost
// one.
pub spec fn spreads_to(tiers: Tiers, link: Link, side: Side, limit: Int, allowed: [Bool]) -> Bool {
  any from in tiers.links {
    from.tone == link.tone
      and is_edge(tiers, from, side)
      and is_within(link.syllable, from.syllable, side, limit)
      and is_clear_path(tiers, link.tone, from.syllable, link.syllable, side, allowed)
  }
}

spec fn is_edge(tiers: Tiers, link: Link, side: Side) -> Bool {
  every other in tiers.links {
    if other.tone == link.tone {
      if side == :left { link.syllable <= other.syllable } else { link.syllable >= other.syllable }
    }
  }
}

// Links a tone to one syllable after another, at most `limit` of them. A floating tone stays put.
pub fn spread(edit tiers: Tiers, tone: Size, side: Side, limit: Size, allowed: [Bool]) {
  require allowed.size == tiers.syllable_count
  claim tiers.tones == old tiers.tones and tiers.syllable_count == old tiers.syllable_count

  // The tone gains every syllable that it has a clear path to, and no other link changes.
  claim every link: Link {
    tiers.links.has(link)
      == ((old tiers).links.has(link)
        or (link.tone == tone and spreads_to(old tiers, link, side, limit, allowed)))
  }

  from = tiers.edge(tone, side) else return
  for distance in 1..limit + 1 {
    invariant every at: Int {
      if is_within(at, from, side, distance - 1) { is_open(old tiers, tone, at, allowed) }
    }

    invariant every link: Link {
      tiers.links.has(link)
        == ((old tiers).links.has(link)
          or (link.tone == tone and is_within(link.syllable, from, side, distance - 1)))
    }

    syllable = if side == :left { from - distance } else { from + distance }
    if not (0 <= syllable < allowed.size and allowed[syllable]) { return }
    if not tiers.attach(Link { tone, syllable }) { return }
  }
}

// Links a tone to the first syllable, counting from one side, that's allowed and makes no crossing.
pub fn link(edit tiers: Tiers, tone: Size, from: Side, allowed: [Bool]) {
  require allowed.size == tiers.syllable_count
  proved require tiers.tones.has(tone)
  claim tiers.tones == old tiers.tones and tiers.syllable_count == old tiers.syllable_count
  claim every other: Link {
    tiers.links.has(other)
      == ((old tiers).links.has(other)
        or (other.tone == tone and is_first_open(old tiers, tone, other.syllable, from, allowed)))
  }

  (start, end) = tiers.reach(tone)
  if first_allowed(allowed, start, end, from) is some(syllable) {
    is_attached = tiers.attach(Link { tone, syllable })
    prove is_attached
  }
}

pub spec fn is_first_open(
  tiers: Tiers,
  tone: Size,
  syllable: Int,
  from: Side,
  allowed: [Bool],
) -> Bool {
  is_open(tiers, tone, syllable, allowed) and every other in 0..allowed.size {
    if is_open(tiers, tone, other, allowed) {
      if from == :left { syllable <= other } else { syllable >= other }
    }
  }
}

fn first_allowed(allowed: [Bool], start: Size, end: Size, from: Side) -> Size? {
  match from {
    :left => for at in start..end {
      if allowed[at] { return at }
    }
    :right => for at in reverse start..end {
      if allowed[at] { return at }
    }
  }

  none
}

// Which of a tone's links to the allowed syllables are cut.
pub type Branches = all | only(Side) | all_but(Side)

// Whether none of the same tone's links to allowed syllables is farther to this side.
spec fn is_outermost(tiers: Tiers, link: Link, side: Side, allowed: [Bool]) -> Bool {
  every other in tiers.links {
    if other.tone == link.tone and allowed.get(other.syllable) == true {
      if side == :left { link.syllable <= other.syllable } else { link.syllable >= other.syllable }
    }
  }
}

// Whether detaching its tone cuts this link.
pub spec fn cuts(tiers: Tiers, link: Link, branches: Branches, allowed: [Bool]) -> Bool {
  allowed.get(link.syllable) == true and match branches {
    :all => true
    :only(side) => is_outermost(tiers, link, side, allowed)
    :all_but(side) => not is_outermost(tiers, link, side, allowed)
  }
}

pub fn detach(edit tiers: Tiers, tone: Size, branches: Branches, allowed: [Bool]) {
  require allowed.size == tiers.syllable_count
  claim tiers.tones == old tiers.tones and tiers.syllable_count == old tiers.syllable_count
  claim every link in (old tiers).links {
    tiers.links.has(link) == not (link.tone == tone and cuts(old tiers, link, branches, allowed))
  }

  claim every link in tiers.links { (old tiers).links.has(link) }
  claim every link in (old tiers).links {
    if link.tone != tone or not allowed[link.syllable] { tiers.links.has(link) }
  }

  linked = tiers.links.filter_map(link => if link.tone == tone and allowed[link.syllable] {
    link.syllable
  } else {
    none
  })

  tiers.detach(tone, branches.among(linked))
}

fn Branches.among(self, syllables: [Size]) -> List<Size> {
  match self {
    :all => copy syllables
    :only(side) => if side.outermost(syllables) is some(edge) { [edge] } else { [] }
    :all_but(side) => {
      edge = side.outermost(syllables)
      syllables.filter(syllable => syllable != edge)
    }
  }
}
