// What a rule can do to one tone. `allowed` says, for each syllable, whether the rule accepts it.
import ./tiers { Link, Side, Tiers }

spec fn is_open(tiers: Tiers, tone: Size, syllable: Int, allowed: [Bool]) -> Bool {
  0 <= syllable < allowed.size and allowed[syllable] and not tiers.blocks(tone, syllable)
}

// Whether every syllable after `from`, up to `to`, is allowed and can be linked without a crossing.
spec fn is_clear_path(
  tiers: Tiers,
  tone: Size,
  from: Int,
  to: Int,
  side: Side,
  allowed: [Bool],
) -> Bool {
  match side {
    :left => to < from and every at in to..from { is_open(tiers, tone, at, allowed) }
    :right => from < to and every at in from + 1..to + 1 { is_open(tiers, tone, at, allowed) }
  }
}

spec fn is_within(syllable: Int, from: Int, side: Side, distance: Int) -> Bool {
  match side {
    :left => from - distance <= syllable < from
    :right => from < syllable <= from + distance
  }
}

// Links a tone to one syllable after another, at most `limit` of them. A floating tone stays put.
pub fn spread(edit tiers: Tiers, tone: Size, side: Side, limit: Size, allowed: [Bool]) {
  require allowed.size == tiers.syllable_count
  claim tiers.tones == old tiers.tones and tiers.syllable_count == old tiers.syllable_count

  // The tone gains every syllable that it has a clear path to, and no other link changes.
  claim every link: Link {
    tiers.links.has(link)
      == ((old tiers).links.has(link)
        or (link.tone == tone
          and (old tiers).edge(tone, side) is some(from)
          and is_within(link.syllable, from, side, limit)
          and is_clear_path(old tiers, tone, from, link.syllable, side, allowed)))
  }

  from = tiers.edge(tone, side) else return
  for distance in 1..limit + 1 {
    invariant tiers.tones == old tiers.tones and tiers.syllable_count == old tiers.syllable_count
    invariant every at: Int {
      if is_within(at, from, side, distance - 1) { is_open(old tiers, tone, at, allowed) }
    }

    invariant every link: Link {
      tiers.links.has(link)
        == ((old tiers).links.has(link)
          or (link.tone == tone and is_within(link.syllable, from, side, distance - 1)))
    }

    syllable = if side == :left { from - distance } else { from + distance }
    if not (0 <= syllable < allowed.size and allowed[syllable]) { return }
    if not tiers.attach(Link { tone, syllable }) { return }
  }
}
