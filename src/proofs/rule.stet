// The lemmas that carry `Rule.has_moved` from one tone's turn to the next.
part of rule

// Whether these tones have had their turns, and no other has changed.
spec fn has_gone_through(
  rule: Rule,
  done: [Size],
  word: Word,
  before: Tiers,
  tiers: Tiers,
) -> Bool {
  tiers.syllable_count == before.syllable_count
    and (every tone in done { rule.has_moved(tone, word, before, tiers) })
    and (every tone: Size {
      if not done.has(tone) { is_untouched(tone, before, tiers) }
    })
}

spec fn goes_before(action: Action, first: Size, second: Size) -> Bool {
  if action is :link(:right) { first > second } else { first < second }
}

proof fn one_more_turn(
  rule: Rule,
  turns: [Size],
  at: Size,
  word: Word,
  before: Tiers,
  turn: Tiers,
  next: Tiers,
) {
  require at < turns.size
    and every done in turns[..at] { goes_before(rule.action, done, turns[at]) }
  require has_gone_through(rule, turns[..at], word, before, turn)
  require next.syllable_count == turn.syllable_count
  require every other: Size {
    if other != turns[at] { is_untouched(other, turn, next) }
  }

  require rule.action.leaves(
    turns[at],
    rule.accepted(turns[at], word, if rule.action is :link(_) { turn } else { before }),
    turn,
    next,
  )
  claim has_gone_through(rule, turns[..at + 1], word, before, next)

  tone = turns[at]
  allowed = rule.accepted(tone, word, before)
  match rule.action {
    :link(from) => { prove is_turn_of(tone, from, before, turn, next) }
    :spread(side, limit) =>
      spreads_alike(tone, side, limit else allowed.size, allowed, before, turn)
    :detach(branches) => cuts_alike(tone, branches, allowed, before, turn)
    :delete => {}
  }
}

// This much is true of any link that spreading makes, whichever syllables its tone was allowed.
spec fn could_spread_to(tiers: Tiers, link: Link, side: Side) -> Bool {
  match side {
    :left => any from in tiers.links { from.tone == link.tone and link.syllable < from.syllable }
    :right => not tiers.blocks(link.tone, link.syllable)
  }
}

// A tone that spread earlier only moved away from this one, or up to its first link. So this one
// spreads just as it would have if it had gone first.
proof fn spreads_alike(
  tone: Size,
  side: Side,
  limit: Int,
  allowed: [Bool],
  before: Tiers,
  turn: Tiers,
) {
  require every link in before.links { turn.links.has(link) }
  require every link in turn.links {
    before.links.has(link) or (link.tone < tone and could_spread_to(before, link, side))
  }

  claim every link: Link {
    if link.tone == tone {
      spreads_to(turn, link, side, limit, allowed) == spreads_to(before, link, side, limit, allowed)
    }
  }
}

// Which links a tone loses doesn't depend on any other tone's.
proof fn cuts_alike(tone: Size, branches: Branches, allowed: [Bool], before: Tiers, turn: Tiers) {
  require is_untouched(tone, before, turn)
  claim every link: Link {
    if link.tone == tone {
      cuts(turn, link, branches, allowed) == cuts(before, link, branches, allowed)
    }
  }
}
