// Applies one rule to a word's tiers.
part proofs/rule

import ./moves { Branches, cuts, is_first_open, spreads_to }
import ./patterns { SyllablePattern, TonePattern }
import ./tiers { Link, Side, Tiers }
import ./word { Word }

pub type Action = link(from: Side) | spread(side: Side, limit: Size?) | detach(Branches) | delete

// `wording` is the rule as the researcher wrote it, for its panels' captions. With `within`, it
// applies in each domain of that name.
pub data Rule {
  name: Text,
  wording: Text,
  action: Action,
  tones: TonePattern,
  syllables: SyllablePattern,
  within: Text? = none,
}

// Only the picked tones change, and only in the way that the action names.
pub spec fn is_confined(action: Action, picked: [Size], before: Tiers, after: Tiers) -> Bool {
  after.syllable_count == before.syllable_count
    and (every link in after.links {
      before.links.has(link) or (picked.has(link.tone) and action is :link(_) | :spread(_, _))
    })
    and (every link in before.links {
      after.links.has(link) or (picked.has(link.tone) and action is :detach(_) | :delete)
    })
    and (every tone in after.tones { before.tones.has(tone) })
    and (every tone in before.tones {
      after.tones.has(tone) or (picked.has(tone) and action is :delete)
    })
}

// Whether `after` is just what the rule makes of `before`. It goes through the tones one at a time,
// and says what becomes of each.
pub spec fn Rule.gives(self, word: Word, before: Tiers, after: Tiers) -> Bool {
  after.syllable_count == before.syllable_count and every tone: Size {
    if @tones.picks(before, word, @within, tone) {
      @has_moved(tone, word, before, after)
    } else {
      is_untouched(tone, before, after)
    }
  }
}

spec fn is_untouched(tone: Size, before: Tiers, after: Tiers) -> Bool {
  after.tones.has(tone) == before.tones.has(tone) and every link: Link {
    if link.tone == tone { after.links.has(link) == before.links.has(link) }
  }
}

// Only linking depends on what the other tones did, so only there does their order matter.
spec fn Rule.has_moved(self, tone: Size, word: Word, before: Tiers, after: Tiers) -> Bool {
  if @action is :link(from) {
    any turn: Tiers {
      is_turn_of(tone, from, before, turn, after)
        and @action.leaves(tone, @accepted(tone, word, turn), turn, after)
    }
  } else {
    @action.leaves(tone, @accepted(tone, word, before), before, after)
  }
}

// Says, for each syllable, whether README.md has the rule accept it for this tone.
spec fn Rule.accepted(self, tone: Size, word: Word, tiers: Tiers) -> [Bool] {
  range_list(0, word.syllables.size).map(at => {
    @syllables.accepts(tiers, word, @within, at) and word.domains.encloses(@within, tone, at)
  })
}

// Whether a tone and its links are, in `after`, what this action makes of them in `start`.
spec fn Action.leaves(self, tone: Size, allowed: [Bool], start: Tiers, after: Tiers) -> Bool {
  after.tones.has(tone) == (self is not :delete) and every link: Link {
    had = start.links.has(link)
    if link.tone == tone {
      after.links.has(link) == match self {
        :link(from) => had or is_first_open(start, tone, link.syllable, from, allowed)
        :spread(side, limit) =>
          had or spreads_to(start, link, side, limit else allowed.size, allowed)
        :detach(branches) => had and not cuts(start, link, branches, allowed)
        :delete => false
      }
    }
  }
}

// Whether `turn` is what a tone finds when it links: the tones nearer to `from` have had their
// turns, and the others haven't.
spec fn is_turn_of(tone: Size, from: Side, before: Tiers, turn: Tiers, after: Tiers) -> Bool {
  turn.syllable_count == before.syllable_count and every link: Link {
    has_gone = if from == :left { link.tone < tone } else { link.tone > tone }
    turn.links.has(link) == if has_gone { after.links.has(link) } else { before.links.has(link) }
  }
}

// The tones are picked once, before anything changes, so a rule never feeds itself new ones.
pub fn Rule.apply(self, word: Word, before: Tiers) -> Tiers {
  require before.syllable_count == word.syllables.size
  claim is_confined(@action, @tones.find(before, word, @within), before, result)
  claim @gives(word, before, result)

  // A rule within a domain changes only that domain's tones, and only their links to its syllables,
  // unless it deletes them.
  claim every tone: Size {
    if not word.domains.joins(@within, tone, tone) { is_untouched(tone, before, result) }
  }

  claim every link: Link {
    if result.tones.has(link.tone) and result.links.has(link) != before.links.has(link) {
      word.domains.encloses(@within, link.tone, link.syllable)
    }
  }

  picked = @tones.find(before, word, @within)
  var tiers = before, matching = @syllables.find(before, word, @within)
  turns = if @action is :link(:right) { picked.reversed() } else { copy picked }
  for at, tone in turns {
    invariant is_confined(@action, picked, before, tiers)
    invariant has_gone_through(self, turns[..at], word, before, tiers)
    invariant @action is :link(_) or matching == @syllables.find(before, word, @within)

    // Linking looks at the syllables again for each tone. That's what pairs tones with toneless
    // syllables one to one.
    if @action is :link(_) { matching = @syllables.find(tiers, word, @within) }
    allowed = word.domains.confine(@within, tone, matching)

    spec turn = tiers
    prove allowed == @accepted(tone, word, if @action is :link(_) { turn } else { before })
    match @action {
      :link(from) => moves.link(edit tiers, tone, from, allowed)
      :spread(side, limit) => moves.spread(edit tiers, tone, side, limit else allowed.size, allowed)
      :detach(branches) => moves.detach(edit tiers, tone, branches, allowed)
      :delete => tiers.delete(tone)
    }

    proof one_more_turn(self, turns, at, word, before, turn, tiers)
  }

  tiers
}
