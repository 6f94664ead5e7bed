// Applies one rule to a word's tiers.
import ./moves { Branches }
import ./patterns { SyllablePattern, TonePattern }
import ./tiers { Link, Side, Tiers }
import ./word { Word }

pub type Action = link(from: Side) | spread(side: Side, limit: Size?) | detach(Branches) | delete

// `wording` is the rule as the researcher wrote it, for its panels' captions.
pub data Rule {
  name: Text,
  wording: Text,
  action: Action,
  tones: TonePattern,
  syllables: SyllablePattern,
}

// Only the picked tones change, and only in the way that the action names.
pub spec fn is_confined(action: Action, picked: [Size], before: Tiers, after: Tiers) -> Bool {
  after.syllable_count == before.syllable_count
    and (every link in after.links {
      before.links.has(link) or (picked.has(link.tone) and action is :link(_) | :spread(_, _))
    })
    and (every link in before.links {
      after.links.has(link) or (picked.has(link.tone) and action is :detach(_) | :delete)
    })
    and (every tone in after.tones { before.tones.has(tone) })
    and (every tone in before.tones {
      after.tones.has(tone) or (picked.has(tone) and action is :delete)
    })
}

// The tones are picked once, before anything changes, so a rule never feeds itself new ones.
pub fn Rule.apply(self, word: Word, before: Tiers) -> Tiers {
  require before.syllable_count == word.syllables.size
  claim is_confined(@action, @tones.find(before, word.tone_labels), before, result)

  picked = @tones.find(before, word.tone_labels)
  allowed = @syllables.find(before, word.syllables)
  var tiers = before
  for tone in if @action is :link(:right) { picked.reversed() } else { copy picked } {
    invariant is_confined(@action, picked, before, tiers)

    match @action {
      // Linking looks at the syllables again for each tone. That's what pairs tones with toneless
      // syllables one to one.
      :link(from) => moves.link(edit tiers, tone, from, @syllables.find(tiers, word.syllables))
      :spread(side, limit) => moves.spread(edit tiers, tone, side, limit else allowed.size, allowed)
      :detach(branches) => moves.detach(edit tiers, tone, branches, allowed)
      :delete => tiers.delete(tone)
    }
  }

  tiers
}
