// Takes a word through the rules, and keeps a panel for each step.
import ./defaults { shows_default }
import ./panel { Panel }
import ./rule { Rule }
import ./tiers { Link, Tiers }
import ./word { Word }

const idle_note = "does not apply"

pub data Step { heading: Text, note: Text = "", panel: Panel }

// Whether undoing a panel's marks gives just what the panel before it was left with.
spec fn follows(previous: Panel, next: Panel) -> Bool {
  (every link: Link { previous.has_link(link) == next.had_link(link) })
    and (every number: Size { previous.has_tone(number) == next.had_tone(number) })
}

// Whether a panel's marks lead from the tiers that it starts with to what the rule makes of them.
spec fn shows_rule(panel: Panel, rule: Rule, word: Word) -> Bool {
  any before: Tiers, after: Tiers {
    before.syllable_count == word.syllables.size
      and panel.starts_from(before)
      and panel.ends_at(after)
      and rule.gives(word, before, after)
  }
}

// Whether each of a panel's tones is the word's own tone of that number.
spec fn is_as_given(panel: Panel) -> Bool {
  every tone in panel.tones { tone.origin == :given(tone.number) }
}

// The first and last panels have no changes marked. Between them, each rule has one, and then so
// does the default.
pub fn derive(word: Word, rules: [Rule], default_label: Text? = none) -> List<Step> {
  claim result.size == rules.size + if default_label is none { 2 } else { 3 }
  claim result[0].panel.starts_from(word.start)
  claim every at in 1..rules.size + 1 { follows(result[at - 1].panel, result[at].panel) }
  claim every at, rule in rules { shows_rule(result[at + 1].panel, rule, word) }
  claim every at in 0..rules.size + 1 { is_as_given(result[at].panel) }
  claim follows(result[result.size - 2].panel, result[result.size - 1].panel)
  claim result[0].panel.is_still() and result[result.size - 1].panel.is_still()

  // The default starts from what the rules left, and the surface has the same tones.
  claim if default_label is some(label) {
    result[rules.size + 2].panel.tones == result[rules.size + 1].panel.tones and any left: Tiers {
      left.syllable_count == word.syllables.size
        and result[rules.size].panel.ends_at(left)
        and shows_default(result[rules.size + 1].panel, label, left, word.domains)
    }
  } else {
    is_as_given(result[rules.size + 1].panel)
  }

  var tiers = word.start
  var steps: List<Step> = [Step { heading: "Underlying", panel: Panel.still(tiers) }]
  for at, rule in rules {
    invariant steps.size == at + 1 and steps[at].panel.ends_at(tiers)
    invariant every done in 1..steps.size { follows(steps[done - 1].panel, steps[done].panel) }

    // Each panel so far shows its own rule.
    invariant every done in 0..at { shows_rule(steps[done + 1].panel, rules[done], word) }

    after = rule.apply(word, tiers)
    steps.push(rule_step(at + 1, rule, Panel.between(tiers, after), has_applied: after != tiers))
    tiers = after
  }

  surface = if default_label is some(label) {
    steps.push(default_step(label, defaults.apply(label, tiers, word.domains)))
    steps[steps.size - 1].panel.settled()
  } else {
    Panel.still(tiers)
  }

  steps.push(Step { heading: "Surface", panel: surface })
  steps
}

fn rule_step(number: Int, rule: Rule, take panel: Panel, has_applied: Bool) -> Step {
  heading = "{number}. {rule.name}"
  Step { heading, note: if has_applied { rule.wording } else { idle_note }, panel }
}

fn default_step(label: Str, take panel: Panel) -> Step {
  has_applied = panel.tones.any(tone => tone.origin is :supplied(_, _))
  Step { heading: "Default", note: if has_applied { "default {label}" } else { idle_note }, panel }
}
