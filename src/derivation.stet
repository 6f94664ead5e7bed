// Takes a word through the rules, and keeps a panel for each step.
import ./panel { Panel }
import ./rule { Rule }
import ./tiers { Link, Tiers }
import ./word { Word }

pub data Step { heading: Text, note: Text = "", panel: Panel }

// Whether undoing a panel's marks gives just what the panel before it was left with.
spec fn follows(previous: Panel, next: Panel) -> Bool {
  (every link: Link { previous.has_link(link) == next.had_link(link) })
    and (every number: Size { previous.has_tone(number) == next.had_tone(number) })
}

// Whether a panel's marks lead from the tiers that it starts with to what the rule makes of them.
spec fn shows_rule(panel: Panel, rule: Rule, word: Word) -> Bool {
  any before: Tiers, after: Tiers {
    before.syllable_count == word.syllables.size
      and panel.starts_from(before)
      and panel.ends_at(after)
      and rule.gives(word, before, after)
  }
}

// The first and last panels have no changes marked, and each rule has one between them.
pub fn derive(word: Word, rules: [Rule]) -> List<Step> {
  claim result.size == rules.size + 2
  claim result[0].panel.starts_from(word.start)
  claim every at in 1..result.size { follows(result[at - 1].panel, result[at].panel) }
  claim every at, rule in rules { shows_rule(result[at + 1].panel, rule, word) }
  claim result[0].panel.is_still() and result[rules.size + 1].panel.is_still()

  var tiers = word.start
  var steps: List<Step> = [Step { heading: "Underlying", panel: Panel.still(tiers) }]
  for at, rule in rules {
    invariant steps.size == at + 1 and steps[at].panel.ends_at(tiers)
    invariant every done in 1..steps.size { follows(steps[done - 1].panel, steps[done].panel) }

    // Each panel so far shows its own rule.
    invariant every done in 0..at { shows_rule(steps[done + 1].panel, rules[done], word) }

    after = rule.apply(word, tiers)
    steps.push(rule_step(at + 1, rule, Panel.between(tiers, after), has_applied: after != tiers))
    tiers = after
  }

  steps.push(Step { heading: "Surface", panel: Panel.still(tiers) })
  steps
}

fn rule_step(number: Int, rule: Rule, take panel: Panel, has_applied: Bool) -> Step {
  heading = "{number}. {rule.name}"
  Step { heading, note: if has_applied { rule.wording } else { "does not apply" }, panel }
}
