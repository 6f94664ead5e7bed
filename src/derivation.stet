// Takes a word through an analysis, and keeps a panel for each step.
import ./panel { Panel }
import ./word { Word }

pub data Step { heading: Text, note: Text = "", panel: Panel }

pub fn derive(word: Word) -> List<Step> {
  [Step { heading: "Underlying", panel: Panel.still(word.start) }]
}
