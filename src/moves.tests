import ./notation { word_of, written }
import ./panel { Panel }

const anywhere = [true; 4]

// Makes a move in a word of four syllables, and writes the panel that shows it.
fn moved(tones: Str, move: fn(edit Tiers)) -> Text {
  word = word_of("a . b . c . d", tones)
  var after = copy word.start
  move(edit after)
  if after.links.has_all(word.start.links) or word.start.links.has_all(after.links) {
    return written(Panel.between(word.start, after), word.tone_labels)
  }

  panic("no move both adds and removes links")
}

test "spreading stops where the next link would cross" {
  expect moved("H:1 L:3", tiers => spread(edit tiers, 0, :right, 4, anywhere)) == "H:1,+2,+3 L:3"
  expect moved("H:2 L:4", tiers => spread(edit tiers, 1, :left, 4, anywhere)) == "H:2 L:+2,+3,4"
  expect moved("H:1 L:1", tiers => spread(edit tiers, 0, :right, 4, anywhere)) == "H:1 L:1"
}

test "spreading stops at the word's edge, at its limit, and at a syllable that's not allowed" {
  expect moved("H:3 L", tiers => spread(edit tiers, 0, :right, 4, anywhere)) == "H:3,+4 (L)"
  expect moved("H:4", tiers => spread(edit tiers, 0, :left, 2, anywhere)) == "H:+2,+3,4"
  expect moved("H:1", tiers => spread(edit tiers, 0, :right, 4, [true, true, false, true]))
    == "H:1,+2"
}

test "a floating tone doesn't spread" {
  expect moved("H", tiers => spread(edit tiers, 0, :right, 4, anywhere)) == "(H)"
}
