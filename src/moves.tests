import ./notation { panel_between, word_of, written }

const anywhere = [true; 4]

// Makes a move in a word of four syllables, and writes the panel that shows it.
fn moved(tones: Str, move: fn(edit Tiers)) -> Text {
  word = word_of("a . b . c . d", tones)
  var after = copy word.start
  move(edit after)
  written(panel_between(word.start, after), word.tone_labels)
}

test "spreading stops where the next link would cross" {
  expect moved("H:1 L:3", tiers => spread(edit tiers, 0, :right, 4, anywhere)) == "H:1,+2,+3 L:3"
  expect moved("H:2 L:4", tiers => spread(edit tiers, 1, :left, 4, anywhere)) == "H:2 L:+2,+3,4"
  expect moved("H:1 L:1", tiers => spread(edit tiers, 0, :right, 4, anywhere)) == "H:1 L:1"
}

test "spreading stops at the word's edge, at its limit, and at a syllable that's not allowed" {
  expect moved("H:3 L", tiers => spread(edit tiers, 0, :right, 4, anywhere)) == "H:3,+4 (L)"
  expect moved("H:4", tiers => spread(edit tiers, 0, :left, 2, anywhere)) == "H:+2,+3,4"
  expect moved("H:1", tiers => spread(edit tiers, 0, :right, 4, [true, true, false, true]))
    == "H:1,+2"
}

test "a floating tone doesn't spread" {
  expect moved("H", tiers => spread(edit tiers, 0, :right, 4, anywhere)) == "(H)"
}

test "a tone links to the first allowed syllable that makes no crossing" {
  expect moved("H:2 M L:3", tiers => link(edit tiers, 1, :left, anywhere)) == "H:2 M:+2 L:3"
  expect moved("H:2 M L:3", tiers => link(edit tiers, 1, :right, anywhere)) == "H:2 M:+3 L:3"
  ends = [true, false, false, true]
  expect moved("H:2 M", tiers => link(edit tiers, 1, :left, ends)) == "H:2 M:+4"
  expect moved("H:2 M L:3", tiers => link(edit tiers, 1, :left, ends)) == "H:2 (M) L:3"
}

test "detaching cuts all of a tone's links, the outermost, or all but that" {
  expect moved("H:1-2 L:2", tiers => detach(edit tiers, 0, :all, anywhere)) == "(H):-1,-2 L:2"
  expect moved("H:1-3", tiers => detach(edit tiers, 0, :only(:left), anywhere)) == "H:-1,2,3"
  expect moved("H:1-3", tiers => detach(edit tiers, 0, :all_but(:right), anywhere)) == "H:-1,-2,3"
  middle = [false, true, true, false]
  expect moved("H:1-4", tiers => detach(edit tiers, 0, :only(:right), middle)) == "H:1,2,-3,4"
}

test "deleting a tone takes its links, and lets others reach past it" {
  expect moved("H:1 L:2-3 M:4", tiers => tiers.delete(1)) == "H:1 [L]:-2,-3 M:4"
  var tiers = copy word_of("a . b . c . d", "H:1 L:2").start
  tiers.delete(1)
  expect tiers.reach(0) == (0, 4)
}
