import ./homing { homes_to_seek }
import ./notation { word_of }
import ./panel { Panel }

test "syllables move apart for the largest group of tones that seek one home" {
  expect half_pitch_for_groups([], 10) == 10 and half_pitch_for_groups([none, none], 10) == 10
  expect half_pitch_for_groups([0, 0, none, 0, 0, 0, 1], 10) == 30
}

// Returns the half pitch that the floating tones of a word of three syllables ask for.
fn widened(tones: Str) -> Int {
  var word = word_of("a . b . c", tones)
  word.read_domains("w:1")
  panel = Panel.still(word.start)
  homes = homes_to_seek(panel, word.domains)
  max(half_pitch_for_groups(homes, 10), half_pitch_for_homes(ToneRow.of(panel), homes, 3, 10))
}

test "syllables move apart until a tone that's pushed aside is just nearer its home" {
  expect widened("H:1 L:(1) H:3") == 21 and widened("H:1 L:(3) H:(3) L:3") == 41
  expect widened("H:1-3 L:(2)") == 21 and widened("H:2 L:2 H:(2)") == 31
}

test "syllables don't move for a tone that hangs over the word's edge, or that can't come home" {
  expect widened("L:(1) H:1") == 10 and widened("H:3 L:(3)") == 10
  expect widened("H:1-3 L:(1)") == 10 and widened("H:1-2 L:(1)") == 10
}
