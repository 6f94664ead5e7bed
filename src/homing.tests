import ./notation { word_of }
import ./spacing { ToneRow }

// The syllables are at 0, 100 and 200, and a tone needs 20.
fn placed(tones: Str) -> List<Int> {
  var word = word_of("a . b . c", tones)
  word.read_domains("w:1")
  panel = Panel.still(word.start)
  spacing = Spacing { half_pitch: 50, half_slot: 10 }
  settle(ToneRow.of(panel).place(3, spacing), homes_to_seek(panel, word.domains), spacing)
}

test "floating tones stand over their homes, and those that share one are centered together" {
  expect placed("").is_empty()
  expect placed("H:(1)") == [0] and placed("H:(3)") == [200]
  expect placed("L:(1) H:(1) L:(1) H:(3) L:(3)") == [-20, 0, 20, 190, 210]
  expect placed("H:1 L:(2) H:3") == [0, 100, 200]
}

test "a linked tone stays put, and the floating ones come as near as it lets them" {
  expect placed("H:1 L:(1) L:(1) L:(3) H:3") == [0, 20, 40, 180, 200]
  expect placed("H:1-3 L:(1) L:(2) L:(3)") == [100, 120, 140, 200]
  expect placed("L:(3) H:(3) L:3") == [160, 180, 200]
  expect placed("L:2 H:(2) L:2") == [80, 100, 120]
}

test "a word with no domains seeks no homes, even if it gives them" {
  word = word_of("a . b", "H:(1) L:(2)")
  expect homes_to_seek(Panel.still(word.start), word.domains) == [none, none]
}
