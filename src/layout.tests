import ./notation { word_of }

test "a syllable is centered over its sounds, which stay clear of the next syllable's" {
  word = word_of("s t r a . a . ŋgb a", "")
  layout = Layout.of(word, [Panel.still(word.start)])
  var row = List<Int>()
  for at, syllable in word.syllables {
    centers = layout.sound_centers(at, syllable.sounds.size)
    expect centers[0] + centers[centers.size - 1] == 2 * layout.syllable_center(at)
    row.extend(centers)
  }

  for at in 1..row.size { expect row[at] - row[at - 1] >= text_width("ŋgb", font_size) }
}

test "the most crowded panel sets the spacing of them all" {
  loose = word_of("a . a", "H L L H")
  crowded = word_of("a . a", "H:1 L L H:2")
  expect Layout.of(loose, [Panel.still(loose.start)]).syllable_center(1) == 32
  expect Layout.of(loose, [Panel.still(loose.start), Panel.still(crowded.start)]).syllable_center(1)
    == 90
}

test "the extent takes in tones that hang over the word's edges" {
  word = word_of("a", "L H:1 L L")
  expect Layout.of(word, [Panel.still(word.start)]).extent(1) == (-45, 75)
}
