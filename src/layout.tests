import ./notation { word_of }

test "a syllable is centered over its sounds, which stay clear of the next syllable's" {
  word = word_of("s t r a . a . ŋgb a", "")
  layout = Layout.of(word, [Panel.still(word.start)])
  var row = List<Int>()
  for at, syllable in word.syllables {
    centers = layout.sound_centers(at, syllable.sounds.size)
    expect centers[0] + centers[centers.size - 1] == 2 * layout.syllable_center(at)
    row.extend(centers)
  }

  for at in 1..row.size { expect row[at] - row[at - 1] >= text_width("ŋgb", font_size) }
}

test "the most crowded panel sets the spacing of them all" {
  loose = word_of("a . a", "H L L H")
  crowded = word_of("a . a", "H:1 L L H:2")
  expect Layout.of(loose, [Panel.still(loose.start)]).syllable_center(1) == 32
  expect Layout.of(loose, [Panel.still(loose.start), Panel.still(crowded.start)]).syllable_center(1)
    == 90
}

test "the extent takes in tones that hang over the word's edges" {
  word = word_of("a", "L H:1 L L")
  expect Layout.of(word, [Panel.still(word.start)]).extent(1) == (-45, 75)
}

test "a supplied tone has room for its label, as one of the word's own would" {
  own = word_of("a . a", "WWWW:1 H:2")
  supplied = Panel.still(own.start).with_origins([:supplied(0, "WWWW"), :given(0)])
  expect Layout.of(word_of("a . a", "H:2"), [supplied]).tone_centers
    == Layout.of(own, [Panel.still(own.start)]).tone_centers
}

test "a floating tone seeks its own home, after a supplied tone has taken its number" {
  var word = word_of("a . a . a", "H:(3)")
  word.read_domains("w:1")
  tiers = word_of("a . a . a", "L:1 H").start
  layout = Layout.of(word, [Panel.still(tiers).with_origins([:supplied(0, "L"), :given(0)])])
  expect layout.tone_centers[0] == [0, layout.syllable_center(2)]
}
