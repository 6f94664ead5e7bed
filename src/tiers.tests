test "a link that would cross another is refused, from either side" {
  var tiers = Tiers.unlinked(3, 3)
  expect tiers.attach(Link { tone: 1, syllable: 1 })
  expect not tiers.attach(Link { tone: 0, syllable: 2 })
  expect not tiers.attach(Link { tone: 2, syllable: 0 })
  expect tiers.links.size == 1
}

test "links may share a tone or a syllable" {
  var tiers = Tiers.unlinked(2, 2)
  expect tiers.attach(Link { tone: 0, syllable: 0 })
  expect tiers.attach(Link { tone: 0, syllable: 1 })
  expect tiers.attach(Link { tone: 1, syllable: 1 })
  expect tiers.links.size == 3
}
