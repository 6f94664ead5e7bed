import ./analysis
import ./derivation
import ./domains { Domains }
import ./model { Label, Model, PhraseSample, RuleSample }
import ./notation { word_of }

test "a syllable is centered over its sounds, which stay clear of the next syllable's" {
  word = word_of("s t r a . a . ŋgb a", "")
  layout = Layout.of(word, [Panel.still(word.start)])
  var row = List<Int>()
  for at, syllable in word.syllables {
    centers = layout.sound_centers(at, syllable.sounds.size)
    expect centers[0] + centers[centers.size - 1] == 2 * layout.syllable_center(at)
    row.extend(centers)
  }

  for at in 1..row.size { expect row[at] - row[at - 1] >= text_width("ŋgb", font_size) }
}

test "the most crowded panel sets the spacing of them all" {
  loose = word_of("a . a", "H L L H")
  crowded = word_of("a . a", "H:1 L L H:2")
  expect Layout.of(loose, [Panel.still(loose.start)]).syllable_center(1) == 32
  expect Layout.of(loose, [Panel.still(loose.start), Panel.still(crowded.start)]).syllable_center(1)
    == 90
}

test "the extent takes in tones that hang over the word's edges" {
  word = word_of("a", "L H:1 L L")
  expect Layout.of(word, [Panel.still(word.start)]).extent(1) == (-45, 75)
}

test "a supplied tone has room for its label, as one of the word's own would" {
  own = word_of("a . a", "WWWW:1 H:2")
  supplied = Panel.still(own.start).with_origins([:supplied(0, "WWWW"), :given(0)])
  expect Layout.of(word_of("a . a", "H:2"), [supplied]).tone_centers
    == Layout.of(own, [Panel.still(own.start)]).tone_centers
}

test "a floating tone seeks its own home, after a supplied tone has taken its number" {
  var word = word_of("a . a . a", "H:(3)")
  word.read_domains("w:1")
  tiers = word_of("a . a . a", "L:1 H").start
  layout = Layout.of(word, [Panel.still(tiers).with_origins([:supplied(0, "L"), :given(0)])])
  expect layout.tone_centers[0] == [0, layout.syllable_center(2)]
}

// Says of each tone with no lines, in all the panels, whether it's nearest its home at this
// spacing.
fn are_nearest_homes(word: Word, panels: [Panel], spacing: Spacing) -> List<Bool> {
  var answers = List<Bool>()
  for panel in panels {
    homes = homing.homes_to_seek(panel, word.domains)
    centers = homing.settle(ToneRow.of(panel).place(word.syllables.size, spacing), homes, spacing)
    for at, center in centers {
      home = homes[at] else continue
      distances = List.filled_by(
        word.syllables.size,
        other => (2 * other * spacing.half_pitch - center).abs(),
      )
      answers.push(distances.count(distance => distance <= distances[home]) == 1)
    }
  }

  answers
}

// Tries every spacing, from one that's wider than the whole tone tier down to the least that has
// room for everything. The right one is the narrowest at which no wider would bring a tone home.
fn check_spacing(source: Str) {
  parsed = analysis.parse(source)
  word = parsed.words[0]
  panels = derivation.derive(word, parsed.rules, parsed.default_label).map(step => step.panel)
  chosen = Layout.of(word, panels).spacing
  half_slot = chosen.half_slot

  without_domains = Layout.of(Word { ..word, domains: Domains.new() }, panels)
  var least = max(without_domains.spacing.half_pitch, half_pitch_for_names(word.domains.all))
  for panel in panels {
    least = max(least, half_pitch_for_groups(homing.homes_to_seek(panel, word.domains), half_slot))
  }

  var best = least + 2 * half_slot * (word.tone_labels.size + word.syllables.size)
  var can_be_home = are_nearest_homes(word, panels, Spacing { half_pitch: best, half_slot })
  for half_pitch in reverse least..best {
    answers = are_nearest_homes(word, panels, Spacing { half_pitch, half_slot })
    for at, is_home in answers { can_be_home[at] = can_be_home[at] or is_home }
    if answers == can_be_home { best = half_pitch }
  }

  expect chosen.half_pitch == best
}

test "syllables move just far enough apart to bring home every floating tone that can be" (
  phrase: PhraseSample,
  rules: List<RuleSample>,
  label: Label?,
) {
  check_spacing(Model.of_phrase(phrase).source(rules.first_items(3), label))
}

// A floating tone inside a contour moves with that. So if its home is another syllable, it's
// nearest there only over a range of spacings, and generated words are too short for it to
// overshoot.
test "a floating tone inside a contour that's far from home gets just the spacing that helps" {
  (before, after, place, home) = (each(1, 4, 8), each(1, 4, 8), each(8..=11), each(8..=11))
  tones = List.filled_by(before, at => "H:({at + 1})")
    + ["L:({home})"]
    + List.filled_by(after, at => "H:({18 - after + at + 1})")
  check_spacing("""
    rule Gathering: link H to syllable {place}
    word w
    sounds a{" . a".repeat(17)}
    tones {tones.join(" ")}
    domains w:1
    """)
}
