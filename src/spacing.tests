import ./notation { word_of }

fn row_of(tones: Str) -> ToneRow { ToneRow.of(Panel.still(word_of("a . b . c", tones).start)) }

// The syllables are at 0, 100 and 200, and a tone needs 20.
fn placed(tones: Str) -> List<Int> {
  row_of(tones).place(3, Spacing { half_pitch: 50, half_slot: 10 })
}

test "a shared tone is centered over its syllables" {
  expect placed("H:1-3") == [100]
  expect placed("H:1-2 L:3") == [50, 200]
  expect placed("H:1-2 L:2-3") == [50, 150]
}

test "the tones of a contour are centered together" {
  expect placed("H:1 L:1") == [-10, 10]
  expect placed("L:2 H L:2") == [80, 100, 120]
}

test "floating tones keep their places in the order" {
  expect placed("").is_empty()
  expect placed("H") == [100]
  expect placed("L H L") == [0, 100, 200]
  expect placed("H:1 L H:2") == [0, 50, 100]
  expect placed("L H:1 L") == [-20, 0, 100]
  expect placed("L H:3 L L") == [100, 200, 220, 240]
}

test "syllables move apart to make room for crowded tones" {
  expect row_of("H:1 L:2").half_pitch_for_clusters(10) == 10
  expect row_of("H:1-2 L:2").half_pitch_for_clusters(10) == 20
  expect row_of("H:1 L L L H:2").half_pitch_for_clusters(10) == 40
}

test "a floating tone stops at the clusters on each side, with room for the tones between" {
  expect row_of("H:1 L M H:2").stops(1)
    == (Stop { anchor: 0, offset: 2 }, Stop { anchor: 2, offset: -4 })
}
