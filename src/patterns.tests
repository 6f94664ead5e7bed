import ./notation { word_of }

fn tones(pattern: TonePattern) -> List<Size> {
  word = word_of("a . a . a . a . a", "H:1-2 H:3 H:5 L H:5")
  pattern.find(word.start, word, none)
}

fn in_state(state: ToneState) -> List<Size> {
  tones(TonePattern { kind: ToneKind { states: [state] } })
}

test "finds tones by their labels and states" {
  high = ToneKind { labels: ["H"] }
  expect tones(TonePattern { kind: high }) == [0, 1, 2, 4]
  expect tones(TonePattern { kind: high, only: :right }) == [4]
  expect tones(TonePattern { kind: ToneKind { labels: ["M"] }, only: :left }).is_empty()
  expect in_state(:floating) == [3] and in_state(:linked) == [0, 1, 2, 4]
  expect in_state(:shared) == [0] and in_state(:initial) == [0] and in_state(:final) == [4]
}

test "a neighbor is the next tone on the tier, and an adjacent one has no syllable between" {
  high = ToneKind { labels: ["H"] }
  after_high = Neighbor { side: :left, kind: high, is_adjacent: false }
  expect tones(TonePattern { kind: high, neighbors: [after_high] }) == [1, 2]
  expect tones(TonePattern {
    kind: high,
    neighbors: [Neighbor { ..after_high, is_adjacent: true }],
  }) == [1]

  expect tones(TonePattern { kind: high, neighbors: [Neighbor { ..after_high, side: :right }] })
    == [0, 1]
}

test "a contour may have more than two tones" {
  word = word_of("a . a", "L:1 H:1 L:1-2")
  expect SyllablePattern { tests: [:state(:contour)] }.find(word.start, word, none) == [true, false]
}

// Writes an x for each syllable that passes.
fn syllables(tests: [SyllableTest]) -> Text {
  word = word_of("b a . t a . d i . a", "H:1 L:1-2")
  found = SyllablePattern { tests: copy tests }.find(word.start, word, none)
  found.map(is_found => if is_found { "x" } else { "." }).join("")
}

test "finds syllables by their tones, places and sounds" {
  expect syllables([]) == "xxxx"
  expect SyllableState.all.map(state => syllables([:state(state)]))
    == ["..xx", "xx..", "x...", "x...", ".xxx", "...x", "xxx.", "..x."]
  expect syllables([:at(1)]) == ".x.." and syllables([:at(9)]) == "...."
  expect syllables([:has_any(["b", "d"])]) == "x.x."
  expect syllables([:has_any(["a"])]) == "xx.x" and syllables([:has_none(["a"])]) == "..x."
  expect syllables([:state(:toneless), :has_none(["b", "d"])]) == "...x"
}
