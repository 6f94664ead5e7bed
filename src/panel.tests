import ./notation { panel_between, word_of, written }

fn change(from: Str, to: Str) -> Text {
  before = word_of("a . b . c", from)
  after = word_of("a . b . c", to)
  written(panel_between(before.start, after.start), before.tone_labels)
}

test "a panel marks new links, lost links, floating tones and deleted tones" {
  expect change("H:1 L", "H:1 L") == "H:1 (L)"
  expect change("H:1 L", "H:1-2 L:3") == "H:1,+2 L:+3"
  expect change("H:1-2 L:3", "H:2 L") == "H:-1,2 (L):-3"
  expect change("H:1 L:2 M", "H:1") == "H:1 [L]:-2 [M]"
}

test "a tone takes its label from its origin, and not from its number" {
  panel = Panel.still(word_of("a . b", "T:1 T T:2").start)
  origins: List<Origin> = [:supplied(0, "Mid"), :given(0), :given(2)]
  expect written(panel.with_origins(origins), ["H", "M", "L"]) == "Mid:1 (H) L:2"
}
