import ./notation { panel_between, word_of, written }

fn change(from: Str, to: Str) -> Text {
  before = word_of("a . b . c", from)
  after = word_of("a . b . c", to)
  written(panel_between(before.start, after.start), before.tone_labels)
}

test "a panel marks new links, lost links, floating tones and deleted tones" {
  expect change("H:1 L", "H:1 L") == "H:1 (L)"
  expect change("H:1 L", "H:1-2 L:3") == "H:1,+2 L:+3"
  expect change("H:1-2 L:3", "H:2 L") == "H:-1,2 (L):-3"
  expect change("H:1 L:2 M", "H:1") == "H:1 [L]:-2 [M]"
}
