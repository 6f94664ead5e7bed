import ./notation { word_of, written }

fn change(from: Str, to: Str) -> Text {
  before = word_of("a . b . c", from)
  after = word_of("a . b . c", to)
  if after.start.links.has_all(before.start.links)
      or before.start.links.has_all(after.start.links) {
    return written(Panel.between(before.start, after.start), before.tone_labels)
  }

  panic("no rule both adds and removes links")
}

test "a panel marks new links, lost links, floating tones and deleted tones" {
  expect change("H:1 L", "H:1 L") == "H:1 (L)"
  expect change("H:1 L", "H:1-2 L:3") == "H:1,+2 L:+3"
  expect change("H:1-2 L:3", "H:2 L") == "H:-1,2 (L):-3"
  expect change("H:1 L:2 M", "H:1") == "H:1 [L]:-2 [M]"
}
