import ./notation { panel_between, word_of }

fn drawn(from: Str, to: Str) -> Text {
  before = word_of("b a . b a", from)
  after = word_of("b a . b a", to).start
  panels = [panel_between(before.start, after)]
  layout = Layout.of(before, panels)
  draw(before, panels[0], layout.tone_centers[0], layout, Levels.of(before, layout, panels)).xml()
}

test "a new link is dashed, and nothing else is marked" {
  svg = drawn("H:1", "H:1-2")
  expect svg.count("stroke-dasharray") == 1 and svg.count("<line") == 6
  expect not svg.contains("<circle") and not svg.contains("cross")
}

test "a lost link is crossed out, and its tone is circled" {
  svg = drawn("H:1 L:2", "H:1 L")
  expect svg.count(`class="cross"`) == 1 and svg.count("<circle") == 1
  expect not svg.contains("stroke-dasharray")
}

test "a deleted tone is struck through, and isn't circled" {
  svg = drawn("H:1 L:2", "H:1")
  expect svg.count(`class="deleted"`) == 1 and svg.count(`class="cross"`) == 1
  expect not svg.contains("<circle")
}

test "a floating tone with a long label gets an oval, and its short neighbor a circle" {
  svg = drawn("H*+L L", "H*+L L")
  expect svg.count("<ellipse") == 1 and svg.count("<circle") == 1
}
