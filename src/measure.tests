test "a tone mark doesn't narrow a wide letter, and an arrow is as wide as in a font" {
  expect text_width("ǣǣ", 10) == text_width("ææ", 10)
  expect text_width("ḿ", 10) == text_width("m", 10)
  expect text_width("→", 10) == 10
}
